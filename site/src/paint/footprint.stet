// How much of the map a figure, a sign or a slip covers, and how it's kept on the map.
import ../rules/grid { Cell, columns, rows }

// A label's column or row, moved in as far as it must be to keep this margin from 0 and from `end`.
pub fn moved_in<N: Number>(at: N, margin: N, end: N) -> N { max(min(at, end - margin), margin) }

// A number of columns or rows that fits on the map either way.
pub type Span = Int where 0 <= it < rows

// The part of the map that something covers, which is so many columns along and so many rows
// across.
pub data Footprint { center: Cell, along: Span, across: Span }

// It's moved in from the map's edges, as far as it must be to show whole.
pub fn Footprint.near(x: Int, y: Int, along: Span, across: Span) -> Footprint {
  claim result.along == along and along <= 2 * result.center.x + 1 <= 2 * columns - along
  claim result.across == across and across <= 2 * result.center.y + 1 <= 2 * rows - across

  center = Cell { x: moved_in(x, along / 2, columns - 1), y: moved_in(y, across / 2, rows - 1) }
  Footprint { center, along, across }
}

// This point is counted in half cells, since a footprint's edge may be halfway between two.
spec fn Footprint.holds(self, x: Int, y: Int) -> Bool {
  (x - 2 * @center.x).abs() < @along and (y - 2 * @center.y).abs() < @across
}

pub fn Footprint.overlaps(self, other: Footprint) -> Bool {
  claim every x: Int {
    every y: Int {
      if @holds(x, y) and other.holds(x, y) { result }
    }
  }

  2 * (@center.x - other.center.x).abs() < @along + other.along
    and 2 * (@center.y - other.center.y).abs() < @across + other.across
}
