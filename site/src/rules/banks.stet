// The part of a river that anyone can see. It stays the same all season.
import random
import ./curves { Wave, ease }
import ./grid { Cell, Column, Row, berth, columns, rows }
import ./lane { Lane }

pub const river_count = 9999
pub type RiverNumber = Int where 1 <= it <= river_count

// There's always water for this many rows on each side of the middle.
pub const least_half_width = 25
const widest_bend = 30

// The pencil is kept this many rows out from the shore.
const shore_margin = 3

pub type Banks {
  pub readonly middle: Lane,
  pub readonly north: List<F64>,
  pub readonly south: List<F64>,
}
  claim @north.size == columns and @south.size == columns

pub fn Banks.new(number: RiverNumber) -> Banks {
  var rng = random.stream(number, 0)
  (bend, kink) = (Wave(edit rng, 24.0, 220.0), Wave(edit rng, 4.0, 105.0))
  center = List.filled_by(columns, x => {
    F64(berth.y) + (bend.at(F64(x)) + kink.at(F64(x))) * ease(F64(x), F64(berth.x), 90.0)
  })

  Banks {
    middle: Lane.straight().bent_toward(center, widest_bend),
    north: shore(edit rng, center, -1.0),
    south: shore(edit rng, center, 1.0),
  }
}

fn shore(edit rng: random.Rng, center: [F64], side: F64) -> List<F64> {
  (bay, cove) = (Wave(edit rng, 4.5, 120.0), Wave(edit rng, 1.0, 37.0))
  List.filled_by(columns, x => center[x] + side * (33.0 + bay.at(F64(x)) + cove.at(F64(x))))
}

pub fn Banks.center(self, x: Column) -> F64 { (@north[x] + @south[x]) / 2.0 }

// How many rows there are between a cell and the nearer shore. It's negative on land.
pub fn Banks.offshore(self, cell: Cell) -> F64 {
  min(F64(cell.y) - @north[cell.x], @south[cell.x] - F64(cell.y))
}

// The first test is in whole numbers, so that a proof can rely on it.
pub fn Banks.is_water(self, cell: Cell) -> Bool {
  (cell.y - @middle.row_at(cell.x)).abs() <= least_half_width or @offshore(cell) > 0.0
}

// The row halfway between a column's first and last rows of water, rounded down. It isn't always
// on the `middle` lane, which takes no notice of bays.
pub fn Banks.midstream(self, x: Column) -> Row {
  claim every first: Row {
    every last: Row {
      if @is_span_of_water(x, first, last) { result == (first + last) / 2 }
    }
  }

  var first: Row = 0, last: Row = rows - 1
  while not @is_water(Cell { x, y: first }) {
    invariant every y: Row { y >= first or not @is_water(Cell { x, y }) }

    first += 1
  }

  while not @is_water(Cell { x, y: last }) {
    invariant every y: Row { y <= last or not @is_water(Cell { x, y }) }

    last -= 1
  }

  (first + last) / 2
}

spec fn Banks.is_span_of_water(self, x: Column, first: Row, last: Row) -> Bool {
  @is_water(Cell { x, y: first }) and @is_water(Cell { x, y: last }) and every y: Row {
    if @is_water(Cell { x, y }) { first <= y <= last }
  }
}

// The nearest cell in the same column that's a little way out from the shore. Here too, the first
// test is for a proof to rely on.
pub fn Banks.nearest_water(self, cell: Cell) -> Cell {
  if (cell.y - @middle.row_at(cell.x)).abs() <= least_half_width - shore_margin { return cell }
  y = F64(cell.y).clamp(@north[cell.x] + F64(shore_margin), @south[cell.x] - F64(shore_margin))
  Cell { x: cell.x, y: y.round().to_int_clamped(0, rows - 1) }
}
