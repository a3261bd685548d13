// Which way the map lies on the screen. The river flows to the right, unless the map has been
// turned a quarter turn clockwise to flow downward.
import math { tau }
import ../rules/grid { Cell, columns, rows }

// A turned map is on a small screen, so its slips of paper have to take more of it. Figures crowd
// each other out, so they have their own scale in Lettering, which is just enough to read them.
pub table Orientation | angle: F64 | slip_scale: F64 {
  level               | 0.0        | 1.0
  turned              | tau / 4.0  | 1.55
}

// The style sheet gives the map its shape, and one that's taller than it's wide is turned.
pub fn Orientation.new(width: F64, height: F64) -> Orientation {
  if height > width { :turned } else { :level }
}

// The columns and rows that something takes, if it's this wide and tall on the screen.
pub fn Orientation.size_on_map<N: Number>(self, wide: N, tall: N) -> (N, N) {
  if self == :turned { (tall, wide) } else { (wide, tall) }
}

// The columns and rows that a move on the screen goes.
pub fn Orientation.move_on_map(self, right: Int, down: Int) -> (Int, Int) {
  if self == :turned { (down, -right) } else { (right, down) }
}

// The cell that's nearest to a pixel, on a map of this size.
pub fn cell_at(x: F64, y: F64, width: F64, height: F64) -> Cell {
  (right, down) = (x / width, y / height)
  (along, across) = if Orientation(width, height) == :turned {
    (down, 1.0 - right)
  } else {
    (right, down)
  }

  Cell {
    x: (along * F64(columns)).to_int_clamped(0, columns - 1),
    y: (across * F64(rows)).to_int_clamped(0, rows - 1),
  }
}

test "the north bank is at the top of a level map, and on the right of a turned one" {
  expect cell_at(41.0, 1.0, 960.0, 600.0) == Cell { x: 10, y: 0 }
  expect cell_at(299.0, 21.0, 300.0, 480.0) == Cell { x: 10, y: 0 }
}
