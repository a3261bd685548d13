import ./grid { Column, Row, berth, columns, rows }

// A line down the whole map that a boat could follow: it passes through the berth, and moves by at
// most one row from each column to the next.
pub type Lane { by_column: List<Row> }
  claim @by_column.size == columns
  claim every x in 0..=berth.x { @by_column[x] == berth.y }
  claim every x in 1..columns { (@by_column[x] - @by_column[x - 1]).abs() <= 1 }

pub fn Lane.straight() -> Lane { Lane { by_column: List.filled(columns, berth.y) } }

pub fn Lane.row_at(self, x: Column) -> Row { @by_column[x] }

// A lane that follows the `wanted` rows as well as it can without straying more than `room` from
// this one. Whatever proposes those rows needs no proof of its own.
pub fn Lane.bent_toward(self, wanted: [F64], room: Row) -> Lane {
  require wanted.size == columns
  claim every x: Column { (result.row_at(x) - @row_at(x)).abs() <= room }

  var bent = List<Row>()
  var row: Row = berth.y
  for x, guide in @by_column {
    invariant bent.size == x and (x == 0 or row == bent[x - 1])
    invariant every i in 0..x { i > berth.x or bent[i] == berth.y }
    invariant every i in 1..x { (bent[i] - bent[i - 1]).abs() <= 1 }
    invariant every i in 0..x { (bent[i] - @by_column[i]).abs() <= room }

    goal = wanted[x].round().to_int_clamped(max(guide - room, 0), min(guide + room, rows - 1))
    if x > berth.x { row += (goal - row).sign() }
    bent.push(row)
  }

  Lane { by_column: bent }
}
