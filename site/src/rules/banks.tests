import ./grid { rows }

// No river has banks as straight as these.
pub fn straight_banks() -> Banks {
  Banks {
    middle: Lane.straight(),
    north: List.filled(columns, 42.0),
    south: List.filled(columns, 108.0),
  }
}

test "the water is just what lies between the two shores" (number: RiverNumber, x: Column) {
  banks = Banks(number)
  for y in 0..rows {
    expect banks.is_water(Cell { x, y }) == (banks.north[x] < F64(y) < banks.south[x])
  }
}

test "both shores stay on the map" (number: RiverNumber) {
  banks = Banks(number)
  expect banks.north.all(y => y > 5.0) and banks.south.all(y => y < F64(rows) - 5.0)
}

test "a river's number decides its shape" {
  expect Banks(7).north == Banks(7).north
  expect Banks(7).north != Banks(8).north
}

test "the pencil is only moved if it's within three rows of a shore" (
  number: RiverNumber,
  x: Column,
) {
  banks = Banks(number)
  for y in 0..rows {
    cell = Cell { x, y }
    moved = banks.nearest_water(cell)
    expect moved.x == x and banks.offshore(moved) >= 2.5
    expect moved == cell or (banks.offshore(cell) < 3.0 and banks.offshore(moved) <= 3.5)
  }
}
