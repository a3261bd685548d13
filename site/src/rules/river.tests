import ./grid { rows }

// The depths of the cells that lie well away from the shores and the landings.
fn open_water(river: River) -> List<Depth> {
  var depths = List<Depth>()
  for x in 40..210 by 3 {
    for y in 0..rows by 3 {
      cell = Cell { x, y }
      if river.banks.offshore(cell) > 9.0 { depths.push(river.depth_at(cell)) }
    }
  }

  depths
}

test "every river hides bars in open water" (number: RiverNumber, trip: TripNumber) {
  expect open_water(River(number, trip)).any(depth => depth < 5 * foot)
}

test "the bed changes between trips, and the banks don't" {
  (first, second) = (River(7, 1), River(7, 2))
  expect open_water(first) != open_water(second)
  expect first.banks.north == second.banks.north and first.banks.south == second.banks.south
}
