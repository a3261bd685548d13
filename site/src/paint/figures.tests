fn sounded(x: Int, trip: TripNumber) -> Sounding { Sounding(Cell { x, y: 75 }, 69, trip) }

expect feet_and_stamp(sounded(50, 3)) == ("6", "3")

test "a new figure hides an old one that it would overlap, but not its own neighbor" {
  expect legible([sounded(50, 1), sounded(52, 2), sounded(57, 2)], Lettering(960, 600))
    == [sounded(57, 2), sounded(52, 2)]
}

test "a phone has room for every other figure across the river, and a desktop for them all" {
  row = List.filled_by(5, i => Sounding(Cell { x: 58, y: 60 + 5 * i }, 130, 1))
  expect legible(row, Lettering(280, 448)).map(it => it.cell.y) == [80, 70, 60]
  expect legible(row, Lettering(960, 600)).size == 5
}

test "a figure that's moved in from the map's end doesn't touch its neighbor" {
  expect legible([sounded(234, 1), sounded(239, 1)], Lettering(960, 600)) == [sounded(239, 1)]
}
