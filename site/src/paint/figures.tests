import ../rules/grid { Cell }

fn sounded(x: Int, trip: TripNumber) -> Sounding { Sounding(Cell { x, y: 75 }, 69, trip) }

expect feet_and_stamp(sounded(50, 3)) == ("6", "3")

test "a new figure hides an old one that it would overlap, but not its own neighbor" {
  expect legible([sounded(50, 1), sounded(52, 2), sounded(57, 2)])
    == [sounded(57, 2), sounded(52, 2)]
}
