fn at(x: Int) -> Cell { Cell { x, y: 70 } }

const shoal = Sounding { cell: at(100), depth: 40, trip: 1 }

test "a guess fades with distance, and ends at its reach" {
  expect guess_at([], at(100), 1) is none
  expect guess_at([shoal], at(100), 1) == Guess { depth: 40, trust: 100 }
  expect guess_at([shoal], at(109), 1) == Guess { depth: 40, trust: 75 }
  expect guess_at([shoal], at(117), 1) == Guess { depth: 40, trust: 10 }
  expect guess_at([shoal], at(118), 1) is none
}

test "a sounding is trusted less on each later trip" {
  trusts = List.filled_by(6, i => guess_at([shoal], at(100), i + 1)?.trust else 0)
  expect trusts == [100, 83, 67, 51, 35, 19]
}

test "a guess halfway between two soundings is their mean" {
  deep = Sounding { cell: at(110), depth: 120, trip: 1 }
  expect guess_at([shoal, deep], at(105), 1)?.depth == 80
}

test "a fresh sounding all but replaces an old one in the same place" {
  fresh = Sounding { cell: at(100), depth: 120, trip: 2 }
  expect guess_at([shoal, fresh], at(100), 2) == Guess { depth: 119, trust: 100 }
}
