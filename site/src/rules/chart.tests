import ./banks { RiverNumber, straight_banks }

fn at(x: Int) -> Cell { Cell { x, y: 70 } }

const shoal = Sounding { cell: at(100), depth: 40, trip: 1 }

test "a guess fades with distance, and ends at its reach" {
  expect guess_at([], at(100), 1) is none
  expect guess_at([shoal], at(100), 1) == Guess { depth: 40, trust: 100 }
  expect guess_at([shoal], at(109), 1) == Guess { depth: 40, trust: 75 }
  expect guess_at([shoal], at(117), 1) == Guess { depth: 40, trust: 10 }
  expect guess_at([shoal], at(118), 1) is none
}

test "a sounding is trusted less on each later trip" {
  trusts = List.filled_by(6, i => guess_at([shoal], at(100), i + 1)?.trust else 0)
  expect trusts == [100, 83, 67, 51, 35, 19]
}

test "a guess halfway between two soundings is their mean" {
  deep = Sounding { cell: at(110), depth: 120, trip: 1 }
  expect guess_at([shoal, deep], at(105), 1)?.depth == 80
}

test "a fresh sounding all but replaces an old one in the same place" {
  fresh = Sounding { cell: at(100), depth: 120, trip: 2 }
  expect guess_at([shoal, fresh], at(100), 2) == Guess { depth: 119, trust: 100 }
}

test "a sounding is carried six columns a trip, until it's off the map" {
  last = Sounding(at(233), 40, 2)
  expect last.carried(straight_banks(), 2) == last
  expect last.carried(straight_banks(), 3)
    == Sounding { cell: at(239), depth: 40, trip: 2, columns_carried: 6 }
  expect last.carried(straight_banks(), 4) is none
}

test "a carried sounding follows the river's bends" {
  sounding = Sounding(Cell { x: 58, y: 92 }, 110, 1)
  expect [2, 3].map(trip => sounding.carried(Banks(2870), trip)?.cell)
    == [some(Cell { x: 64, y: 95 }), some(Cell { x: 70, y: 98 })]
}

fn rows_of_water(banks: Banks, x: Int) -> List<Int> {
  List.filled_by(rows, y => y).filter(y => x < columns and banks.is_water(Cell { x, y }))
}

test "a row of soundings keeps its offsets from the middle, and loses those that land ashore" (
  number: RiverNumber,
  x: Column,
  trip: TripNumber,
) {
  (banks, later_x) = (Banks(number), x + 6 * (trip - 1))
  (here, there) = (rows_of_water(banks, x), rows_of_water(banks, later_x))
  middle = (here[0] + here[here.size - 1]) / 2
  landed = there.filter(y => here.has(middle + y - (there[0] + there[there.size - 1]) / 2))
  expect here.filter_map(y => Sounding(Cell { x, y }, 40, 1).carried(banks, trip)?.cell)
    == landed.map(y => Cell { x: later_x, y })
}
