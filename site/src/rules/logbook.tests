import ./grid { berth }

const short_row = Move.row([berth, Cell { x: 21, y: 75 }])

test "the eight rivers that were played last are kept" {
  var logbook = Logbook()
  for number in [1, 2, 3, 4, 5, 6, 7, 8, 1, 9] { logbook.write(number, [short_row]) }
  expect logbook.entries.map(entry => entry.number) == [3, 4, 5, 6, 7, 8, 1, 9]
  expect logbook.moves_on(2).is_empty()
}

test "a course that leaps to the port isn't replayed" {
  leap = Move.sail([berth, Cell { x: 226, y: 75 }], :full)
  season = replay(1, [leap, short_row])
  expect season.voyages.is_empty() and season.soundings.size == 1
}

test "no list of moves makes a replay panic" (moves: List<Move>) {
  expect replay(1, moves).line_left() >= 0
}
