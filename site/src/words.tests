import ./paint/figures { Lettering, legible }

const desktop = Lettering(960, 600)

fn read_out(soundings: [Sounding], cell: Cell, trip: TripNumber) -> Text {
  reading(soundings, legible(soundings, desktop), cell, trip)
}

test "a reading tells a measurement from a guess" {
  soundings = [Sounding(Cell { x: 10, y: 75 }, 64, 2)]
  expect read_out(soundings, Cell { x: 11, y: 75 }, 3) == "6.4 ft, sounded on trip 2."
  expect read_out(soundings, Cell { x: 14, y: 75 }, 2) == "A good guess: 6.4 ft."
  expect read_out(soundings, Cell { x: 14, y: 75 }, 3) == "A fair guess: 6.4 ft."
  expect read_out(soundings, Cell { x: 14, y: 75 }, 4) == "A doubtful guess: 6.4 ft."
  expect read_out(soundings, Cell { x: 28, y: 75 }, 2) == "Unknown water."
}

test "a reading gives the latest sounding of a place, and only calls the cells beside it sounded" {
  place = Cell { x: 10, y: 75 }
  soundings = [Sounding(place, 64, 1), Sounding(place, 90, 2)]
  expect read_out(soundings, Cell { x: 11, y: 76 }, 2) == "9 ft, sounded on trip 2."
  expect read_out(soundings, Cell { x: 12, y: 75 }, 2) == "A good guess: 8.9 ft."
}

// The third hides the second's figure, which leaves room for the first's.
test "pointing at a figure doesn't read a hidden sounding beside it" {
  place = Cell { x: 50, y: 75 }
  soundings = [
    Sounding(place, 46, 2),
    Sounding(Cell { x: 51, y: 75 }, 53, 2),
    Sounding(Cell { x: 55, y: 76 }, 70, 2),
  ]
  expect read_out(soundings, place, 2) == "4.6 ft, sounded on trip 2."
}

// Few places, so that the figures are crowded.
type Nearby = Int where 50 <= it <= 58

test "every figure on the map reads as its own sounding" (casts: List<(Nearby, Nearby, Depth)>) {
  soundings = casts.map(((x, y, depth)) => Sounding(Cell { x, y }, depth, 2))
  written = legible(soundings, each(desktop, Lettering(280, 448)))
  for figure in written {
    for (dx, dy) in [(0, 0), (1, 0), (-1, 1), (0, -1)] {
      pointed = Cell { x: figure.cell.x + dx, y: figure.cell.y + dy }
      expect reading(soundings, written, pointed, 2) == "{feet(figure.depth)}, sounded on trip 2."
    }
  }
}

expect [leadsmans_call(69), leadsmans_call(120)] == ["6 feet!", "Mark twain!"]
