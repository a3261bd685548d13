import ./banks { RiverNumber }
import ./grid { berth }

test "a straight step is five yards, and a diagonal one is seven" {
  var track = Track(berth)
  track.extend_toward(Cell { x: 30, y: 79 }, Banks(1), 1000)
  expect track.end() == Cell { x: 30, y: 79 }
  expect track.yards == 6 * 5 + 4 * 7
}

test "a track stops where its line runs out" {
  var track = Track(berth)
  track.extend_toward(Cell { x: 40, y: 75 }, Banks(1), 50)
  expect track.end() == Cell { x: 30, y: 75 }
}

test "a drawn track stays afloat and within its limits" (
  number: RiverNumber,
  goals: List<Cell>,
  most_yards: u16,
) {
  banks = Banks(number)
  var track = Track(berth)
  for goal in goals { track.extend_toward(goal, banks, most_yards) }
  expect track.cells.all(cell => banks.is_water(cell) and cell.x <= port_column)
  expect track.yards <= most_yards
  expect Track.through(track.cells) == track
}

test "cells with a gap or a repeat aren't a track" {
  expect Track.through([]) is none
  expect Track.through([berth, berth]) is none
  expect Track.through([berth, Cell { x: 22, y: 75 }]) is none
}

test "a track is cut where it passes nearest" {
  var track = Track(berth)
  track.extend_toward(Cell { x: 40, y: 75 }, Banks(1), 1000)
  expect track.cut_near(Cell { x: 30, y: 78 }, 3)?.yards == 50
  expect track.cut_near(Cell { x: 30, y: 79 }, 3) is none
}
