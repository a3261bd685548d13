import ./grid { berth, columns, port_column, rows }
import ./river { River }
import ./steamer { channel_course }

const short_row = Move.row([berth, Cell { x: 21, y: 75 }])

test "the eight rivers that were played last are kept" {
  var logbook = Logbook()
  for number in [1, 2, 3, 4, 5, 6, 7, 8, 1, 9] { logbook.write(number, [short_row]) }
  expect logbook.entries.map(entry => entry.number) == [3, 4, 5, 6, 7, 8, 1, 9]
  expect logbook.moves_on(2).is_empty()
}

test "a course that leaps to the port isn't replayed" {
  leap = Move.sail([berth, Cell { x: 226, y: 75 }], :full)
  season = replay(1, [leap, short_row])
  expect season.voyages.is_empty() and season.soundings.size == 1
}

test "no list of moves makes a replay panic" (moves: List<Move>) {
  expect replay(1, moves).line_left() >= 0
}

// Cells that are drawn at random hardly ever make a track, so these stand for moves that do.
type Plan = row(from: Cell, to: Cell) | sail_by(Cell, Load) | sail_the_channel(Load)
type Plans = List<Plan> where it.size <= 16

fn Plan.to_move(self, season: Season) -> Move {
  banks = season.banks
  match self {
    :row(from, to) => {
      var line = Track(banks.nearest_water(from))
      line.extend_toward(to, banks, 400)
      :row(line.cells)
    }
    :sail_by(mark, load) => {
      var course = Track(berth)
      course.extend_toward(mark, banks, 9999)
      for x in course.end().x..=port_column {
        course.extend_toward(Cell { x, y: banks.middle.row_at(x) }, banks, 9999)
      }

      :sail(course.cells, load)
    }
    :sail_the_channel(load) =>
      :sail(channel_course(River(season.number, season.trip())).cells, load)
  }
}

test "a season that's saved and read back is the one that was played" (
  number: RiverNumber,
  plans: Plans,
) {
  var season = Season(number), moves = List<Move>(), logbook = Logbook()
  for plan in plans {
    move = plan.to_move(season)
    if play(edit season, move) { moves.push(move) }
    logbook.write(number, moves)
  }

  expect season.voyages.size == min(plans.count(plan => plan is not :row(_, _)), 6)
  again = replay(number, json.decode<Logbook>(json.encode(logbook)).moves_on(number))
  expect again.soundings == season.soundings and again.voyages == season.voyages
  expect again.rowed == season.rowed and again.launches_left == season.launches_left
}

fn fingerprint(river: River) -> Int {
  var hash = 0
  for x in 0..columns {
    for y in 0..rows {
      hash = (31 * hash + river.depth_at(Cell { x, y })) % 1_000_003
    }
  }

  hash
}

// A save holds only moves. So if this fails, people's saved soundings and voyages have changed too.
test "the beds are still those that saved seasons were played on" {
  expect [River(1, 1), River(2870, 3), River(9999, 6)].map(fingerprint) == [483_633, 2256, 577_725]
}

test "a poor season doesn't lower the best tally" {
  var logbook = Logbook()
  for tally in [120, 530, 80] { logbook.note_tally(tally) }
  expect logbook.best_tally == 530
}
