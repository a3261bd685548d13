import ./grid { berth, columns, rows }
import ./marks { course_through, down_the_middle }
import ./river { River }
import ./steamer { channel_course }

const short_row = Move.row([berth, Cell { x: 21, y: 75 }])

const straight_run = Move.sail(List.filled_by(207, i => Cell { x: berth.x + i, y: berth.y }), :fair)

fn with_one_stroke_on(numbers: [Int]) -> Logbook {
  var logbook = Logbook()
  for number in numbers { logbook.write(number, [short_row]) }
  logbook
}

test "the eight rivers that were played last are kept, once the player has agreed" {
  var logbook = with_one_stroke_on([1, 2, 3, 4, 5, 6, 7, 8, 1])
  :full(oldest) = logbook.write(9, [short_row]) else panic("none is finished")
  expect logbook.write_in_place_of(oldest, 9, [short_row]) == :written(2)
  expect logbook.entries.map(entry => entry.number) == [3, 4, 5, 6, 7, 8, 1, 9]
  expect logbook.moves_on(2).is_empty()
}

test "a voyage that the rules refuse doesn't count toward finishing a season" {
  moves = List.filled(5, straight_run) + [Move.sail([berth], :full)]
  expect not is_finished(moves) and Entry { number: 1, moves }.trip() == 6
}

type FewRivers = Int where 1 <= it <= 11
type Voyages = Int where 0 <= it <= 6

// A turn is one stroke and some voyages. The question may stay open while other tabs take theirs.
type Turn = take_turn(FewRivers, Voyages) | agree
type Turns = List<Turn> where it.size <= 40

// A plain model of a saved season, by README.md's rules for making room. `last_move` counts turns.
data Kept { number: RiverNumber, voyages: Int, last_move: Int }

// What has to go for a new river, and whether the player has to be asked first.
fn next_to_go(kept: [Kept], agreed: Kept?) -> (Kept, Bool) {
  if agreed is some(season) and kept.has(season) { return (season, false) }
  if kept.filter(it => it.voyages == 6).min_by(it => it.last_move) is some(season) {
    return (season, false)
  }

  (kept.min_by(it => it.last_move) else panic("there are eight"), true)
}

test "room is made as a plain list of seasons says" (turns: Turns) {
  var logbook = with_one_stroke_on([1, 2, 3, 4, 5, 6, 7, 8])
  var kept = List.filled_by(8, i => Kept { number: i + 1, voyages: 0, last_move: i - 8 })
  var question: (RiverNumber, Entry, Kept)? = none
  for now, turn in turns {
    answered = if turn is :agree { question.take() } else { none }
    (number, sailed) = match turn {
      :take_turn(river, count) => (RiverNumber(river), Int(count))
      :agree => (answered?.0 else continue, 0)
    }

    before = kept.first_where(it => it.number == number)?.voyages
    if before == 6 { continue }

    moves = logbook.moves_on(number) + [short_row] + List.filled(sailed, straight_run)
    writing = match answered {
      some((_, named, _)) => logbook.write_in_place_of(named, number, moves)
      none => logbook.write(number, moves)
    }

    (leaving, must_ask) = next_to_go(kept, answered?.2)
    if before is none and must_ask {
      :full(named) = writing else panic("the player should be asked")
      expect named.number == leaving.number and named.trip() == leaving.voyages + 1
      question = (number, named, leaving)
    } else {
      gone = if before is none { leaving.number } else { number }
      kept.retain(it => it.number != gone)
      kept.push(Kept { number, voyages: min((before else 0) + sailed, 6), last_move: now })
    }

    expect logbook.entries.map(it => (it.number, voyages_in(it.moves)))
      == kept.map(it => (it.number, it.voyages))
  }
}

test "a course that leaps to the port isn't replayed" {
  leap = Move.sail([berth, Cell { x: 226, y: 75 }], :full)
  season = replay(1, [leap, short_row])
  expect season.voyages.is_empty() and season.soundings.size == 1
}

test "no list of moves makes a replay panic" (moves: List<Move>) {
  expect replay(1, moves).line_left() >= 0
}

// Cells that are drawn at random hardly ever make a track, so these stand for moves that do.
type Plan = row(from: Cell, to: Cell) | sail_by(Cell, Load) | sail_the_channel(Load)
type Plans = List<Plan> where it.size <= 16

fn Plan.to_move(self, season: Season) -> Move {
  banks = season.banks
  match self {
    :row(from, to) => {
      var line = Track(banks.nearest_water(from))
      line.extend_toward(to, banks, 400)
      :row(line.cells)
    }
    :sail_by(mark, load) => {
      reached = course_through([(mark.x, mark.y)], banks).end()
      marks = [(mark.x, mark.y)] + down_the_middle(reached.x, banks)
      :sail(course_through(marks, banks).cells, load)
    }
    :sail_the_channel(load) =>
      :sail(channel_course(River(season.number, season.trip())).cells, load)
  }
}

test "a season that's saved and read back is the one that was played" (
  number: RiverNumber,
  plans: Plans,
) {
  var season = Season(number), moves = List<Move>(), logbook = Logbook()
  for plan in plans {
    move = plan.to_move(season)
    if play(edit season, move) { moves.push(move) }
    logbook.write(number, moves)
  }

  expect season.voyages.size == min(plans.count(plan => plan is not :row(_, _)), 6)
  again = replay(number, json.decode<Logbook>(json.encode(logbook)).moves_on(number))
  expect again.soundings == season.soundings and again.voyages == season.voyages
  expect again.rowed == season.rowed and again.launches_left == season.launches_left
}

fn fingerprint(river: River) -> Int {
  var hash = 0
  for x in 0..columns {
    for y in 0..rows {
      hash = (31 * hash + river.depth_at(Cell { x, y })) % 1_000_003
    }
  }

  hash
}

// A save holds only moves. So if this fails, people's saved soundings and voyages have changed too.
test "the beds are still those that saved seasons were played on" {
  expect [River(1, 1), River(2870, 3), River(9999, 6)].map(fingerprint) == [483_633, 2256, 577_725]
}

test "a poor season doesn't lower the best tally" {
  var logbook = Logbook()
  for tally in [120, 530, 80] { logbook.note_tally(tally) }
  expect logbook.best_tally == 530
}
