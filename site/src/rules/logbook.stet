// What's kept between visits. It holds the player's moves, and never a depth or an outcome, so a
// season that's read back has been through the same rules as one that was just played.
import json { Json }
import ./banks { RiverNumber }
import ./grid { Cell }
import ./season { Season }
import ./steamer { Load, is_whole_course }
import ./track { Track }
import ./trips { TripNumber, trips_a_season }

pub const rivers_kept = 8

pub type Move = row(cells: List<Cell>) | sail(cells: List<Cell>, load: Load)

pub data Entry { number: RiverNumber, moves: List<Move> }

fn Move.is_voyage(self) -> Bool {
  self is :sail(cells, _) and Track.through(cells) is some(course) and is_whole_course(course)
}

// `replay` claims that this agrees with the season itself.
fn voyages_in(moves: [Move]) -> Int { min(moves.count(it => it.is_voyage()), trips_a_season) }

fn is_finished(moves: [Move]) -> Bool { voyages_in(moves) == trips_a_season }

pub fn Entry.trip(self) -> TripNumber { min(voyages_in(@moves) + 1, trips_a_season) }

// The river whose last move is oldest comes first.
pub type Logbook { entries: List<Entry> = [], pub readonly best_tally: Int = 0 }
  // No saved move is taken back or changed, unless its whole river has made way for another.
  claim every method {
    every number: RiverNumber {
      @moves_on(number).starts_with((old self).moves_on(number))
        or ((old @entries).size >= rivers_kept and not @has(number))
    }
  }
  // No unfinished season is forgotten, except by the method that has to be told which.
  claim every method except [write_in_place_of] {
    every number: RiverNumber {
      @moves_on(number).starts_with((old self).moves_on(number))
        or is_finished((old self).moves_on(number))
    }
  }
  claim every method { @best_tally >= old @best_tally }

pub Logbook is Json

pub fn Logbook.new() -> Logbook { Logbook {} }

pub fn Logbook.latest_river(self) -> RiverNumber? { @entries.last()?.number }

pub fn Logbook.moves_on(self, number: RiverNumber) -> List<Move> {
  @entries.last_where(entry => entry.number == number)?.moves else []
}

fn Logbook.has(self, number: RiverNumber) -> Bool { @entries.any(entry => entry.number == number) }

fn Logbook.needs_room_for(self, number: RiverNumber) -> Bool {
  @entries.size >= rivers_kept and not @has(number)
}

fn Logbook.oldest(self) -> Entry? {
  number = try @entries.first()?.number
  Entry { number, moves: @moves_on(number) }
}

// The entries with this river's last, and without the one that makes way for it.
fn with_latest(
  take entries: List<Entry>,
  take latest: Entry,
  forgotten: RiverNumber?,
) -> List<Entry> {
  entries.retain(entry => entry.number != latest.number and entry.number != forgotten)
  entries.push(latest)
  entries
}

pub type Writing =
  | written(forgotten: RiverNumber?)
  // The logbook has a move on that river which these don't follow on from.
  | behind
  // Room is needed, and every season is unfinished.
  | full(oldest: Entry)

// If room is needed, the oldest finished season makes way.
pub fn Logbook.write(edit self, number: RiverNumber, moves: [Move]) -> ignorable Writing {
  claim is_right_unasked(old self, number, moves, result)
  claim is_just_as_told(old self, self, number, moves, result)

  if not moves.starts_with(@moves_on(number)) { return :behind }
  var forgotten: RiverNumber? = none
  if @needs_room_for(number) and @oldest() is some(oldest) {
    forgotten = @entries.first_where(it => is_finished(@moves_on(it.number)))?.number
    if forgotten is none { return :full(oldest) }
  }

  @entries = with_latest(@entries, Entry { number, moves }, forgotten)
  :written(forgotten)
}

// The player has agreed to lose `given_up`. That's void if it has been played on since.
pub fn Logbook.write_in_place_of(
  edit self,
  given_up: Entry,
  number: RiverNumber,
  moves: [Move],
) -> Writing {
  spec before = old self
  claim if before.needs_room_for(number) and before.oldest() == given_up {
    result == :written(given_up.number)
  } else {
    is_right_unasked(before, number, moves, result)
  }

  claim is_just_as_told(before, self, number, moves, result)

  // No unfinished season is forgotten but that very one, with no move that the player didn't know
  // of.
  claim every other: RiverNumber {
    @moves_on(other).starts_with(before.moves_on(other))
      or is_finished(before.moves_on(other))
      or (other == given_up.number and before.moves_on(other) == given_up.moves)
  }

  if not @needs_room_for(number) or @oldest() != given_up { return @write(number, moves) }
  @entries = with_latest(@entries, Entry { number, moves }, given_up.number)
  :written(given_up.number)
}

// What comes of a write when the player has given nothing up.
spec fn is_right_unasked(
  before: Logbook,
  number: RiverNumber,
  moves: [Move],
  writing: Writing,
) -> Bool {
  if not moves.starts_with(before.moves_on(number)) { return writing == :behind }
  if not before.needs_room_for(number) { return writing == :written(none) }
  match before.entries.filter(it => is_finished(before.moves_on(it.number))).first() {
    some(finished) => writing == :written(finished.number)
    none => writing is :full(oldest) and oldest == before.oldest()
  }
}

// A write that's refused changes nothing. Any other changes just the two rivers that it names.
spec fn is_just_as_told(
  before: Logbook,
  after: Logbook,
  number: RiverNumber,
  moves: [Move],
  writing: Writing,
) -> Bool {
  :written(forgotten) = writing else return identical(after, before)
  after.moves_on(number) == moves
    and after.latest_river() == number
    and after.entries.size <= max(before.entries.size, rivers_kept)
    and every other: RiverNumber {
      if other == forgotten {
        not after.has(other)
      } else {
        other == number or after.moves_on(other) == before.moves_on(other)
      }
    }
}

pub fn Logbook.note_tally(edit self, tally: Int) { @best_tally = max(@best_tally, tally) }

// Returns false if the rules refuse the move.
pub fn play(edit season: Season, move: Move) -> Bool {
  claim season.number == old season.number
  claim if not result { identical(season, old season) }

  // A move is refused only where the season would refuse it.
  claim if move is :sail(cells, _) and Track.through(cells) is some(course) {
    result == (is_whole_course(course) and old season.voyages.size < trips_a_season)
  }

  claim if move is :row(cells) and Track.through(cells) is some(track) {
    result == (old season).allows_rowing(track)
  }

  // The rowboat goes where the move says, and that ends no trip.
  claim if result and move is :row(cells) {
    season.rowed.last()?.cells == cells and season.voyages == old season.voyages
  }

  // She sails the course and carries the load that the move names.
  claim if result and move is :sail(cells, load) {
    season.voyages.size == old season.voyages.size + 1
      and season.voyages.last() is some(voyage)
      and voyage.course.cells == cells
      and voyage.load == load
  }

  match move {
    :row(cells) => season.row(Track.through(cells) else return false)
    :sail(cells, load) => season.sail(Track.through(cells) else return false, load)
  }
}

// A move that the rules refuse, which only a hand can have written, is left out.
pub fn replay(number: RiverNumber, moves: [Move]) -> Season {
  claim result.number == number and result.voyages.size == voyages_in(moves)

  var season = Season(number)
  for move in moves { _ = play(edit season, move) }
  season
}
