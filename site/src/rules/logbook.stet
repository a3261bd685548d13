// What's kept between visits. It holds the player's moves, and never a depth or an outcome, so a
// season that's read back has been through the same rules as one that was just played.
import json { Json }
import ./banks { RiverNumber }
import ./grid { Cell }
import ./sand { trips_a_season }
import ./season { Season }
import ./steamer { Load, is_whole_course }
import ./track { Track }

pub const rivers_kept = 8

pub type Move = row(cells: List<Cell>) | sail(cells: List<Cell>, load: Load)

data Entry { number: RiverNumber, moves: List<Move> }

fn Move.is_voyage(self) -> Bool {
  self is :sail(cells, _) and Track.through(cells) is some(course) and is_whole_course(course)
}

// `replay` claims that this agrees with the season itself.
pub fn voyages_in(moves: [Move]) -> Int { min(moves.count(it => it.is_voyage()), trips_a_season) }

fn is_finished(moves: [Move]) -> Bool { voyages_in(moves) == trips_a_season }

// The latest river is last.
pub type Logbook { entries: List<Entry> = [], pub readonly best_tally: Int = 0 }
  // No saved move is taken back or changed, unless its whole river has made way for another.
  claim every method {
    every number: RiverNumber {
      @moves_on(number).starts_with((old self).moves_on(number))
        or ((old @entries).size >= rivers_kept
          and (old @entries)[0].number == number
          and @latest_river() != number)
    }
  }
  // No unfinished season is forgotten.
  claim every method {
    every number: RiverNumber {
      @moves_on(number).starts_with((old self).moves_on(number))
        or is_finished((old self).moves_on(number))
    }
  }
  claim every method { @best_tally >= old @best_tally }

pub Logbook is Json

pub fn Logbook.new() -> Logbook { Logbook {} }

pub fn Logbook.latest_river(self) -> RiverNumber? { @entries.last()?.number }

pub fn Logbook.moves_on(self, number: RiverNumber) -> List<Move> {
  @entries.last_where(entry => entry.number == number)?.moves else []
}

// Returns false if the logbook has a move on that river which these don't follow on from.
pub fn Logbook.write(edit self, number: RiverNumber, moves: [Move]) -> ignorable Bool {
  claim result == moves.starts_with((old self).moves_on(number))
  claim if result { @moves_on(number) == moves and @latest_river() == number }
  claim if not result { identical(self, old self) }

  if not moves.starts_with(@moves_on(number)) { return false }
  is_new = @entries.all(entry => entry.number != number)
  if is_new and @entries.size >= rivers_kept { _ = @entries.remove(0) }
  @entries.retain(entry => entry.number != number)
  @entries.push(Entry { number, moves })
  true
}

pub fn Logbook.note_tally(edit self, tally: Int) { @best_tally = max(@best_tally, tally) }

// Returns false if the rules refuse the move.
pub fn play(edit season: Season, move: Move) -> Bool {
  claim season.number == old season.number
  claim if not result { identical(season, old season) }

  // A move is refused only where the season would refuse it.
  claim if move is :sail(cells, _) and Track.through(cells) is some(course) {
    result == (is_whole_course(course) and old season.voyages.size < trips_a_season)
  }

  claim if move is :row(cells) and Track.through(cells) is some(track) {
    result == (old season).allows_rowing(track)
  }

  // The rowboat goes where the move says, and that ends no trip.
  claim if result and move is :row(cells) {
    season.rowed.last()?.cells == cells and season.voyages == old season.voyages
  }

  // She sails the course and carries the load that the move names.
  claim if result and move is :sail(cells, load) {
    season.voyages.size == old season.voyages.size + 1
      and season.voyages.last() is some(voyage)
      and voyage.course.cells == cells
      and voyage.load == load
  }

  match move {
    :row(cells) => season.row(Track.through(cells) else return false)
    :sail(cells, load) => season.sail(Track.through(cells) else return false, load)
  }
}

// A move that the rules refuse, which only a hand can have written, is left out.
pub fn replay(number: RiverNumber, moves: [Move]) -> Season {
  claim result.number == number and result.voyages.size == voyages_in(moves)

  var season = Season(number)
  for move in moves { _ = play(edit season, move) }
  season
}
