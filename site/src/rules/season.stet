// A season of trips down one river. It holds the true depths, and gives them out only as soundings
// until the last trip is over.
import ./banks { Banks, RiverNumber }
import ./chart { Sounding }
import ./grid { Cell }
import ./river { River }
import ./steamer { Load, Outcome, is_whole_course, run }
import ./track { Track, diagonal_yards }
import ./trips { TripNumber, trips_a_season }

// On each trip the rowboat can go this far, and be put in the water at this many places.
pub const line_yards = 900
pub const launches_a_trip = 4

pub const steps_between_soundings = 5

pub data Voyage { load: Load, course: Track, outcome: Outcome }

pub fn Voyage.bales_landed(self) -> Int {
  if @outcome == :arrived { @load.bales } else { 0 }
}

pub fn tally_of(voyages: [Voyage]) -> Int { voyages.sum(voyage => voyage.bales_landed()) }

// How many steps of her course she made.
pub fn Voyage.steps_made(self) -> Int {
  match @outcome {
    :arrived => @course.last_step()
    :aground(step, _) => step
  }
}

pub type Season {
  pub readonly number: RiverNumber,
  pub readonly banks: Banks,
  // The river as it lies on each trip.
  rivers: List<River>,
  pub readonly soundings: List<Sounding> = [],
  pub readonly voyages: List<Voyage> = [],
  // Where the rowboat has been on this trip.
  pub readonly rowed: List<Track> = [],
  pub readonly launches_left: Int = launches_a_trip,
}
  claim @rivers.size == trips_a_season and @voyages.size <= trips_a_season
  // The banks and the beds are this river's, with one bed for each trip in order.
  claim identical(@banks, Banks(@number))
  claim every trip: TripNumber { identical(@rivers[trip - 1], River(@number, trip)) }
  // Each sounding is the true depth at its place, on the trip that it's stamped with.
  claim every sounding in @soundings {
    sounding.trip <= @voyages.size + 1
      and sounding.depth == @rivers[sounding.trip - 1].depth_at(sounding.cell)
  }
  // None has been carried from where it was taken.
  claim every sounding in @soundings { sounding.columns_carried == 0 }
  // Each voyage was decided by the true depths of its own trip.
  claim every i, voyage in @voyages {
    is_whole_course(voyage.course) and voyage.outcome == run(@rivers[i], voyage.course, voyage.load)
  }
  claim @rowed.sum(track => track.yards) <= line_yards and @launches_left >= 0
  // No move changes the river, or a sounding or a voyage that has been made.
  claim every method { @number == old @number and identical(@rivers, old @rivers) }
  claim every method { @soundings[..old @soundings.size] == old @soundings }
  claim every method { @voyages[..old @voyages.size] == old @voyages }

pub fn Season.new(number: RiverNumber) -> Season {
  claim result.number == number and result.soundings.is_empty() and result.voyages.is_empty()
  claim result.rowed.is_empty() and result.launches_left == launches_a_trip

  rivers = List.filled_by(trips_a_season, i => River(number, i + 1))
  Season { number, banks: Banks(number), rivers }
}

pub fn Season.is_over(self) -> Bool { @voyages.size == trips_a_season }
pub fn Season.trip(self) -> TripNumber { min(@voyages.size + 1, trips_a_season) }
pub fn Season.line_left(self) -> Int { line_yards - @rowed.sum(track => track.yards) }
pub fn Season.rowboat(self) -> Cell? { @rowed.last()?.end() }
pub fn Season.can_row(self) -> Bool { not @is_over() and @line_left() >= diagonal_yards }

pub fn Season.revealed_river(self, trip: TripNumber) -> read River? {
  claim (result is none) == (@voyages.size < trips_a_season)
  claim if result is some(river) { identical(river, River(@number, trip)) }

  if @is_over() { @rivers[trip - 1] } else { none }
}

// Carrying on from where the rowboat lies doesn't take a launch.
fn Season.needs_launch(self, track: Track) -> Bool { @rowboat() != track.start() }

pub fn Season.allows_rowing(self, track: Track) -> Bool {
  claim never panics

  not @is_over()
    and 0 < track.yards <= @line_left()
    and (@launches_left > 0 or not @needs_launch(track))
    and track.cells.all(cell => @banks.is_water(cell))
}

// Sends the rowboat along a track. Returns false if that isn't allowed.
pub fn Season.row(edit self, track: Track) -> Bool {
  spec is_launch = (old @rowed).last()?.end() != track.start()
  claim result
    == (@voyages.size < trips_a_season
      and track.cells.size > 1
      and (old @rowed).sum(it => it.yards) + track.yards <= line_yards
      and (old @launches_left > 0 or not is_launch)
      and every cell in track.cells { @banks.is_water(cell) })
  claim if not result { identical(self, old self) }
  claim if result { @rowed == old @rowed + [track] }
  claim if result {
    @launches_left == old @launches_left - if is_launch { 1 } else { 0 }
  }

  claim @voyages == old @voyages

  // Each new sounding is from this track and this trip.
  claim every i in old @soundings.size..@soundings.size {
    track.cells.has(@soundings[i].cell) and @soundings[i].trip == @voyages.size + 1
  }

  // There's one at every fifth cell, and no more.
  claim if result {
    @soundings.size == old @soundings.size + track.last_step() / steps_between_soundings + 1
  }

  claim every step, cell in track.cells {
    if result and is_sounded(track, step) {
      any i in old @soundings.size..@soundings.size { @soundings[i].cell == cell }
    }
  }

  if not @allows_rowing(track) { return false }
  taken = sound_along(@rivers[@trip() - 1], track, @trip())
  if @needs_launch(track) { @launches_left -= 1 }
  @rowed.push(track)
  @soundings.append(taken)
  true
}

// The steps are counted back from the end, so that the place where the boat stops is always
// sounded.
spec fn is_sounded(track: Track, step: Int) -> Bool {
  (track.cells.size - 1 - step) % steps_between_soundings == 0
}

fn sound_along(river: River, track: Track, trip: TripNumber) -> List<Sounding> {
  claim every sounding in result {
    track.cells.has(sounding.cell)
      and sounding.depth == river.depth_at(sounding.cell)
      and sounding.trip == trip
      and sounding.columns_carried == 0
  }

  claim every step, cell in track.cells {
    if is_sounded(track, step) {
      any sounding in result { sounding.cell == cell }
    }
  }

  claim result.size == track.last_step() / steps_between_soundings + 1

  var soundings = List<Sounding>()
  for step, cell in track.cells {
    invariant soundings.size + (track.cells.size - step).ceil_div(steps_between_soundings)
      == track.last_step() / steps_between_soundings + 1

    if (track.last_step() - step) % steps_between_soundings == 0 {
      soundings.push(Sounding(cell, river.depth_at(cell), trip))
    }
  }

  soundings
}

// Runs the steamer, which ends the trip. Returns false if the course doesn't go from the berth to
// the port, or if the season is over.
pub fn Season.sail(edit self, course: Track, load: Load) -> Bool {
  claim result == (is_whole_course(course) and not old @is_over())
  claim if not result { identical(self, old self) }
  claim if result { @voyages.size == old @voyages.size + 1 }
  claim if result {
    @voyages.last() is some(voyage) and voyage.course == course and voyage.load == load
  }

  claim if result { @rowed.is_empty() and @launches_left == launches_a_trip }
  claim @soundings == old @soundings

  if @is_over() or not is_whole_course(course) { return false }
  outcome = run(@rivers[@trip() - 1], course, load)
  @voyages.push(Voyage { load, course, outcome })
  @rowed.clear()
  @launches_left = launches_a_trip
  true
}
