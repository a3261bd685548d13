// Where the player is in a trip, and so what the page may show of the season.
import ./banks { RiverNumber }
import ./chart { Sounding }
import ./grid { Cell, Depth }
import ./river { River }
import ./season { Season, Voyage }
import ./steamer { Load, is_whole_course, least_under_hull, least_water, most_bales, run }
import ./survey { Survey, charted }
import ./track { Track }
import ./trips { TripNumber, trips_a_season }

// The player draws while sounding and plotting, and watches while rowing and steaming.
pub type Phase = sounding | rowing | plotting | steaming | stopped | reviewing

pub type Pilot {
  pub readonly phase: Phase,
  pub readonly chosen_load: Load,
  pub readonly course: Track,
  // The river and the trip that the course is for.
  number: RiverNumber,
  voyages_before: Size,
  // The rules take a track's soundings all at once. These are the ones that the boat has yet to
  // reach.
  pub readonly unreached: Size = 0,
  reviewed_trip: TripNumber = 1,
  pub readonly shows_true_bed: Bool = true,
}
  claim @phase == :rowing or @unreached == 0
  // Once she has cast off, her course and her load are settled until the next trip.
  claim every pub method except [begin_trip] {
    if old @phase is :steaming | :stopped {
      @course == old @course and @chosen_load == old @chosen_load and @phase is :steaming | :stopped
    }
  }
  // Nothing that's done during a trip opens the review.
  claim every pub method except [begin_trip] {
    (@phase == :reviewing) == (old @phase == :reviewing)
  }

// A trip that has some of its course already opens with that on show.
pub fn Pilot.new(season: Season, chosen_load: Load, take course: Track) -> Pilot {
  claim (result.phase == :reviewing) == (season.voyages.size == trips_a_season)
  claim result.chosen_load == chosen_load and result.course == course

  first_step = if course.yards > 0 { Phase.plotting } else { planning_phase(season) }
  Pilot {
    phase: if season.is_over() { :reviewing } else { first_step },
    chosen_load,
    course,
    number: season.number,
    voyages_before: season.voyages.size,
  }
}

fn planning_phase(season: Season) -> Phase {
  if season.can_row() { :sounding } else { :plotting }
}

pub fn Pilot.begin_trip(edit self, season: Season, take course: Track) {
  claim (@phase == :reviewing) == (season.voyages.size == trips_a_season)

  self = Pilot(season, @chosen_load, course)
}

fn Pilot.is_planning(self) -> Bool { @phase is :sounding | :rowing | :plotting }

pub fn Pilot.is_planning_next_trip(self, season: Season) -> Bool {
  @is_planning() and @number == season.number and @voyages_before == season.voyages.size
}

fn Pilot.enter(edit self, next: Phase) {
  @phase = next
  @unreached = 0
}

pub fn Pilot.start_sounding(edit self, season: Season) {
  if @is_planning() and season.can_row() { @enter(:sounding) }
}

pub fn Pilot.start_plotting(edit self) {
  if @is_planning() { @enter(:plotting) }
}

// The rowboat is on its way, and has this many of the season's latest soundings still to take.
pub fn Pilot.watch_rowboat(edit self, unreached: Size) {
  if not @is_planning() { return }
  @phase = :rowing
  @unreached = unreached
}

pub fn Pilot.see_boat_stop(edit self, season: Season) {
  if @phase == :rowing { @enter(planning_phase(season)) }
  if @phase == :steaming { @enter(:stopped) }
}

pub fn Pilot.choose_load(edit self, load: Load) {
  claim if @phase is :sounding | :rowing | :plotting { @chosen_load == load }

  if @is_planning() { @chosen_load = load }
}

pub fn Pilot.set_course(edit self, take course: Track) {
  claim if @phase == :plotting { @course == course }

  if @phase == :plotting { @course = course }
}

pub fn Pilot.can_cast_off(self) -> Bool { @phase == :plotting and is_whole_course(@course) }

pub fn Pilot.cast_off(edit self) {
  claim if old @phase == :plotting and is_whole_course(@course) { @phase == :steaming }
  claim @course == old @course and @chosen_load == old @chosen_load

  if @can_cast_off() { @enter(:steaming) }
}

pub fn Pilot.review_trip(edit self, trip: TripNumber) { @reviewed_trip = trip }
pub fn Pilot.show_true_bed(edit self, is_shown: Bool) { @shows_true_bed = is_shown }

// The rules settle a voyage as she casts off, but the page stays on that trip until it's been seen.
pub fn Pilot.trip(self, season: Season) -> TripNumber {
  spec made = season.voyages.size
  claim if @phase is :sounding | :rowing | :plotting and made < trips_a_season {
    result == made + 1
  }

  claim if @phase is :steaming | :stopped and made > 0 { result == made }
  claim if @phase == :reviewing { result == @reviewed_trip }

  match @phase {
    :steaming | :stopped => max(season.voyages.size, 1)
    :reviewing => @reviewed_trip
    else => season.trip()
  }
}

// This is none until she has cast off.
pub fn Pilot.voyage(self, season: Season) -> Voyage? {
  claim if @phase is :steaming | :stopped { result == season.voyages.last() }

  season.voyages.get(@trip(season) - 1)
}

// A voyage isn't logged until she's been seen to end it.
pub fn Pilot.logged(self, season: Season) -> List<Voyage> {
  claim if @phase == :steaming and season.voyages.last() is some(unseen) {
    result + [unseen] == season.voyages
  } else {
    result == season.voyages
  }

  if @phase == :steaming { season.voyages[..@trip(season) - 1] } else { season.voyages[..] }
}

pub fn Pilot.soundings(self, season: Season) -> List<Sounding> {
  // The chart has no sounding but the season's, and none from a trip after the one that it shows.
  claim every shown in result { season.soundings.has(shown) and shown.trip <= @trip(season) }

  // It has all the others, once the rowboat has stopped.
  claim every taken in season.soundings {
    if @phase != :rowing and taken.trip <= @trip(season) { result.has(taken) }
  }

  (all, trip) = (season.soundings, @trip(season))
  all[..max(all.size - @unreached, 0)].filter(sounding => sounding.trip <= trip)
}

// Those soundings, in the places where the chart has them.
pub fn Pilot.charted_soundings(self, season: Season, allows_for_creep: Bool) -> List<Sounding> {
  claim if allows_for_creep {
    result == @soundings(season).filter_map(it => it.carried(season.banks, @trip(season)))
  } else {
    result == @soundings(season)
  }

  // Either way, the chart has no depth but one that was sounded, and none under a false stamp.
  claim every shown in result {
    any taken in season.soundings { taken.depth == shown.depth and taken.trip == shown.trip }
  }

  (taken, trip) = (@soundings(season), @trip(season))
  if allows_for_creep { taken.filter_map(it => it.carried(season.banks, trip)) } else { taken }
}

// The sounding that the leadsman is calling out, which has no stamp to say how old it is.
pub fn Pilot.called_sounding(self, season: Season) -> Sounding? {
  claim if result is some(called) {
    season.soundings.has(called) and called.trip == @trip(season)
  }

  latest = try @soundings(season).last()
  track = try season.rowed.last()
  if latest.trip == @trip(season) and track.cells.has(latest.cell) { latest } else { none }
}

// The guesses that a course is checked by, even while the true bed is on show.
pub fn Pilot.chart(self, season: Season, allows_for_creep: Bool) -> Survey {
  spec shown = @charted_soundings(season, allows_for_creep)
  claim every cell: Cell {
    result.at(cell) == charted(shown, season.banks, cell, @trip(season))
  }

  Survey.from_soundings(@charted_soundings(season, allows_for_creep), season.banks, @trip(season))
}

// This is none until the player steers. `stroke` is the course as it's being drawn.
pub fn Pilot.course_to_check(self, season: Season, take stroke: Track?) -> Track? {
  claim if @phase == :plotting { result == (old stroke else @course) }
  claim if @phase is :steaming | :stopped { result == season.voyages.last()?.course }
  claim if @phase == :reviewing { result == season.voyages.get(@reviewed_trip - 1)?.course }

  if @phase == :plotting { stroke else @course } else { @voyage(season)?.course }
}

pub fn Pilot.is_bed_revealed(self) -> Bool { @phase == :reviewing and @shows_true_bed }

pub fn Pilot.true_bed(self, season: Season) -> read River? {
  // The season is over as soon as she casts off for the last time, but the bed waits for the
  // review.
  claim (result is not none)
    == (season.voyages.size == trips_a_season and @phase == :reviewing and @shows_true_bed)
  claim if result is not none { identical(result, season.revealed_river(@reviewed_trip)) }

  if @is_bed_revealed() { season.revealed_river(@trip(season)) } else { none }
}

// The least true depth under her hull where each step of the shown voyage's course ends.
pub fn Pilot.true_depths(self, season: Season) -> List<Depth> {
  claim if @true_bed(season) is none { result.is_empty() }
  claim if @true_bed(season) is some(river) {
    @voyage(season) is some(voyage)
      and result == voyage.course.cells[1..].map(bow => least_under_hull(river, bow))
  }

  river = @true_bed(season) else return []
  voyage = @voyage(season) else panic("the season is over")
  voyage.course.cells[1..].map(bow => least_under_hull(river, bow))
}

// How close a voyage was. It could have carried so many bales.
pub data Hindsight { least_water: Depth, could_carry: Int }

// Each voyage's, in order. They tell of the true bed, so there are none until the review. This asks
// only for the phase, so that it isn't worked out again at each slide from trip to trip.
pub fn hindsight(phase: Phase, season: Season) -> List<Hindsight> {
  spec is_told = phase == :reviewing and season.voyages.size == trips_a_season
  claim result.size == if is_told { season.voyages.size } else { 0 }

  // Each is of its own voyage's course, on its own trip's bed. That load would have arrived, and no
  // heavier one would.
  claim every i, line in result {
    season.revealed_river(i + 1) is some(river)
      and line.least_water == least_water(river, season.voyages[i].course)
      and (line.could_carry == 0 or any load: Load { load.bales == line.could_carry })
      and every load: Load {
        (run(river, season.voyages[i].course, load) == :arrived) == (load.bales <= line.could_carry)
      }
  }

  // No line of the log is at odds with what happened.
  claim every i, line in result {
    (season.voyages[i].outcome == :arrived) == (season.voyages[i].load.bales <= line.could_carry)
  }

  if phase != :reviewing or not season.is_over() { return [] }
  List.filled_by(trips_a_season, i => {
    river = season.revealed_river(i + 1) else panic("the season is over")
    water = least_water(river, season.voyages[i].course)
    Hindsight { least_water: water, could_carry: most_bales(water) }
  })
}

// What the map is painted from.
pub fn Pilot.survey(self, season: Season, allows_for_creep: Bool) -> Survey {
  spec shown = @charted_soundings(season, allows_for_creep)
  claim every cell: Cell {
    match @true_bed(season) {
      some(river) => result.at(cell)?.depth == river.depth_at(cell)
      none => result.at(cell) == charted(shown, season.banks, cell, @trip(season))
    }
  }

  if @true_bed(season) is some(river) { return Survey.of_true_bed(river) }
  @chart(season, allows_for_creep)
}
