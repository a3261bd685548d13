// The steps of a trip. This holds the one pilot, so the rest of the page asks here what it may
// show.
import ./boats
import ./career
import ./creep
import ./plotting
import ./press
import ./rules/grid { Cell, Depth }
import ./rules/pilot { Pilot, hindsight }
import ./rules/season { tally_of }
import ./rules/steamer { Load, is_whole_course }
import ./rules/survey { Survey }
import ./rules/track { Track }
import ./rules/trips { TripNumber }

var pilot = Pilot(career.season, career.saved_load(), career.saved_course())

pub live phase = @pilot.phase
pub live course = @pilot.course
pub live trip = @pilot.trip(career.season)
pub live voyage = @pilot.voyage(career.season)
pub live load: Load = @voyage?.load else @pilot.chosen_load

pub live logged = @pilot.logged(career.season)
pub live tally = tally_of(@logged)
pub live hindsights = hindsight(@phase, career.season)

pub live is_course_finished = is_whole_course(@course)
pub live can_cast_off = @pilot.can_cast_off()
pub live is_asking_to_row = row.running

pub live soundings = @pilot.charted_soundings(career.season, creep.is_allowed_for)
pub live unreached = @pilot.unreached
pub live called_sounding = @pilot.called_sounding(career.season)
pub live shows_true_bed = @pilot.shows_true_bed
pub live is_bed_revealed = @pilot.is_bed_revealed()
pub live true_depths = @pilot.true_depths(career.season)

// The chart doesn't depend on the stroke, so a drag only looks up guesses that are made already.
pub live chart = @pilot.chart(career.season, creep.is_allowed_for)

// The voyage that the season has recorded is the one that the player ordered.
tested claim if @phase is :steaming | :stopped {
  @voyage?.course == @course and @voyage?.load == @pilot.chosen_load
}

pub fn shown_survey() -> Survey { @pilot.survey(career.season, creep.is_allowed_for) }

pub fn course_to_check(stroke: Track?) -> Track? { @pilot.course_to_check(career.season, stroke) }

// This is none unless the true bed is on show.
pub fn true_depth(cell: Cell) -> Depth? { @pilot.true_bed(career.season)?.depth_at(cell) }

// A press belongs to the phase that it began in, and so does a boat's progress.
fn change_phase(change: fn(edit Pilot)) {
  before = @phase
  change(edit @pilot)
  if @phase == before { return }
  boats.begin_phase()

  // A press that was made as the rowboat finished may still become its next path.
  if before != :rowing or @phase != :sounding { press.drop() }
}

pub fn choose_load(load: Load) {
  @pilot.choose_load(load)
  career.save_load(@pilot.chosen_load)
}

pub action row(track: Track) {
  skip if running

  known = career.season.soundings.size
  if not await career.make_move(:row(track.cells), unsailed: @course) { return }
  watch_rowboat(career.season.soundings.size - known)
}

// The rowboat is on its way, and has this many soundings still to take.
pub fn watch_rowboat(unreached: Size) { change_phase(it => it.watch_rowboat(unreached)) }

pub fn see_boat_stop() { change_phase(it => it.see_boat_stop(career.season)) }

pub fn start_sounding() { change_phase(it => it.start_sounding(career.season)) }

pub fn start_plotting() { change_phase(it => it.start_plotting()) }

pub fn set_course(take course: Track) { @pilot.set_course(course) }

pub action cast_off() {
  skip if running

  if not @can_cast_off { return }
  if not await career.make_move(:sail(@course.cells, @pilot.chosen_load)) { return }
  change_phase(it => it.cast_off())
}

pub fn next_trip() {
  plotting.forget_history()
  press.drop()
  change_phase(it => it.begin_trip(career.season, career.saved_course()))
}

pub fn review_trip(trip: TripNumber) { @pilot.review_trip(trip) }
pub fn show_true_bed(is_shown: Bool) { @pilot.show_true_bed(is_shown) }

task follow_the_season {
  restart on career.times_replaced

  if not @pilot.is_planning_next_trip(career.season) { return next_trip() }

  // Another tab has only rowed. That leaves the course alone, but has used some of the line.
  if @phase == :plotting { return }
  press.drop()
  if career.season.can_row() { start_sounding() } else { start_plotting() }
}
