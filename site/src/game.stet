// What the player is doing on this trip.
import extra/undo
import widgets/toasts
import ./audio
import ./career
import ./rules/chart { Sounding }
import ./rules/drawing { longest_course_yards }
import ./rules/grid { berth }
import ./rules/sand { TripNumber }
import ./rules/season { Voyage, steps_between_soundings }
import ./rules/steamer { Load, is_whole_course }
import ./rules/track { Track, diagonal_yards }

const rowboat_steps_a_second = 28.0
const steamer_steps_a_second = 26.0

// The player draws while sounding and plotting, and watches while rowing and steaming.
pub type Phase = sounding | rowing | plotting | steaming | stopped | reviewing

pub var phase: Phase = opening_phase()
var chosen_load = Load.fair
pub var course = Track(berth)
pub var course_history = undo.History<Track>.new()

// The line that's being drawn, while the pointer is down.
pub var stroke: Track? = none

// How many steps along its track the moving boat is.
pub var progress = 0.0

// The rules take a track's soundings all at once. These are the ones that the boat has yet to
// reach.
var unreached: Size = 0

var reviewed_trip: TripNumber = 1
pub var shows_true_bed = true

// The rules settle a voyage as she casts off, but the page stays on that trip until it's been seen.
pub live trip: TripNumber = match @phase {
  :steaming | :stopped => max(career.season.voyages.size, 1)
  :reviewing => @reviewed_trip
  else => career.season.trip()
}

// This is none until she has cast off.
pub live voyage: Voyage? = career.season.voyages.get(@trip - 1)
pub live load: Load = @voyage?.load else @chosen_load

pub live logged: List<Voyage> = if @phase == :steaming {
  career.season.voyages[..@trip - 1]
} else {
  career.season.voyages[..]
}

pub live tally = @logged.sum(voyage => voyage.bales_landed())

pub live can_cast_off = @phase == :plotting and is_whole_course(@course)
pub live is_out_of_wood = @course.yards + diagonal_yards > longest_course_yards

pub live soundings: List<Sounding> = soundings_so_far()
pub live is_bed_revealed = @phase == :reviewing and @shows_true_bed
pub live line_left = career.season.line_left() - (@stroke?.yards else 0)

fn soundings_so_far() -> List<Sounding> {
  all = career.season.soundings
  all[..max(all.size - @unreached, 0)].filter(sounding => sounding.trip <= @trip)
}

fn opening_phase() -> Phase {
  if career.season.is_over() { return :reviewing }
  if career.season.can_row() { :sounding } else { :plotting }
}

// A stroke belongs to the phase that it began in, and so does a boat's progress.
fn enter(next: Phase) {
  @phase = next
  @stroke = none
  @progress = 0.0
  @unreached = 0
}

pub fn choose_load(load: Load) { @chosen_load = load }

pub fn set_stroke(track: Track) { @stroke = track }

pub fn finish_stroke() {
  track = @stroke.take() else return
  if @phase == :plotting { set_course(track) } else { row(track) }
}

pub fn cancel_stroke() { @stroke = none }

fn row(track: Track) {
  known = career.season.soundings.size
  if not career.make_move(:row(track.cells)) {
    return toasts.show("Press and drag to draw the rowboat’s path.")
  }

  enter(:rowing)
  @unreached = career.season.soundings.size - known
  audio.launch()
}

pub fn start_sounding() {
  if @phase is :rowing | :plotting and career.season.can_row() { enter(:sounding) }
}

pub fn start_plotting() {
  if @phase is :sounding | :rowing { enter(:plotting) }
}

fn set_course(track: Track) {
  @stroke = none
  if track != @course { @course_history.record(replace(edit @course, track)) }
}

pub fn clear_course() { set_course(Track(berth)) }

pub fn reuse_last_course() {
  if career.season.voyages.last() is some(voyage) { set_course(voyage.course) }
}

pub fn undo_course() {
  @stroke = none
  @course_history.undo(edit @course)
}

pub fn cast_off() {
  if not @can_cast_off or not career.make_move(:sail(@course.cells, @load)) { return }
  enter(:steaming)
  audio.whistle()
}

pub fn next_trip() {
  @course = Track(berth)
  @course_history.clear()
  @reviewed_trip = 1
  @shows_true_bed = true
  enter(opening_phase())
}

pub fn review_trip(trip: TripNumber) { @reviewed_trip = trip }
pub fn show_true_bed(is_shown: Bool) { @shows_true_bed = is_shown }

task follow_the_season {
  restart on career.times_replaced

  next_trip()
}

task move_boats {
  run while @phase is :rowing | :steaming

  var last_frame = await Window.next_frame()
  loop {
    now = await Window.next_frame()

    // A hidden tab gets no frames, so a long gap counts as a short one.
    seconds = min(now - last_frame, 250.0) / 1000.0
    if @phase == :rowing { move_rowboat(seconds) }
    if @phase == :steaming { move_steamer(seconds) }
    last_frame = now
  }
}

fn move_rowboat(seconds: F64) {
  track = career.season.rowed.last() else return
  @progress += rowboat_steps_a_second * seconds
  steps_left = (F64(track.last_step()) - @progress).ceil().to_int_clamped(0)
  was_unreached = replace(edit @unreached, steps_left.ceil_div(steps_between_soundings))
  if @unreached < was_unreached and @soundings.last() is some(cast) { audio.splash(cast.depth) }
  if steps_left == 0 { enter(opening_phase()) }
}

fn move_steamer(seconds: F64) {
  last_step = @voyage?.steps_made() else return
  gathering_way = min(0.3 + @progress / 12.0, 1.0)
  @progress += steamer_steps_a_second * gathering_way * seconds
  if @progress < F64(last_step) { return }
  enter(:stopped)
  if @voyage?.outcome == :arrived { audio.bell() } else { audio.crunch() }
}
