// The state of play: the season, and what the player is doing in it.
import router
import widgets/toasts
import ./rules/banks { RiverNumber, river_count }
import ./rules/chart { Sounding }
import ./rules/grid { Cell, port_column }
import ./rules/season { Season, steps_between_soundings }
import ./rules/steamer { Load }
import ./rules/track { Track }

const rowboat_steps_a_second = 28.0

// A stroke that starts within this many cells of the rowboat carries on from it.
const rowboat_reach = 6

// A stroke waits until the pointer is this many cells ahead, so that a shaky hand wastes no line.
const stroke_slack = 3

pub type Phase = sounding | rowing

pub var season = Season(first_river())
pub var phase = Phase.sounding
pub var load = Load.fair

// The line that's being drawn, while the pointer is down.
pub var stroke: Track? = none

// How many steps along its track the moving boat is.
pub var progress = 0.0

// The rules take a track's soundings all at once. These are the ones that the boat has yet to
// reach.
var unreached: Size = 0

pub live trip = @season.trip()
pub live soundings: List<Sounding> = @season.soundings[..@season.soundings.size - @unreached]
pub live line_left = @season.line_left() - (@stroke?.yards else 0)

fn first_river() -> RiverNumber { linked_river() else (1 + Random.below(river_count)) }

fn linked_river() -> RiverNumber? { RiverNumber.of(try router.query("river")?.to_int()) }

// A stroke belongs to the phase that it began in, and so does a boat's progress.
fn enter(next: Phase) {
  @phase = next
  @stroke = none
  @progress = 0.0
  @unreached = 0
}

pub fn choose_load(load: Load) { @load = load }

fn on_the_water(cell: Cell) -> Cell {
  @season.banks.nearest_water(Cell { ..cell, x: min(cell.x, port_column) })
}

pub fn begin_stroke(cell: Cell) {
  if @phase == :rowing { finish_rowing() }
  begin_rowing_line(cell)
}

fn begin_rowing_line(cell: Cell) {
  if @season.rowboat() is some(boat) and boat.squared_distance(cell) <= rowboat_reach.pow(2) {
    @stroke = Track(boat)
  } else if @season.launches_left == 0 {
    toasts.show("No launches are left. Drag from the rowboat to carry on.")
  } else if @season.banks.is_water(cell) {
    @stroke = Track(on_the_water(cell))
  } else {
    toasts.show("That’s dry land. Start on the water.")
  }
}

pub fn pull_stroke(cell: Cell) {
  goal = on_the_water(cell)
  if edit @stroke is some(track) and track.end().squared_distance(goal) >= stroke_slack.pow(2) {
    track.extend_toward(goal, @season.banks, @season.line_left())
  }
}

pub fn finish_stroke() {
  track = @stroke.take() else return
  row(track)
}

pub fn cancel_stroke() { @stroke = none }

fn row(track: Track) {
  known = @season.soundings.size
  if not @season.row(track) {
    return toasts.show("Press and drag to draw the rowboat’s path.")
  }

  enter(:rowing)
  @unreached = @season.soundings.size - known
}

fn finish_rowing() { enter(:sounding) }

task move_boats {
  run while @phase == :rowing

  var last_frame = await Window.next_frame()
  loop {
    now = await Window.next_frame()

    // A hidden tab gets no frames, so a long gap counts as a short one.
    move_rowboat(min(now - last_frame, 250.0) / 1000.0)
    last_frame = now
  }
}

fn move_rowboat(seconds: F64) {
  track = @season.rowed.last() else return
  @progress += rowboat_steps_a_second * seconds
  steps_left = (F64(track.last_step()) - @progress).ceil().to_int_clamped(0)
  @unreached = steps_left.ceil_div(steps_between_soundings)
  if steps_left == 0 { finish_rowing() }
}
