// Moves the rowboat and the steamer along their tracks, and makes their sounds.
import ./audio
import ./career
import ./game
import ./rules/season { steps_between_soundings }

const rowboat_steps_a_second = 28.0
const steamer_steps_a_second = 26.0

// How many steps along its track the moving boat is.
pub var progress = 0.0

// The game has just entered its phase.
pub fn begin_phase() {
  @progress = 0.0
  match game.phase {
    :rowing => audio.launch()
    :steaming => audio.whistle()
    :stopped => if game.voyage?.outcome == :arrived { audio.bell() } else { audio.crunch() }
    :sounding | :plotting | :reviewing => {}
  }
}

task move_boats {
  run while game.phase is :rowing | :steaming

  var last_frame = await Window.next_frame()
  loop {
    now = await Window.next_frame()

    // A hidden tab gets no frames, so a long gap counts as a short one.
    seconds = min(now - last_frame, 250.0) / 1000.0
    if game.phase == :rowing { move_rowboat(seconds) }
    if game.phase == :steaming { move_steamer(seconds) }
    last_frame = now
  }
}

fn move_rowboat(seconds: F64) {
  track = career.season.rowed.last() else return
  @progress += rowboat_steps_a_second * seconds
  steps_left = (F64(track.last_step()) - @progress).ceil().to_int_clamped(0)
  unreached = steps_left.ceil_div(steps_between_soundings)
  if unreached < game.unreached {
    game.watch_rowboat(unreached)
    if game.soundings.last() is some(cast) { audio.splash(cast.depth) }
  }

  if steps_left == 0 { game.see_boat_stop() }
}

fn move_steamer(seconds: F64) {
  last_step = game.voyage?.steps_made() else return
  gathering_way = min(0.3 + @progress / 12.0, 1.0)
  @progress += steamer_steps_a_second * gathering_way * seconds
  if @progress >= F64(last_step) { game.see_boat_stop() }
}
