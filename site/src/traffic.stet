// Paints whatever moves on the map, from the state of play. It runs for every frame.
import ./boats
import ./career
import ./findings
import ./game
import ./paint/effects
import ./paint/pen { Pen, Point, center_of, slip_near }
import ./paint/route
import ./paint/rowboat
import ./paint/steamboat
import ./paint/voyage_sign { VoyageSign }
import ./pencil
import ./press
import ./rules/grid { berth }
import ./rules/season { Voyage }
import ./rules/track { Track }
import ./words

// `seconds` is how long the page has been open, and `stopped` is how long the steamer has lain at
// the end of her run.
pub data Times { seconds: F64 = 0.0, stopped: F64 = 0.0 }

pub fn paint(pen: Pen, times: Times, figure_scale: F64) {
  if not game.is_bed_revealed {
    effects.paint_current(pen, career.season.banks, times.seconds)
  }

  if game.voyage is some(voyage) {
    paint_voyage(pen, voyage, times)
  } else {
    if game.phase == :plotting { paint_plotting(pen, times.seconds) }
    paint_steamer(pen, Track(berth), 0.0, game.load.bales, times.seconds)
    if game.phase != :plotting { paint_rowing(pen, times.seconds) }
  }

  for i, voyage in game.logged {
    if game.phase == :reviewing and i + 1 != game.trip { continue }
    if voyage.outcome is :aground(_, shoal) { effects.paint_cross(pen, shoal, figure_scale) }
  }

  if findings.shows_least and findings.least is some(least) {
    effects.paint_sight(pen, least.place)
  }
}

// The voyage's sign has a place kept for it. The leadsman's call and the keys' pencil may cover a
// figure, since they soon move on.
pub fn paint_top_layer(pen: Pen, sign: VoyageSign?) {
  if sign is some(shown) { shown.paint(pen) }

  if game.phase == :rowing
      and game.called_sounding is some(cast)
      and career.season.rowed.last() is some(track) {
    above = route.rowboat_pose(track, boats.progress).at + Point { x: -8.0, y: -9.0 }
    slip_near(pen, words.leadsmans_call(cast.depth), above)
  }

  if pencil.is_using_keys and pencil.cursor is some(cell) { effects.paint_cursor(pen, cell) }
}

fn paint_rowing(pen: Pen, seconds: F64) {
  if press.stroke is some(line) {
    rowboat.paint_line(pen, line)
  } else if career.season.soundings.is_empty() {
    paint_invitation(pen, seconds)
  }

  track = career.season.rowed.last() else return
  if game.phase != :rowing { return rowboat.paint(pen, track, F64(track.last_step())) }
  rowboat.paint_line(pen, track, from: boats.progress)
  rowboat.paint(pen, track, boats.progress)
}

// Shows a new player what to do, by drawing a line across the river again and again.
fn paint_invitation(pen: Pen, seconds: F64) {
  middle = career.season.banks.center(70)
  from = Point { x: 62.0, y: middle - 20.0 }
  to = from + Point { x: 14.0, y: 40.0 } * min((seconds / 2.0 + 1.0).floor_mod(1.6), 1.0)
  rowboat.paint_dashes(pen, [from, to])
  effects.paint_ring(pen, to, 0.1)
  slip_near(pen, "Drag across the river to sound it", Point {
    x: 104.0,
    y: career.season.banks.center(104),
  })
}

fn paint_plotting(pen: Pen, seconds: F64) {
  steamboat.paint_course(pen, press.stroke else game.course, findings.stretches)
  if press.stroke is not none or game.can_cast_off { return }
  end = center_of(game.course.end())
  effects.paint_ring(pen, end, (seconds / 1.4 + 0.5).floor_mod(1.0))
  if game.course.yards == 0 {
    slip_near(pen, "Drag from here", end + Point { x: 10.0, y: 9.0 })
  }
}

fn paint_voyage(pen: Pen, voyage: Voyage, times: Times) {
  steamboat.paint_course(pen, voyage.course, findings.stretches)
  if game.phase == :steaming {
    effects.paint_wake(pen, voyage.course, boats.progress)
    return paint_steamer(pen, voyage.course, boats.progress, voyage.load.bales, times.seconds)
  }

  if voyage.outcome is :aground(_, shoal) {
    effects.paint_flotsam(pen, career.season.banks, shoal, voyage.load.bales, times.stopped)
    effects.paint_ring(pen, center_of(shoal), times.stopped.floor_mod(1.0))
  }

  paint_steamer(pen, voyage.course, F64(voyage.steps_made()), voyage.bales_landed(), times.seconds)
}

fn paint_steamer(pen: Pen, course: Track, progress: F64, bales: Int, seconds: F64) {
  steamboat.paint(pen, route.steamer_pose(course, progress), bales, progress / 3.0)
  trail = if game.phase == :steaming { 26.0 } else { 0.0 }
  effects.paint_smoke(pen, course, progress, trail, seconds)
}
