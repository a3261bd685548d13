// Paints whatever moves on the map, from the state of play. It runs for every frame.
import ./game
import ./paint/pen { Pen, center_of }
import ./paint/route { Pose }
import ./paint/rowboat
import ./paint/steamboat
import ./rules/grid { berth }

pub fn paint(pen: Pen) {
  match game.phase {
    :sounding | :rowing => paint_rowing(pen)
    :plotting => steamboat.paint_course(pen, game.stroke else game.course)
    :steaming | :stopped => return paint_voyage(pen)
  }

  steamboat.paint(pen, Pose { at: center_of(berth), heading: 0.0 }, game.load.bales, 0.0)
}

fn paint_rowing(pen: Pen) {
  if game.stroke is some(line) { rowboat.paint_line(pen, line) }
  track = game.season.rowed.last() else return
  if game.phase == :rowing {
    rowboat.paint_line(pen, track, from: game.progress)
    rowboat.paint(pen, track, game.progress)
  } else {
    rowboat.paint(pen, track, F64(track.last_step()))
  }
}

fn paint_voyage(pen: Pen) {
  voyage = game.season.voyages.last() else return
  steamboat.paint_course(pen, voyage.course)
  progress = if game.phase == :stopped { F64(voyage.steps_made()) } else { game.progress }
  steamboat.paint(
    pen,
    route.steamer_pose(voyage.course, progress),
    voyage.load.bales,
    progress / 3.0,
  )
}
