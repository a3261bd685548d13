// Paints whatever moves on the map, from the state of play. It runs for every frame.
import ./game
import ./paint/pen { Pen }
import ./paint/rowboat

pub fn paint(pen: Pen) { paint_rowing(pen) }

fn paint_rowing(pen: Pen) {
  if game.stroke is some(line) { rowboat.paint_line(pen, line) }
  track = game.season.rowed.last() else return
  if game.phase == :rowing {
    rowboat.paint_line(pen, track, from: game.progress)
    rowboat.paint(pen, track, game.progress)
  } else {
    rowboat.paint(pen, track, F64(track.last_step()))
  }
}
