// A track is a staircase of cells. These smooth it, for drawing it and the boat on it.
import ../rules/track { Track }
import ./pen { Point, center_of }

pub data Pose { at: Point, heading: F64 }

// The mean of the cells around one step. It takes in fewer near the ends, so that they stay put.
fn smoothed(track: Track, step: Int) -> Point {
  spread = min(2, min(step, track.last_step() - step))
  var total = Point { x: 0.0, y: 0.0 }
  for cell in track.cells[step - spread..=step + spread] { total += center_of(cell) }
  total / F64(2 * spread + 1)
}

fn point_at(track: Track, progress: F64) -> Point {
  step = progress.floor().to_int_clamped(0, track.last_step())
  (from, to) = (smoothed(track, step), smoothed(track, min(step + 1, track.last_step())))
  from + (to - from) * (progress - F64(step)).clamp(0.0, 1.0)
}

// A boat points from where it was `length` steps ago, to just ahead of where it is.
pub fn pose_at(track: Track, progress: F64, length: F64) -> Pose {
  direction = point_at(track, progress + 1.0) - point_at(track, progress - length)
  Pose { at: point_at(track, progress), heading: direction.y.atan2(direction.x) }
}

pub fn points(track: Track) -> List<Point> {
  List.filled_by(track.cells.size, step => smoothed(track, step))
}
