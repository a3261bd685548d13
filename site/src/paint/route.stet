// A track is a staircase of cells. These smooth it, for drawing it and the boat on it.
import ../rules/track { Track }
import ./pen { Point, center_of }

pub data Pose { at: Point, heading: F64 }

// If a corner were cut by more cells than this, she could ground on one that her ribbon misses.
const longest_pull = 0.75

// One step's cell, pulled toward the mean of those around it. It takes in fewer near the ends, so
// that they stay put.
fn smoothed(track: Track, step: Int) -> Point {
  spread = min(2, min(step, track.last_step() - step))
  var total = Point { x: 0.0, y: 0.0 }
  for cell in track.cells[step - spread..=step + spread] { total += center_of(cell) }
  center = center_of(track.cells[step])
  pull = total / F64(2 * spread + 1) - center
  center + pull * (longest_pull / max(pull.x.hypot(pull.y), longest_pull))
}

fn point_at(track: Track, progress: F64) -> Point {
  step = progress.floor().to_int_clamped(0, track.last_step())
  (from, to) = (smoothed(track, step), smoothed(track, min(step + 1, track.last_step())))
  from + (to - from) * (progress - F64(step)).clamp(0.0, 1.0)
}

fn bearing(from: Point, to: Point) -> F64 { (to.y - from.y).atan2(to.x - from.x) }

pub fn rowboat_pose(track: Track, progress: F64) -> Pose {
  heading = bearing(point_at(track, progress - 3.0), point_at(track, progress + 1.0))
  Pose { at: point_at(track, progress), heading }
}

// Her stern follows her bow along the course. At first it's still upstream of the berth.
pub fn steamer_pose(course: Track, progress: F64) -> Pose {
  stern_progress = progress - 11.0
  stern = point_at(course, stern_progress) + Point { x: min(stern_progress, 0.0), y: 0.0 }
  Pose { at: point_at(course, progress), heading: bearing(stern, point_at(course, progress)) }
}

pub fn points(track: Track) -> List<Point> {
  List.filled_by(track.cells.size, step => smoothed(track, step))
}
