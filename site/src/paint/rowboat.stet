import browser
import ../rules/track { Track }
import ./pen { Pen, Point, disc, fill, ink, outline, paper, placed, red, stroke }
import ./route

// The oars swing as `progress` grows.
pub fn paint(pen: Pen, track: Track, progress: F64) {
  pose = route.rowboat_pose(track, progress)
  placed(pen, pose.at, pose.heading, () => {
    // The lead is cast over the bow, so the boat lies just behind the place that it sounds.
    pen.translate(-4.4, 0.0)
    sweep = 1.5 * (progress * 0.7).sin()
    outline(pen, [
      Point { x: sweep, y: -3.4 },
      Point { x: 0.0, y: 0.0 },
      Point { x: sweep, y: 3.4 },
    ])
    stroke(pen, ink, 0.35)

    pen.begin_path()
    pen.move_to(-2.4, -0.9)
    pen.quadratic_curve_to(1.0, -2.1, 3.0, 0.0)
    pen.quadratic_curve_to(1.0, 2.1, -2.4, 0.9)
    pen.close_path()
    fill(pen, "#e9cf9a")
    stroke(pen, ink, 0.3)
    disc(pen, -0.8, 0.0, 0.7, red)
    disc(pen, 1.2, 0.0, 0.6, "#27496b")
  })
}

// The part of a track that's still to be rowed.
pub fn paint_line(pen: Pen, track: Track, from: F64 = 0.0) {
  paint_dashes(pen, route.points(track)[from.to_int_clamped(0, track.last_step())..])
}

pub fn paint_dashes(pen: Pen, points: [Point]) {
  outline(pen, points)
  stroke(pen, ink, 1.0)
  stroke(pen, paper, 0.55, dashes: [0.8, 0.9])
}
