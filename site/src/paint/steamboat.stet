// A stern-wheeler, seen from above. The origin is the center of the cells that the rules test, and
// the hull is drawn around all of those.
import browser
import ../rules/check { Stretch }
import ../rules/steamer { beam }
import ../rules/track { Track }
import ./pen {
  Pen, Point, box, center_of, disc, fill, ink, outline, paper, placed, red, stroke, yellow,
}
import ./route { Pose }

pub fn paint(pen: Pen, pose: Pose, bales: Int, wheel_turn: F64) {
  placed(pen, pose.at, pose.heading, () => {
    outline_hull(pen)
    stroke(pen, "rgb(20 12 5 / 0.25)", 1.6)
    fill(pen, "#b98c55")
    stroke(pen, ink, 0.35)
    paint_wheel(pen, wheel_turn)
    paint_cargo(pen, bales)
    paint_cabin(pen)
  })
}

fn outline_hull(pen: Pen) {
  side = F64(beam) / 2.0
  pen.begin_path()
  pen.move_to(-12.4, -side)
  pen.line_to(0.5, -side)
  pen.quadratic_curve_to(2.9, -side, 3.8, 0.0)
  pen.quadratic_curve_to(2.9, side, 0.5, side)
  pen.line_to(-12.4, side)
  pen.close_path()
}

fn paint_wheel(pen: Pen, turn: F64) {
  box(pen, -15.4, -2.3, 3.0, 4.6, "#4a150c")
  for blade in 0..3 {
    box(pen, -13.1 - (turn + 0.8 * F64(blade)).floor_mod(2.4), -2.1, 0.5, 4.2, "#d5452c")
  }
}

// The deck shows one bale for every twenty.
fn paint_cargo(pen: Pen, bales: Int) {
  for i in 0..bales.ceil_div(20) {
    across = if i % 3 == 0 { 0.0 } else if i % 3 == 1 { -1.35 } else { 1.35 }
    paint_bale(pen, -1.9 + 1.3 * F64(i / 3), across)
  }
}

pub fn paint_bale(pen: Pen, x: F64, y: F64) {
  box(pen, x - 0.65, y - 0.65, 1.3, 1.3, "#6d5636")
  box(pen, x - 0.5, y - 0.5, 1.0, 1.0, "#fffdf5")
}

fn paint_cabin(pen: Pen) {
  box(pen, -11.8, -2.1, 9.0, 4.2, "#6d5636")
  box(pen, -11.6, -1.9, 8.6, 3.8, paper)
  box(pen, -10.8, -1.0, 5.6, 2.0, "#cfc4aa")
  box(pen, -7.6, -1.0, 2.0, 2.0, red)
  for side in [-1.3, 1.3] {
    disc(pen, -3.9, side, 0.95, "#d9a93c")
    disc(pen, -3.9, side, 0.72, "#15110d")
  }
}

// The ribbon is as wide as the hull, so it shows all the water that she needs.
pub fn paint_course(pen: Pen, course: Track, stretches: [Stretch]) {
  points = route.points(course)
  outline(pen, points)
  stroke(pen, "rgb(30 20 10 / 0.22)", F64(beam))
  stroke(pen, paper, 0.9)
  stroke(pen, ink, 0.45)

  // Shoals come last, so that they show where the course crosses itself.
  for it in stretches {
    if it.verdict == :unsure { paint_dots(pen, points[it.from..=it.to]) }
  }

  for it in stretches {
    if it.verdict == :shoal { paint_bars(pen, points[it.from..=it.to]) }
  }

  end = center_of(course.end())
  disc(pen, end.x, end.y, 1.2, paper)
  disc(pen, end.x, end.y, 0.8, ink)
}

fn paint_dots(pen: Pen, points: [Point]) {
  outline(pen, points)
  stroke(pen, ink, 2.1, dashes: [0.0, 3.2])
  stroke(pen, yellow, 1.5, dashes: [0.0, 3.2])
}

fn paint_bars(pen: Pen, points: [Point]) {
  outline(pen, points)
  pen.line_cap = :butt
  stroke(pen, ink, F64(beam) + 0.6)
  stroke(pen, paper, F64(beam))
  stroke(pen, red, F64(beam), dashes: [1.0, 0.7])
  pen.line_cap = :round
}
