// Smoke, foam and ripples. Each is worked out from the time, so there's nothing to keep.
import browser
import math { pi, tau }
import ../rules/banks { Banks }
import ../rules/grid { Cell, columns }
import ../rules/track { Track }
import ./pen {
  Pen, Point, center_of, disc, ink, orientation_of, outline, paper, placed, red, stroke, yellow,
}
import ./route
import ./steamboat

// A number from 0 to 1 that looks random, and is always the same for the same `index`.
fn scatter(index: Int) -> F64 { (F64(index * index + 3 * index) * 0.6180339).floor_mod(1.0) }

// Glints that drift with the stream. They follow the banks, and say nothing of the bed.
pub fn paint_current(pen: Pen, banks: Banks, seconds: F64) {
  for i in 0..70 {
    life = (seconds / 6.0 + scatter(i)).floor_mod(1.0)
    x = scatter(i + 100) * F64(columns - 28) + 20.0 * life
    across = (scatter(i + 200) - 0.5) * 52.0
    outline(pen, [on_stream(banks, x, across), on_stream(banks, x + 3.0, across)])
    stroke(pen, "rgb(255 235 195 / {0.25 * (life * pi).sin()})", 0.3)
  }
}

fn on_stream(banks: Banks, x: F64, across: F64) -> Point {
  column = x.to_int_clamped(0, columns - 2)
  slope = banks.center(column + 1) - banks.center(column)
  Point { x, y: banks.center(column) + slope * (x - F64(column)) + across }
}

// A ring that spreads and fades as `age` goes from 0 to 1.
pub fn paint_ring(pen: Pen, at: Point, age: F64) {
  pen.begin_path()
  pen.arc(at.x, at.y, 1.5 + 5.0 * age, 0, tau)
  stroke(pen, "rgb(255 252 240 / {1.0 - age})", 0.45)
}

pub fn paint_wake(pen: Pen, course: Track, progress: F64) {
  newest = (2.0 * progress).to_int_clamped(0)
  for i in max(newest - 70, 0)..newest {
    age = (2.0 * progress - F64(i)) / 71.0
    pose = route.steamer_pose(course, F64(i) / 2.0)
    foam = "rgb(255 250 235 / {0.4 * (1.0 - age)})"
    placed(pen, pose.at, pose.heading, () => {
      disc(pen, -15.6, (scatter(i) - 0.5) * (4.0 + 5.0 * age), 0.7 + 1.2 * age, foam)
      for side in [-1.0, 1.0] { disc(pen, 0.0, side * (2.8 + 6.0 * age), 0.35, foam) }
    })
  }
}

// Each puff hangs where the chimneys were when it left them. `steps_made` is how far she has come
// since the oldest.
pub fn paint_smoke(pen: Pen, course: Track, progress: F64, steps_made: F64, seconds: F64) {
  for i in 0..28 {
    age = (seconds / 1.8 + F64(i) / 28.0).floor_mod(1.0)
    pose = route.steamer_pose(course, max(progress - steps_made * age, 0.0))
    breeze = Point { x: -3.0 - 3.0 * scatter(i), y: -7.0 - 3.0 * scatter(i + 50) } * age
    side = if i % 2 == 0 { -1.3 } else { 1.3 }
    placed(pen, pose.at + breeze, pose.heading, () => {
      disc(pen, -3.9, side, 0.5 + 2.2 * age, "rgb(45 40 38 / {0.24 * (1.0 - age)})")
    })
  }
}

// The bales that went overboard at `from`, as they float away.
pub fn paint_flotsam(pen: Pen, banks: Banks, from: Cell, bales: Int, seconds: F64) {
  for i in 0..bales / 10 {
    afloat = seconds - 0.15 * F64(i)
    if afloat < 0.0 { return }
    spread = min(afloat / 2.0, 1.0)
    start = F64(from.y) - banks.center(from.x)
    across = start + (start.clamp(-20.0, 20.0) - start + 12.0 * (scatter(i) - 0.5)) * spread
    at = on_stream(banks, F64(from.x) + afloat * (3.0 + 2.0 * scatter(i + 30)), across)
    placed(pen, at, afloat * scatter(i + 60), () => steamboat.paint_bale(pen, 0.0, 0.0))
  }
}

// It's enlarged as the figures are, so that its tips show around any that's written over it.
pub fn paint_cross(pen: Pen, cell: Cell, figure_scale: F64) {
  (at, arm) = (center_of(cell), 2.3 * figure_scale)
  pen.begin_path()
  for slant in [-arm, arm] {
    pen.move_to(at.x - arm, at.y - slant)
    pen.line_to(at.x + arm, at.y + slant)
  }

  stroke(pen, paper, 1.5)
  stroke(pen, red, 0.8)
}

pub fn paint_cursor(pen: Pen, cell: Cell) {
  pen.begin_path()
  pen.arc(cell.x, cell.y, 2.5, 0, tau)
  stroke(pen, ink, 1.1)
  stroke(pen, yellow, 0.55)
}

// A ring with four ticks, which leaves the place itself open to view. It's enlarged as the slips
// are.
pub fn paint_sight(pen: Pen, cell: Cell) {
  scale = orientation_of(pen).slip_scale
  placed(pen, center_of(cell), 0.0, () => {
    pen.scale(scale, scale)
    pen.begin_path()
    pen.arc(0, 0, 5.0, 0, tau)
    for (x, y) in [(1.0, 0.0), (0.0, 1.0), (-1.0, 0.0), (0.0, -1.0)] {
      pen.move_to(5.0 * x, 5.0 * y)
      pen.line_to(8.0 * x, 8.0 * y)
    }

    stroke(pen, paper, 1.7)
    stroke(pen, ink, 0.9)
  })
}
