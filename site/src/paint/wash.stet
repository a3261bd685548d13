// The chart's colors, which fade into the brown water as its guesses grow doubtful.
import browser
import ../rules/chart { Trust }
import ../rules/curves { blend }
import ../rules/grid { Cell, Depth, columns, rows }
import ../rules/steamer { Load }
import ../rules/survey { Survey }
import ./contours { Segment }
import ./pen { Pen, Point, center_of, red, stroke }

pub type Color = [u8; 3]

const bar: Color = [238, 150, 96]
const shoal: Color = [250, 214, 170]
const shallows: Color = [240, 247, 232]
const deeps: Color = [96, 176, 214]

// Lines are drawn in this many shades, since one stroke can only have one opacity.
const shades = 8

pub fn color_of(depth: Depth, draft: Depth) -> Color {
  if depth < draft {
    mix(bar, shoal, F64(depth) / F64(draft))
  } else {
    mix(shallows, deeps, F64(depth - 30) / 105.0)
  }
}

fn mix(from: Color, to: Color, share: F64) -> Color {
  var mixed = from
  for i in 0..3 {
    mixed[i] = u8(blend(F64(from[i]), F64(to[i]), share).to_int_clamped(0, 255))
  }

  mixed
}

fn opacity_of(trust: Trust) -> F64 { F64(trust * trust) / 10_000.0 }

pub fn paint(pen: Pen, survey: Survey, draft: Depth) {
  paint_colors(pen, survey, draft)
  paint_lines(pen, hatching(survey, draft), red, 0.14)
  for load in Load.all {
    (color, width) = if load.draft == draft { (red, 0.45) } else { ("#2c5a7566", 0.18) }
    paint_lines(pen, contours.at_depth(survey, load.draft), color, width)
  }
}

// Each cell is one pixel of a small picture, which the browser smooths as it's enlarged.
fn paint_colors(pen: Pen, survey: Survey, draft: Depth) {
  var pixels = List.filled(4 * columns * rows, u8(0))
  for y in 0..rows {
    for x in 0..columns {
      guess = survey.at(Cell { x, y }) else continue
      at = 4 * (y * columns + x)
      for i, part in color_of(guess.depth, draft) { pixels[at + i] = part }
      pixels[at + 3] = u8((255.0 * opacity_of(guess.trust)).to_int_clamped(0, 255))
    }
  }

  picture = OffscreenCanvas(columns, rows)
  picture_pen = picture.get_context("2d") else return
  picture_pen.put_image_data(ImageData(Uint8ClampedArray(pixels), columns), 0, 0)
  pen.draw_image(picture, -0.5, -0.5)
}

// Diagonal lines through the cells that are too shallow, so that color isn't the only warning.
fn hatching(survey: Survey, draft: Depth) -> List<Segment> {
  corner = Point { x: 0.5, y: 0.5 }
  var segments = List<Segment>()
  for y in 0..rows {
    for x in y % 3..columns by 3 {
      if survey.at(Cell { x, y }) is some(guess) and guess.depth < draft {
        at = center_of(Cell { x, y })
        segments.push(Segment { from: at - corner, to: at + corner, trust: guess.trust })
      }
    }
  }

  segments
}

fn paint_lines(pen: Pen, segments: [Segment], color: Str, width: F64) {
  for shade in 1..=shades {
    pen.begin_path()
    for segment in segments {
      if (opacity_of(segment.trust) * F64(shades)).round() != F64(shade) { continue }
      pen.move_to(segment.from.x, segment.from.y)
      pen.line_to(segment.to.x, segment.to.y)
    }

    pen.global_alpha = F64(shade) / F64(shades)
    stroke(pen, color, width)
  }
}
