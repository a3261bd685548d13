// What every picture on the map is drawn with. A pen counts in cells, with each cell's center at
// whole numbers, whichever way the map is turned.
import browser
import math { tau }
import ../rules/grid { Cell, columns, rows }
import ./footprint { moved_in }
import ./orientation { Orientation }

pub type Pen = CanvasRenderingContext2D

pub data Point { x: F64, y: F64 }
pub Point is vector

pub fn center_of(cell: Cell) -> Point { Point { x: F64(cell.x), y: F64(cell.y) } }

pub const ink = "#2a2118"
pub const paper = "#fbf4e0"
pub const red = "#b3301c"
pub const yellow = "#ffd75e"

const serif = "'Iowan Old Style', 'Palatino Linotype', Palatino, 'Liberation Serif', serif"

// Wipes a canvas, gives it one pixel for each of the screen's, and returns its pen.
pub fn clean_pen(canvas: HTMLCanvasElement) -> Pen? {
  width = screen_pixels(canvas.client_width)
  height = screen_pixels(canvas.client_height)
  if canvas.width != width { canvas.width = width }
  if canvas.height != height { canvas.height = height }

  pen = try canvas.get_context("2d")
  pen.reset_transform()
  pen.clear_rect(0, 0, width, height)
  if orientation_of(pen) == :turned {
    pen.translate(width, 0)
    pen.rotate(Orientation.turned.angle)
  }

  scale = F64(max(width, height)) / F64(columns)
  pen.scale(scale, scale)
  pen.translate(0.5, 0.5)
  pen.line_cap = :round
  pen.line_join = :round
  pen
}

fn screen_pixels(css_pixels: Int) -> Int {
  (F64(css_pixels) * window.device_pixel_ratio).round().to_int_clamped(1)
}

// Draws with the origin moved and turned, and then puts the pen back as it was.
pub fn placed(pen: Pen, at: Point, angle: F64, draw: fn()) {
  pen.save()
  pen.translate(at.x, at.y)
  pen.rotate(angle)
  draw()
  pen.restore()
}

pub fn orientation_of(pen: Pen) -> Orientation {
  Orientation(F64(pen.canvas.width), F64(pen.canvas.height))
}

// Draws lettering so many times its size, and the right way up, however the map is turned.
pub fn upright(pen: Pen, at: Point, scale: F64, draw: fn()) {
  placed(pen, at, -orientation_of(pen).angle, () => {
    pen.scale(scale, scale)
    draw()
  })
}

pub fn outline(pen: Pen, points: [Point]) {
  pen.begin_path()
  for point in points { pen.line_to(point.x, point.y) }
}

pub fn stroke(pen: Pen, color: Str, width: F64, dashes: [F64] = []) {
  pen.stroke_style = color
  pen.line_width = width
  pen.set_line_dash(dashes)
  pen.stroke()
}

pub fn fill(pen: Pen, color: Str) {
  pen.fill_style = color
  pen.fill()
}

pub fn disc(pen: Pen, x: F64, y: F64, radius: F64, color: Str) {
  pen.begin_path()
  pen.arc(x, y, radius, 0, tau)
  fill(pen, color)
}

pub fn box(pen: Pen, x: F64, y: F64, width: F64, height: F64, color: Str) {
  pen.fill_style = color
  pen.fill_rect(x, y, width, height)
}

// Writes text that's centered on a point. It's set large and scaled down, because browsers space
// tiny letters badly.
pub fn write(
  pen: Pen,
  text: Str,
  x: F64,
  y: F64,
  size: F64,
  color: Str,
  style: Str = "bold",
  widest: F64 = F64(columns),
) {
  pen.save()
  pen.translate(x, y)
  pen.scale(size / 40.0, size / 40.0)
  pen.font = "{style} 40px {serif}"
  pen.text_align = :center
  pen.text_baseline = :middle
  pen.fill_style = color
  pen.fill_text(text, 0, 0, widest * 40.0 / size)
  pen.restore()
}

pub const slip_height = 5.4
pub const slip_margins = 3.5

fn slip_width(pen: Pen, text: Str) -> F64 {
  pen.font = "italic bold 34px {serif}"
  pen.measure_text(text).width / 10.0 + slip_margins
}

// A slip of paper with a few words on it.
pub fn slip(pen: Pen, text: Str, at: Point, widest: F64 = F64(columns)) {
  width = min(slip_width(pen, text), widest)
  upright(pen, at, orientation_of(pen).slip_scale, () => {
    pen.begin_path()
    pen.round_rect(-width / 2.0, -slip_height / 2.0, width, slip_height, 1.0)
    fill(pen, paper)
    stroke(pen, ink, 0.25)
    write(pen, text, 0.0, 0.2, 3.4, ink, style: "italic bold", widest: widest - slip_margins)
  })
}

// A slip that's moved as far as it must be to stay on the map. It has no Footprint, since it may
// follow a boat between two cells, and nothing makes way for it.
pub fn slip_near(pen: Pen, text: Str, near: Point) {
  orientation = orientation_of(pen)
  half_width = orientation.slip_scale * slip_width(pen, text) / 2.0
  (margin_x, margin_y) = orientation.size_on_map(half_width + 1.0, 6.0)
  at = Point {
    x: moved_in(near.x, margin_x, F64(columns)),
    y: moved_in(near.y, margin_y, F64(rows)),
  }

  slip(pen, text, at)
}
