// The soundings, as they're written on the chart: whole feet, with the trip's number beside them.
import browser
import ../rules/chart { Sounding }
import ../rules/grid { Cell, columns, foot }
import ../rules/trips { TripNumber }
import ./footprint { Footprint, Span }
import ./orientation { Orientation }
import ./pen { Pen, box, center_of, fill, ink, paper, upright, write }

const old_paper = "#e6d5a8"
const carried_paper = "#dfe9ff"
const carried_ink = "#12408f"
const stamp_ink = "#6b1d10"

// These are in cells, before a figure is enlarged.
const feet_size = 3.1
const stamp_size = 2.2

// On a small map, figures are enlarged to about this many pixels, and up to twice their size.
const readable_pixels = 11.0

// How much figures are enlarged, and how many columns and rows each one then needs to itself.
pub data Lettering { orientation: Orientation, figure_scale: F64, along: Span, across: Span }

// This is for a map of so many pixels.
pub fn Lettering.new(width: Int, height: Int) -> Lettering {
  cell_pixels = F64(max(max(width, height), 1)) / F64(columns)
  scale = (readable_pixels / (feet_size * cell_pixels)).clamp(1.0, 2.0)
  (wide, tall) =
    ((5.0 * scale).ceil().to_int_clamped(5, 10), (4.0 * scale).ceil().to_int_clamped(4, 8))
  orientation = Orientation(F64(width), F64(height))
  (along, across) = orientation.size_on_map(wide, tall)
  Lettering { orientation, figure_scale: scale, along, across }
}

pub fn Lettering.footprint_at(self, cell: Cell) -> Footprint {
  Footprint.near(cell.x, cell.y, @along, @across)
}

spec fn Lettering.are_apart(self, a: Sounding, b: Sounding) -> Bool {
  not @footprint_at(a.cell).overlaps(@footprint_at(b.cell))
}

// Where figures would touch, the newest is the one that's written. None is written under a
// voyage's sign.
pub fn legible(
  soundings: [Sounding],
  lettering: Lettering,
  sign: Footprint? = none,
) -> List<Sounding> {
  claim every later in 0..result.size {
    every earlier in 0..later { lettering.are_apart(result[earlier], result[later]) }
  }

  claim if sign is some(footprint) {
    every figure in result { not lettering.footprint_at(figure.cell).overlaps(footprint) }
  }

  // None is left out for any other reason.
  claim every sounding in soundings {
    result.has(sounding)
      or (sign is some(footprint) and lettering.footprint_at(sounding.cell).overlaps(footprint))
      or any figure in result { not lettering.are_apart(figure, sounding) }
  }

  var kept = List<Sounding>()
  for sounding in reverse soundings {
    wanted = lettering.footprint_at(sounding.cell)
    if sign is some(footprint) and wanted.overlaps(footprint) { continue }
    if kept.any(other => lettering.footprint_at(other.cell).overlaps(wanted)) { continue }
    kept.push(sounding)
  }

  kept
}

pub fn paint(pen: Pen, written: [Sounding], lettering: Lettering, trip: TripNumber) {
  for sounding in written {
    at = center_of(lettering.footprint_at(sounding.cell).center)
    is_fresh = sounding.trip == trip
    upright(pen, at, lettering.figure_scale, () => paint_figure(pen, sounding, is_fresh))
  }
}

// The feet are rounded down, so that a figure never promises more water than was found.
fn feet_and_stamp(sounding: Sounding) -> (Text, Text) {
  ("{sounding.depth / foot}", "{sounding.trip}")
}

// It's on a tag of paper, to set it off from the water, the ribbon or a boat. Each digit is held to
// half its size in width, so that it keeps to its tag in any typeface.
fn paint_figure(pen: Pen, sounding: Sounding, is_fresh: Bool) {
  (feet, stamp) = feet_and_stamp(sounding)
  (feet_width, stamp_width) = (F64(feet.size) * feet_size / 2.0, stamp_size / 2.0)
  width = feet_width + stamp_width
  is_carried = sounding.columns_carried > 0
  (tag, color) = if is_carried {
    (carried_paper, carried_ink)
  } else {
    (if is_fresh { paper } else { old_paper }, ink)
  }

  pen.begin_path()
  pen.round_rect(-width / 2.0 - 0.2, -1.65, width + 0.4, 3.3, 0.6)
  fill(pen, tag)
  style = if is_fresh { "bold" } else { "italic bold" }
  write(pen, feet, -stamp_width / 2.0, 0.0, feet_size, color, style: style, widest: feet_width)
  write(pen, stamp, feet_width / 2.0, 0.7, stamp_size, stamp_ink, widest: stamp_width)
  if is_carried { box(pen, -width / 2.0, 1.1, feet_width, 0.27, color) }
}
