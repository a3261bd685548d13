// The soundings, as they're written on the chart: whole feet, with the trip's number beside them.
import browser
import ../rules/chart { Sounding }
import ../rules/grid { foot }
import ../rules/sand { TripNumber }
import ./pen { Pen, box, center_of, ink, upright, write }

// Two figures whose squared distance is less than this would overlap.
const crowded = 20

const carried_ink = "#12408f"

// Where figures would overlap, the newest is the one that's written.
pub fn legible(soundings: [Sounding]) -> List<Sounding> {
  var kept = List<Sounding>()
  for sounding in reverse soundings {
    if kept.all(other => other.cell.squared_distance(sounding.cell) >= crowded) {
      kept.push(sounding)
    }
  }

  kept
}

pub fn paint(pen: Pen, soundings: [Sounding], trip: TripNumber) {
  for sounding in legible(soundings) {
    upright(pen, center_of(sounding.cell), () => paint_figure(pen, sounding, sounding.trip == trip))
  }
}

// The feet are rounded down, so that a figure never promises more water than was found.
fn feet_and_stamp(sounding: Sounding) -> (Text, Text) {
  ("{sounding.depth / foot}", "{sounding.trip}")
}

fn paint_figure(pen: Pen, sounding: Sounding, is_fresh: Bool) {
  (feet, stamp) = feet_and_stamp(sounding)
  pen.global_alpha = if is_fresh { 1.0 } else { 0.8 }
  color = if sounding.columns_carried > 0 { carried_ink } else { ink }
  if sounding.columns_carried > 0 { box(pen, -1.9, 1.3, 3.0, 0.3, color) }
  write(pen, feet, -0.4, 0.0, 3.1, color, style: if is_fresh { "bold" } else { "italic" })
  write(pen, stamp, 0.3 + 0.8 * F64(feet.size), 1.0, 2.0, "#6b1d10", style: "italic")
}
