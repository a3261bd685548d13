// The land and the muddy water. It's drawn from the banks alone, so it gives no hint of the depths.
import browser
import random { Rng }
import extra/perlin
import ../rules/banks { Banks, RiverNumber }
import ../rules/curves { uniform }
import ../rules/grid { Cell, columns, rows }
import ./pen { Pen, Point, box, center_of, disc, fill, outline, placed, stroke }
import ./towns

const crops: List<Text> = ["#b9b26a", "#a3ab62", "#c9b978", "#93a05a", "#b4a468"]
const leaves: List<Text> = ["#4c6b3c", "#587845", "#426038", "#67824a"]

pub fn paint(pen: Pen, number: RiverNumber, banks: Banks) {
  var rng = random.stream(number, 2)
  box(pen, -1.0, -1.0, F64(columns + 2), F64(rows + 2), "#879757")
  paint_fields(pen, edit rng)
  paint_water(pen, banks, edit rng)
  paint_woods(pen, banks, edit rng)
  towns.paint(pen, number, banks, edit rng)
}

// Makes the water's edge the pen's path.
pub fn outline_water(pen: Pen, banks: Banks) {
  outline(pen, shoreline(banks.north) + shoreline(banks.south).reversed())
}

// It runs past both ends of the map, so that no shore is drawn across the river.
fn shoreline(shore: [F64]) -> List<Point> {
  List.filled_by(columns + 20, i => Point {
    x: F64(i - 10),
    y: shore[(i - 10).clamp(0, columns - 1)],
  })
}

fn paint_fields(pen: Pen, edit rng: Rng) {
  placed(pen, Point { x: 120.0, y: 75.0 }, uniform(edit rng, -0.4, 0.4), () => {
    for x in -150..150 by 22 {
      for y in -120..120 by 15 { paint_field(pen, F64(x), F64(y), edit rng) }
    }
  })
}

fn paint_field(pen: Pen, x: F64, y: F64, edit rng: Rng) {
  box(pen, x, y, 21.0, 14.0, crops[rng.below(crops.size)])
  furrow = "rgb(70 60 20 / 0.13)"
  if rng.chance(0.5) {
    for i in 1..10 { box(pen, x + 0.6, y + 1.4 * F64(i), 19.8, 0.3, furrow) }
  } else {
    for i in 1..15 { box(pen, x + 1.4 * F64(i), y + 0.6, 0.3, 12.8, furrow) }
  }
}

fn paint_water(pen: Pen, banks: Banks, edit rng: Rng) {
  outline_water(pen, banks)
  stroke(pen, "#7d9152", 15.0)
  stroke(pen, "#d8c596", 3.4)
  fill(pen, "#87643c")
  stroke(pen, "#5b4226", 0.4)

  pen.save()
  pen.clip()
  for _ in 0..260 {
    (from, across) = (rng.between(-30, columns), uniform(edit rng, -38.0, 38.0))
    pen.begin_path()
    for x in max(from, 0)..min(from + rng.between(20, 70), columns) {
      pen.line_to(x, banks.center(x) + across + (F64(x) / 7.0 + across / 5.0).sin())
    }

    silt = if rng.chance(0.5) { "rgb(205 165 105 / 0.06)" } else { "rgb(70 45 20 / 0.05)" }
    stroke(pen, silt, uniform(edit rng, 0.4, 4.0))
  }

  pen.restore()
}

// Trees grow in patches, and most thickly near the water.
fn paint_woods(pen: Pen, banks: Banks, edit rng: Rng) {
  patches = perlin.Noise { grid_spacing: 55.0, seed: rng.next() }
  for _ in 0..5200 {
    cell = Cell { x: rng.below(columns), y: rng.below(rows) }
    (at, inland) = (center_of(cell), -banks.offshore(cell))
    if inland < 4.0 or towns.covers(banks, cell) { continue }
    if patches.sample(at.x, at.y) > min(inland / 30.0 - 0.3, 0.35) or rng.chance(0.015) {
      paint_tree(pen, at, uniform(edit rng, 1.4, 2.7), leaves[rng.below(leaves.size)])
    }
  }
}

fn paint_tree(pen: Pen, at: Point, size: F64, color: Str) {
  disc(pen, at.x + 0.6, at.y + 0.8, size, "rgb(25 35 15 / 0.3)")
  disc(pen, at.x, at.y, size, color)
  disc(pen, at.x - 0.25 * size, at.y - 0.3 * size, 0.55 * size, "rgb(220 235 150 / 0.16)")
}
