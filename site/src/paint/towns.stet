// The landing where the steamer loads, on the north bank, and the port that she's bound for.
import browser
import random { Rng }
import ../names
import ../rules/banks { Banks, RiverNumber }
import ../rules/curves { uniform }
import ../rules/grid { Cell, Column, berth, port_column }
import ./pen {
  Pen, Point, box, disc, ink, orientation_of, outline, paper, placed, red, slip_near, stroke,
}

const roofs: List<Text> = ["#a8503a", "#7b6a5c", "#c9b79a", "#8e4433", "#66727a"]
const shadow = "rgb(30 20 10 / 0.3)"

pub fn covers(banks: Banks, cell: Cell) -> Bool {
  is_north = F64(cell.y) < banks.center(cell.x)
  banks.offshore(cell) > -22.0 and (if is_north { cell.x < 36 } else { cell.x > 198 })
}

// These stand in the water, so they're painted over the chart's colors.
pub fn paint_moorings(pen: Pen, banks: Banks) {
  paint_jetty(pen, banks)
  paint_buoys(pen, banks)
}

pub fn paint(pen: Pen, number: RiverNumber, banks: Banks, edit rng: Rng) {
  for inland in [6.0, 12.5] {
    for x in 4..32 by 7 { paint_house(pen, x, banks.north[x] - inland, edit rng) }
    for x in 204..240 by 7 { paint_house(pen, x, banks.south[x] + inland, edit rng) }
  }

  behind_houses = 21.0 * orientation_of(pen).slip_scale
  slip_near(pen, names.landing(number), Point { x: 18.0, y: banks.north[18] - behind_houses })
  slip_near(pen, names.port(number), Point { x: 222.0, y: banks.south[222] + behind_houses })
}

fn paint_jetty(pen: Pen, banks: Banks) {
  end = F64(berth.y) - 5.4
  paint_planks(pen, 13.0, banks.north[14] - 2.5, 2.6, end - banks.north[14] + 2.5)
  paint_planks(pen, 7.0, end, 14.0, 2.4)
}

fn paint_planks(pen: Pen, x: F64, y: F64, width: F64, height: F64) {
  box(pen, x + 0.5, y + 0.6, width, height, shadow)
  box(pen, x, y, width, height, "#c7a873")
  for plank in 0..(height / 0.8).to_int_clamped(0) {
    box(pen, x, y + 0.8 * F64(plank), width, 0.12, shadow)
  }
}

fn paint_buoys(pen: Pen, banks: Banks) {
  north = Point { x: F64(port_column), y: banks.north[port_column] }
  south = Point { x: F64(port_column), y: banks.south[port_column] }
  outline(pen, [north, south])
  stroke(pen, ink, 0.2)
  for i in 0..=14 {
    at = north + (south - north) * (F64(i) / 14.0)
    disc(pen, at.x + 0.3, at.y + 0.4, 1.0, shadow)
    disc(pen, at.x, at.y, 0.95, if i % 2 == 0 { red } else { paper })
  }
}

fn paint_house(pen: Pen, x: Column, y: F64, edit rng: Rng) {
  (length, width) = (uniform(edit rng, 3.8, 5.6), uniform(edit rng, 2.8, 3.8))
  roof = roofs[rng.below(roofs.size)]
  placed(pen, Point { x: F64(x), y }, uniform(edit rng, -0.2, 0.2), () => {
    pen.translate(-length / 2.0, -width / 2.0)
    box(pen, 0.6, 0.8, length, width, shadow)
    box(pen, 0.0, 0.0, length, width, roof)
    box(pen, 0.0, 0.0, length, width / 2.0, "rgb(255 245 220 / 0.25)")
    box(pen, 0.7, 0.5, 0.6, 0.6, ink)
  })
}
