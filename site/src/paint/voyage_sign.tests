import ../rules/chart { Sounding }
import ../rules/grid { berth, columns, rows }
import ../rules/track { Track }

const desktop = Lettering(960, 600)

// She has come straight down from the berth's column, and is aground with her bow here.
fn aground_at(bow: Cell) -> Voyage {
  cells = List.filled_by(bow.x - berth.x + 1, i => Cell { x: berth.x + i, y: bow.y })
  course = Track.through(cells) else panic("they touch")
  Voyage { load: :full, course, outcome: :aground(course.last_step(), bow) }
}

test "the sign stands above and ahead of her bow, unless something is there" {
  voyage = aground_at(Cell { x: 100, y: 75 })
  expect VoyageSign(voyage, [], desktop).footprint.center == Cell { x: 109, y: 65 }
  expect VoyageSign(voyage, [Cell { x: 109, y: 66 }], desktop).footprint.center
    == Cell { x: 108, y: 59 }
}

test "in a thicket of figures, only those under the sign are left out" {
  thicket =
    List.filled_by(400, i => Sounding(Cell { x: 55 + 5 * (i / 20), y: 30 + 5 * (i % 20) }, 50, 1))
  shown = VoyageSign(aground_at(Cell { x: 100, y: 75 }), thicket.map(it => it.cell), desktop)
  expect figures.legible(thicket, desktop).size == 400
  expect figures.legible(thicket, desktop, sign: shown.footprint).size == 390
}

test "wherever she stops, the sign is whole on the map and off her bow" (
  at: Cell,
  has_arrived: Bool,
  is_turned: Bool,
) {
  bow = Cell { ..at, x: max(at.x, berth.x) }
  var voyage = aground_at(bow)
  if has_arrived { voyage.outcome = :arrived }
  lettering = if is_turned { Lettering(280, 448) } else { desktop }
  Footprint { center, along, across } = VoyageSign(voyage, [], lettering).footprint
  expect along <= 2 * center.x + 1 <= 2 * columns - along
  expect across <= 2 * center.y + 1 <= 2 * rows - across
  expect not Footprint { center: bow, along: 5, across: 5 }.overlaps(Footprint {
    center,
    along,
    across,
  })
}
