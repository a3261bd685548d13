// The sign that says how a voyage ended, and where on the map it goes.
import ../rules/grid { Cell }
import ../rules/season { Voyage }
import ../rules/steamer { beam }
import ./figures { Lettering }
import ./footprint { Footprint, Span }
import ./orientation { Orientation }
import ./pen { Pen, center_of, slip, slip_height, slip_margins }

// The sign is held to this many cells a letter, so that it keeps to its footprint in any typeface.
const letter_width = 1.8

// Its edge stays within this many cells of her bow.
const reach = 16

// The steamer covers this many steps of her course.
const steamer_length = 15

pub data VoyageSign { text: Text, footprint: Footprint }

// Of the places near her bow that cover the fewest marks, it takes the nearest to its usual one.
// The marks are the figures and the crosses, and the steamer herself.
pub fn VoyageSign.new(voyage: Voyage, marks: [Cell], lettering: Lettering) -> VoyageSign {
  text = if voyage.outcome == :arrived { "{voyage.load.bales} bales landed" } else { "Aground!" }
  steps = voyage.steps_made()
  bow = voyage.course.cells[steps]
  under_her = voyage.course.cells[max(steps - steamer_length, 0)..=steps]
  taken = marks.map(cell => lettering.footprint_at(cell))
    + under_her.map(center => Footprint { center, along: beam, across: beam })
  (along, across) = size_of(text, lettering.orientation)
  usual = Footprint.near(bow.x + 9, bow.y - 10, along, across)

  var footprints: List<Footprint> = [usual]
  (most_x, most_y) = (reach + along / 2, reach + across / 2)
  for x in bow.x - most_x..=bow.x + most_x by 2 {
    for y in bow.y - most_y..=bow.y + most_y by 2 {
      footprints.push(Footprint.near(x, y, along, across))
    }
  }

  best = footprints.min_by(footprint => {
    (taken.count(mark => mark.overlaps(footprint)), footprint.center.squared_distance(usual.center))
  })

  VoyageSign { text, footprint: best else panic("there's the usual one") }
}

fn widest(text: Str) -> F64 { letter_width * F64(text.size) + slip_margins }

// The columns and rows that it needs, with a cell to spare on each side.
fn size_of(text: Str, orientation: Orientation) -> (Span, Span) {
  scale = orientation.slip_scale
  wide = (scale * widest(text)).ceil().to_int_clamped(0) + 2
  tall = (scale * slip_height).ceil().to_int_clamped(0) + 2
  orientation.size_on_map(wide, tall)
}

pub fn VoyageSign.paint(self, pen: Pen) {
  slip(pen, @text, center_of(@footprint.center), widest(@text))
}
