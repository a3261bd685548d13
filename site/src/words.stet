// How the page puts depths into words.
import ./rules/chart { Sounding, Trust, fair_trust, guess_at }
import ./rules/grid { Cell, Depth, foot }
import ./rules/steamer { Load }
import ./rules/track { straight_yards }
import ./rules/trips { TripNumber }

pub fn feet(depth: Depth) -> Text {
  if depth % foot == 0 { "{depth / foot} ft" } else { "{depth / foot}.{depth % foot} ft" }
}

table kind_of_guess(trust: Trust) -> Str {
  90..=100        => "A good guess"
  fair_trust..=89 => "A fair guess"
  else            => "A doubtful guess"
}

fn beside(soundings: [Sounding], cell: Cell) -> Sounding? {
  soundings.last_where(sounding => sounding.cell.squared_distance(cell) <= 2)
}

// What the chart has to say about one cell. Pointing at a `written` figure reads its sounding.
pub fn reading(soundings: [Sounding], written: [Sounding], cell: Cell, trip: TripNumber) -> Text {
  if (beside(written, cell) else beside(soundings, cell)) is some(found) {
    yards = straight_yards * found.columns_carried
    carriage = if yards > 0 { ", carried {yards} yards" } else { "" }
    return "{feet(found.depth)}, sounded on trip {found.trip}{carriage}."
  }

  guess = guess_at(soundings, cell, trip) else return "Unknown water."
  "{kind_of_guess(guess.trust)}: {feet(guess.depth)}."
}

pub fn shoal_loads(loads: [Load]) -> Text {
  bales = loads.map(load => "{load.bales}")
  last = bales.last() else return "No shoal is charted for any load."
  others = bales[..bales.size - 1]
  if others.is_empty() { return "Shoal for {last} bales." }
  "Shoal for {others.join(", ")} and {last} bales."
}

// A leadsman counts deep water in fathoms of six feet, and shoal water in feet.
pub table leadsmans_call(depth: Depth) -> Text {
  0..=19    => "No water!"
  20..=104  => "{depth / foot} feet!"
  105..=119 => "Quarter less twain!"
  120..=134 => "Mark twain!"
  else      => "Quarter twain!"
}
