import ./banks { Banks }
import ./chart { Guess, Sounding, guess_at, near_column, plain_guess }
import ./grid { Cell, columns, rows }
import ./river { River }
import ./trips { TripNumber }

// What's shown of the depth in every cell of the map.
pub type Survey { guesses: List<Guess?> }
  claim @guesses.size == columns * rows

pub fn Survey.at(self, cell: Cell) -> Guess? { @guesses[cell.x * rows + cell.y] }

// The chart has the soundings' guess for a cell of water, and nothing for land.
pub spec fn charted(soundings: [Sounding], banks: Banks, cell: Cell, trip: TripNumber) -> Guess? {
  if banks.is_water(cell) { plain_guess(soundings, cell, trip) } else { none }
}

pub fn Survey.from_soundings(soundings: [Sounding], banks: Banks, trip: TripNumber) -> Survey {
  claim every cell: Cell { result.at(cell) == charted(soundings, banks, cell, trip) }

  var guesses: List<Guess?> = List.filled(columns * rows, none)
  for x in 0..columns {
    // The chart is redrawn at each cast of the lead, so far soundings are left out for speed.
    nearby = near_column(soundings, x)
    for y in 0..rows {
      invariant every seen: Cell {
        guesses[seen.x * rows + seen.y]
          == if seen.x < x or (seen.x == x and seen.y < y) {
            charted(soundings, banks, seen, trip)
          } else {
            none
          }
      }

      cell = Cell { x, y }
      if banks.is_water(cell) { guesses[x * rows + y] = guess_at(nearby, cell, trip) }
    }
  }

  Survey { guesses }
}

pub fn Survey.of_true_bed(river: River) -> Survey {
  claim every cell: Cell {
    result.at(cell) == Guess { depth: river.depth_at(cell), trust: 100 }
  }

  guesses = List.filled_by(columns * rows, i => {
    some(Guess { depth: river.depth_at(Cell { x: i / rows, y: i % rows }), trust: 100 })
  })

  Survey { guesses }
}

test "a survey has the chart's guess for each cell of water" (
  soundings: List<Sounding>,
  trip: TripNumber,
) {
  banks = Banks(1)
  survey = Survey.from_soundings(soundings, banks, trip)
  for x in 0..columns {
    for y in 0..rows by 7 {
      cell = Cell { x, y }
      expected = if banks.is_water(cell) { guess_at(soundings, cell, trip) } else { none }
      expect survey.at(cell) == expected
    }
  }
}
