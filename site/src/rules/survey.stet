import ./banks { Banks }
import ./chart { Guess, Sounding, guess_at, reach }
import ./grid { Cell, columns, rows }
import ./river { River }
import ./sand { TripNumber }

// What's shown of the depth in every cell of the map.
pub type Survey { guesses: List<Guess?> }
  claim @guesses.size == columns * rows

pub fn Survey.at(self, cell: Cell) -> Guess? { @guesses[cell.x * rows + cell.y] }

pub fn Survey.from_soundings(soundings: [Sounding], banks: Banks, trip: TripNumber) -> Survey {
  var guesses: List<Guess?> = List.filled(columns * rows, none)
  for x in 0..columns {
    // The chart is redrawn at each cast of the lead, so far soundings are left out for speed.
    nearby = soundings.filter(sounding => (sounding.cell.x - x).abs() < reach)
    for y in 0..rows {
      cell = Cell { x, y }
      if banks.is_water(cell) { guesses[x * rows + y] = guess_at(nearby, cell, trip) }
    }
  }

  Survey { guesses }
}

pub fn Survey.of_true_bed(river: River) -> Survey {
  guesses = List.filled_by(columns * rows, i => {
    some(Guess { depth: river.depth_at(Cell { x: i / rows, y: i % rows }), trust: 100 })
  })

  Survey { guesses }
}

test "a survey has the chart's guess for each cell of water" (
  soundings: List<Sounding>,
  trip: TripNumber,
) {
  banks = Banks(1)
  survey = Survey.from_soundings(soundings, banks, trip)
  for x in 0..columns {
    for y in 0..rows by 7 {
      cell = Cell { x, y }
      expected = if banks.is_water(cell) { guess_at(soundings, cell, trip) } else { none }
      expect survey.at(cell) == expected
    }
  }
}
