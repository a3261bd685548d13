// The shape of the sand on the river's bed. It's one long pattern that slides downstream between
// trips. It only proposes depths, and river.stet keeps the channel open.
import random
import ./banks { RiverNumber }
import ./curves { Wave, blend, ease, uniform }
import ./grid { Column, columns }
import ./trips { TripNumber, creep, trips_a_season }

const bar_spacing = 15

// A crescent of sand with its horns downstream. Its place is `along` the pattern, and `across` from
// the river's center. `crest` is the feet of water over its top.
type Bar { along: F64, across: F64, length: F64, width: F64, slant: F64, crest: F64 }

pub type Sand { bars: List<Bar>, ripple: Wave, cross_ripple: Wave, swing: Wave, wobble: Wave }

pub fn Sand.new(number: RiverNumber) -> Sand {
  var rng = random.stream(number, 1)
  var bars = List<Bar>()
  for along in -creep * trips_a_season..columns by bar_spacing { bars.push(Bar(edit rng, along)) }

  Sand {
    bars,
    ripple: Wave(edit rng, 1.2, 95.0),
    cross_ripple: Wave(edit rng, 0.9, 62.0),
    swing: Wave(edit rng, 19.0, 175.0),
    wobble: Wave(edit rng, 3.0, 80.0),
  }
}

fn Bar.new(edit rng: random.Rng, along: Int) -> Bar {
  Bar {
    along: F64(along) + uniform(edit rng, -5.0, 5.0),
    across: uniform(edit rng, -27.0, 27.0),
    length: uniform(edit rng, 17.0, 30.0),
    width: uniform(edit rng, 12.0, 20.0),
    slant: uniform(edit rng, -0.3, 0.3),
    crest: uniform(edit rng, 1.2, 5.0),
  }
}

// From 1 at the bar's crest, to 0 at its foot and beyond.
fn Bar.height_at(self, along: F64, across: F64) -> F64 {
  downstream = along - @along
  sideways = (across - @across - @slant * downstream) / @width
  lengthways = downstream / @length - 0.6 * sideways * sideways
  ease((lengthways * lengthways + sideways * sideways).sqrt(), 1.0, 0.1)
}

// Which part of the pattern lies under a column on this trip.
fn place_under(x: Column, trip: TripNumber) -> F64 { F64(x - creep * (trip - 1)) }

// How many rows from the river's center the current runs strongest.
pub fn Sand.current_offset(self, x: Column, trip: TripNumber) -> F64 {
  along = place_under(x, trip)
  @swing.at(along) + @wobble.at(along)
}

pub fn Sand.feet_of_water(self, x: Column, across: F64, trip: TripNumber) -> F64 {
  along = place_under(x, trip)
  var feet = 8.6 + @ripple.at(along + 1.6 * across) + @cross_ripple.at(along - across)
  for bar in @bars { feet = blend(feet, bar.crest, bar.height_at(along, across)) }
  feet
}

pub proof fn sand_creeps(sand: Sand, x: Column, across: F64, trip: TripNumber) {
  require x + creep < columns, trip < trips_a_season
  claim identical(
    sand.feet_of_water(x + creep, across, trip + 1),
    sand.feet_of_water(x, across, trip),
  )
  claim identical(sand.current_offset(x + creep, trip + 1), sand.current_offset(x, trip))
}

test "the sand creeps downstream" (number: RiverNumber, x: Column, across: i8, trip: TripNumber) {
  later_x = Column.of(x + 6) else return
  next_trip = TripNumber.of(trip + 1) else return
  sand = Sand(number)
  expect sand.feet_of_water(later_x, F64(across), next_trip)
    == sand.feet_of_water(x, F64(across), trip)
  expect sand.current_offset(later_x, next_trip) == sand.current_offset(x, trip)
}
