// The chart guesses at depths from the soundings alone. This module never sees a river.
import ./banks { Banks }
import ./grid { Cell, Column, Depth, Row, columns, greatest_depth, rows }
import ./trips { TripNumber, creep }

// Only the season may make one, and only the pilot may carry a copy of one downstream, as
// package.stet says. Nobody can change one.
pub type Sounding {
  pub readonly cell: Cell,
  pub readonly depth: Depth,
  pub readonly trip: TripNumber,
  // How far `cell` lies downstream of the place that was sounded.
  pub readonly columns_carried: Int = 0,
}

pub fn Sounding.new(cell: Cell, depth: Depth, trip: TripNumber) -> Sounding {
  Sounding { cell, depth, trip }
}

// The sounding as it's charted on a later trip, once the creep is allowed for. This is none if it
// would land off the map or ashore.
pub fn Sounding.carried(self, banks: Banks, trip: TripNumber) -> Sounding? {
  // The 6 columns are the 30 yards that README.md promises. They're spelled out, so that a change
  // to `creep` fails the proof.
  spec column = @cell.x + 6 * (trip - @trip)
  spec offset = @cell.y - banks.midstream(@cell.x)
  claim (result is not none)
    == (0 <= column < columns
      and 0 <= banks.midstream(column) + offset < rows
      and banks.is_water(Cell { x: column, y: banks.midstream(column) + offset }))
  claim if result is some(moved) {
    moved.cell.x == column
      and moved.cell.y - banks.midstream(column) == offset
      and moved.columns_carried == column - @cell.x
  }

  // Carrying never makes a sounding deeper or fresher, and leaves one of this trip where it is.
  claim if result is some(moved) { moved.depth == @depth and moved.trip == @trip }
  claim if trip == @trip and banks.is_water(@cell) { result?.cell == @cell }

  columns_carried = creep * (trip - @trip)
  x = try Column.of(@cell.x + columns_carried)
  cell = Cell { x, y: try Row.of(banks.midstream(x) + @cell.y - banks.midstream(@cell.x)) }
  if banks.is_water(cell) { Sounding { ..self, cell, columns_carried } } else { none }
}

// How far a guess can be relied on, where 100 is a depth that was measured there on this trip.
pub type Trust = Int where 0 <= it <= 100
pub data Guess { depth: Depth, trust: Trust }

// A guess that's trusted less than this is doubtful, and the rest are fair or good.
pub const fair_trust = 65

// A sounding says nothing about a cell that's this many cells away, or more.
pub const reach = 18

const utter_doubt = reach * reach
type Doubt = Int where 0 <= it <= utter_doubt

// A sounding from the last trip is as doubtful as a fresh one about seven cells away.
const doubt_per_trip = 52

fn Sounding.doubt(self, cell: Cell, trip: TripNumber) -> Doubt {
  min(@cell.squared_distance(cell) + doubt_per_trip * max(trip - @trip, 0), utter_doubt)
}

pub fn Sounding.bears_on(self, cell: Cell, trip: TripNumber) -> Bool {
  claim if result { @cell.squared_distance(cell) < reach * reach }
  claim if @trip == trip and @cell.squared_distance(cell) < reach * reach { result }

  @doubt(cell, trip) < utter_doubt
}

fn trust_of(doubt: Doubt) -> Trust { 100 * (utter_doubt - doubt) / utter_doubt }

pub spec fn Sounding.trust(self, cell: Cell, trip: TripNumber) -> Int {
  trust_of(@doubt(cell, trip))
}

pub proof fn trust_fades(
  sounding: Sounding,
  near: Cell,
  far: Cell,
  trip: TripNumber,
  later: TripNumber,
) {
  claim if sounding.cell.squared_distance(near) <= sounding.cell.squared_distance(far) {
    sounding.trust(far, trip) <= sounding.trust(near, trip)
  }

  claim if sounding.trip <= trip < later {
    sounding.trust(near, later) < sounding.trust(near, trip) or sounding.trust(near, later) == 0
  }
}

// This falls steeply, so that a near or a fresh sounding outweighs many far or old ones.
fn weight_of(doubt: Doubt) -> Int {
  claim result >= 1

  certainty = utter_doubt - doubt
  1 + 10_000 * certainty * certainty / ((doubt + 2) * (doubt + 16))
}

pub proof fn doubt_never_adds_weight(less: Doubt, more: Doubt) {
  claim if less <= more { weight_of(more) <= weight_of(less) }
}

spec fn Sounding.weight(self, cell: Cell, trip: TripNumber) -> Int {
  if @bears_on(cell, trip) { weight_of(@doubt(cell, trip)) } else { 0 }
}

// What guess_at has to give. Claims use this, since its sums can't overflow.
pub spec fn plain_guess(soundings: [Sounding], cell: Cell, trip: TripNumber) -> Guess? {
  opaque

  weights = soundings.sum(it => it.weight(cell, trip))
  if weights == 0 { return none }
  weighted_depths = soundings.sum(it => it.weight(cell, trip) * it.depth)
  prove 0 <= weighted_depths <= greatest_depth * weights
  Guess { depth: weighted_depths / weights, trust: best_trust(soundings, cell, trip) }
}

spec fn best_trust(soundings: [Sounding], cell: Cell, trip: TripNumber) -> Int {
  claim 0 <= result <= 100
  claim every it in soundings { it.trust(cell, trip) <= result }
  claim result == 0 or any it in soundings { it.trust(cell, trip) == result }

  last = soundings.last() else return 0
  max(best_trust(soundings[..soundings.size - 1], cell, trip), last.trust(cell, trip))
}

// A weighted mean of the soundings that bear on this cell, trusted as far as the best of them.
pub fn guess_at(soundings: [Sounding], cell: Cell, trip: TripNumber) -> Guess? {
  claim result == plain_guess(soundings, cell, trip)
  claim (result is none) == every sounding in soundings { not sounding.bears_on(cell, trip) }
  claim if result is some(guess) {
    (any deeper in soundings { deeper.bears_on(cell, trip) and guess.depth <= deeper.depth })
      and (any shoaler in soundings {
        shoaler.bears_on(cell, trip) and shoaler.depth <= guess.depth
      })
  }

  claim if result is some(guess) {
    (any best in soundings { guess.trust == best.trust(cell, trip) })
      and every sounding in soundings { sounding.trust(cell, trip) <= guess.trust }
  }

  var weights = 0, weighted_depths = 0
  var least_doubt: Doubt = utter_doubt
  for at, sounding in soundings {
    invariant weights == soundings[..at].sum(it => it.weight(cell, trip))
    invariant weighted_depths == soundings[..at].sum(it => it.weight(cell, trip) * it.depth)
    invariant weights >= 0 and (weights > 0 or weighted_depths == 0)
    invariant weights == 0 or any seen in soundings[..at] {
      seen.bears_on(cell, trip) and weighted_depths <= seen.depth * weights
    }

    invariant weights == 0 or any seen in soundings[..at] {
      seen.bears_on(cell, trip) and seen.depth * weights <= weighted_depths
    }

    invariant if weights == 0 {
      least_doubt == utter_doubt
    } else {
      any seen in soundings[..at] { seen.doubt(cell, trip) == least_doubt }
    }

    invariant every seen in soundings[..at] { least_doubt <= seen.doubt(cell, trip) }

    doubt = sounding.doubt(cell, trip)
    if doubt == utter_doubt { continue }
    weight = weight_of(doubt)
    weights += weight
    weighted_depths += weight * sounding.depth
    least_doubt = min(least_doubt, doubt)
  }

  if weights == 0 { return none }
  Guess { depth: weighted_depths / weights, trust: trust_of(least_doubt) }
}

// The soundings that can matter in one column. Leaving out the rest changes no guess there.
pub fn near_column(soundings: [Sounding], x: Column) -> List<Sounding> {
  claim every cell: Cell {
    every trip: TripNumber {
      if cell.x == x {
        plain_guess(result, cell, trip) == plain_guess(soundings, cell, trip)
      }
    }
  } by {
    far_soundings_change_nothing(soundings, cell, trip)
  }

  soundings.filter(it => it.is_near_column(x))
}

fn Sounding.is_near_column(self, x: Column) -> Bool { (@cell.x - x).abs() < reach }

proof fn far_soundings_change_nothing(soundings: [Sounding], cell: Cell, trip: TripNumber) {
  spec near = soundings.filter(it => it.is_near_column(cell.x))
  claim plain_guess(near, cell, trip) == plain_guess(soundings, cell, trip)

  prove every it in soundings { it.is_near_column(cell.x) or not it.bears_on(cell, trip) }
  prove near.sum(it => it.weight(cell, trip)) == soundings.sum(it => it.weight(cell, trip))
  prove near.sum(it => it.weight(cell, trip) * it.depth)
    == soundings.sum(it => it.weight(cell, trip) * it.depth)
  prove best_trust(near, cell, trip) == best_trust(soundings, cell, trip)
}
