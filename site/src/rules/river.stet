// The true depths on one trip, which the player can't see.
import ./banks { Banks, RiverNumber, least_half_width }
import ./curves { blend, ease }
import ./grid { Cell, Column, Depth, berth, columns, foot, greatest_depth, port_column }
import ./lane { Lane }
import ./sand { Sand }
import ./trips { TripNumber }

// The channel is at least this deep, for this many rows on each side of its lane.
pub const channel_depth = 10 * foot
pub const channel_half_width = 5

// README.md promises 10 feet, across 55 yards, and a row is five.
claim channel_depth >= 10 * foot and 5 * (2 * channel_half_width + 1) >= 55

const channel_room = least_half_width - channel_half_width

pub type River {
  pub readonly banks: Banks,
  pub readonly channel: Lane,
  trip: TripNumber,
  sand: Sand,
  current: List<F64>,
}
  claim @current.size == columns
  // The channel never runs into the shore.
  claim every x: Column {
    (@channel.row_at(x) - @banks.middle.row_at(x)).abs() <= channel_room
  }

pub fn River.new(number: RiverNumber, trip: TripNumber) -> River {
  claim identical(result.banks, Banks(number)) and identical(result.sand, Sand(number))
  claim result.trip == trip

  lay_bed(Banks(number), Sand(number), trip)
}

fn lay_bed(take banks: Banks, take sand: Sand, trip: TripNumber) -> River {
  current = trace_current(banks, sand, trip)
  River { channel: banks.middle.bent_toward(current, channel_room), banks, trip, sand, current }
}

// The row where the current scours the bed, in each column. It turns no faster than a lane can, so
// that the channel lies in the trough that it digs.
fn trace_current(banks: Banks, sand: Sand, trip: TripNumber) -> List<F64> {
  var current = List<F64>(), row = F64(berth.y)
  for x in 0..columns {
    offset = sand.current_offset(x, trip).clamp(-18.0, 18.0)
    wanted = blend(F64(berth.y), banks.center(x) + offset, ease(F64(x - berth.x), 0.0, 35.0))
    row += (wanted - row).clamp(-0.9, 0.9)
    current.push(row)
  }

  current
}

pub fn River.is_in_channel(self, cell: Cell) -> Bool {
  (cell.y - @channel.row_at(cell.x)).abs() <= channel_half_width
}

pub fn River.depth_at(self, cell: Cell) -> Depth {
  claim if @is_in_channel(cell) { result >= channel_depth }
  claim (result > 0) == @banks.is_water(cell)

  if not @banks.is_water(cell) { return 0 }
  max(@natural_depth(cell), if @is_in_channel(cell) { channel_depth } else { 1 })
}

// The sand is dredged at both landings, shelves toward the shores, and is scoured by the current.
fn River.natural_depth(self, cell: Cell) -> Depth {
  claim never panics

  from_landing = F64(min(cell.x - berth.x, port_column - cell.x))
  from_current = (F64(cell.y) - @current[cell.x]).abs()

  open_water = @sand.feet_of_water(cell.x, F64(cell.y) - @banks.center(cell.x), @trip)
  dredged = blend(12.0, open_water, ease(from_landing, -4.0, 20.0))
  shelved = dredged * ease(@banks.offshore(cell), -2.0, 9.0)
  scoured = blend(shelved, 11.5 + 0.25 * dredged, ease(from_current, 14.5, 3.0))
  (scoured * F64(foot)).round().to_int_clamped(0, greatest_depth)
}
