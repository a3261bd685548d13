import ./banks { straight_banks }
import ./grid { rows }

// The depths of the cells that lie well away from the shores and the landings.
fn open_water(river: River) -> List<Depth> {
  var depths = List<Depth>()
  for x in 40..210 by 3 {
    for y in 0..rows by 3 {
      cell = Cell { x, y }
      if river.banks.offshore(cell) > 9.0 { depths.push(river.depth_at(cell)) }
    }
  }

  depths
}

test "every river hides bars in open water" (number: RiverNumber, trip: TripNumber) {
  expect open_water(River(number, trip)).any(depth => depth < 5 * foot)
}

test "the bed changes between trips, and the banks don't" {
  (first, second) = (River(7, 1), River(7, 2))
  expect open_water(first) != open_water(second)
  expect first.banks.north == second.banks.north and first.banks.south == second.banks.south
}

// The guide promises 30 yards, and a column is five.
const thirty_yards = 6

type EarlierTrip = Int where 1 <= it <= 5

test "between straight banks the whole bed moves 30 yards, channel and all" (
  number: RiverNumber,
  trip: EarlierTrip,
) {
  now = lay_bed(straight_banks(), Sand(number), trip)
  next = lay_bed(straight_banks(), Sand(number), trip + 1)

  // Above these columns the channel is still finding its way from the berth, and below them the
  // port is dredged.
  for x in 85..=200 by 5 {
    expect next.channel.row_at(x + thirty_yards) == now.channel.row_at(x)
    expect every y in 0..rows {
      next.depth_at(Cell { x: x + thirty_yards, y }) == now.depth_at(Cell { x, y })
    }
  }
}

// Here the sand is neither shelved by a shore nor scoured by the current.
fn River.is_undisturbed(self, cell: Cell) -> Bool {
  @banks.offshore(cell) >= 9.0 and (cell.y - @channel.row_at(cell.x)).abs() >= 15
}

test "between a river's own banks, each bar is found 30 yards further down" (
  number: RiverNumber,
  trip: EarlierTrip,
) {
  (now, next) = (River(number, trip), River(number, trip + 1))
  var compared = 0
  for x in 40..=200 by 2 {
    for y in 0..rows {
      if not now.is_undisturbed(Cell { x, y }) { continue }

      // The sand follows the river's curve, so it comes to rest between two rows.
      row = F64(y) + now.banks.center(x + thirty_yards) - now.banks.center(x)
      north = Cell { x: x + thirty_yards, y: row.floor().to_int_clamped(0, rows - 2) }
      south = Cell { ..north, y: north.y + 1 }
      if not next.is_undisturbed(north) or not next.is_undisturbed(south) { continue }
      found = blend(F64(next.depth_at(north)), F64(next.depth_at(south)), row - row.floor())

      // Depths are rounded to a tenth of a foot, and the bed isn't quite flat between two rows.
      expect (found - F64(now.depth_at(Cell { x, y }))).abs() < 2.0
      compared += 1
    }
  }

  expect compared >= 1000
}

// The move downstream, in columns, that best carries each trip's bends onto the next one's. Bends
// are measured from the river's middle, since its own curves stay where they are.
fn creep_of_bends(number: RiverNumber) -> Int {
  bends = List.filled_by(6, i => {
    river = River(number, i + 1)
    List.filled_by(columns, x => river.channel.row_at(x) - river.banks.middle.row_at(x))
  })

  best = List.filled_by(25, i => i - 12).min_by(shift => {
    var misfit = 0
    for trip in 0..5 {
      for x in 70..194 {
        misfit += (bends[trip + 1][x + shift] - bends[trip][x]).pow(2)
      }
    }

    misfit
  })

  best else panic("there are 25")
}

// The channel can only turn so fast, so the river's own curves hold some bends back and hurry
// others.
test "the channel's bends creep nearly 30 yards a trip on average" {
  creeps = List.filled_by(100, i => creep_of_bends(i + 1))
  expect 100 * (thirty_yards - 1) < creeps.sum() <= 100 * thirty_yards
}

test "over a season, no river's bends creep upstream" (number: RiverNumber) {
  expect 0 <= creep_of_bends(number) < 2 * thirty_yards
}
