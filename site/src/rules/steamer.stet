// What the steamer carries, and when she runs aground.
import json { Json }
import ./grid { Cell, Depth, berth, columns, port_column, rows }
import ./river { River }
import ./track { Track }

// The draft is how deep she sits in the water.
pub table Load | draft: Depth | bales: Int {
  light        | 30           | 40
  fair         | 50           | 80
  heavy        | 70           | 130
  full         | 90           | 200
}

pub Load is Json

// Her round forward part meets the bottom first, and the rest follows in the same track.
pub const hull_radius = 2

// She's five cells wide.
pub const beam = 2 * hull_radius + 1

pub fn is_under_hull(cell: Cell, bow: Cell) -> Bool {
  // Those are the cells whose centers are within two and a half cells of the bow's.
  claim result == (4 * cell.squared_distance(bow) <= 25)

  (dx, dy) = ((cell.x - bow.x).abs(), (cell.y - bow.y).abs())
  dx <= hull_radius and dy <= hull_radius and dx + dy < 2 * hull_radius
}

// They go column by column from upstream, and from north to south in each.
pub fn cells_under_hull(bow: Cell) -> List<Cell> {
  claim every cell: Cell { result.has(cell) == is_under_hull(cell, bow) }

  var cells = List<Cell>()
  for x in max(bow.x - hull_radius, 0)..min(bow.x + hull_radius + 1, columns) {
    for y in max(bow.y - hull_radius, 0)..min(bow.y + hull_radius + 1, rows) {
      invariant every seen: Cell {
        cells.has(seen)
          == ((seen.x < x or (seen.x == x and seen.y < y)) and is_under_hull(seen, bow))
      }

      if is_under_hull(Cell { x, y }, bow) { cells.push(Cell { x, y }) }
    }
  }

  cells
}

pub fn least_under_hull(river: River, bow: Cell) -> Depth {
  claim every cell: Cell {
    if is_under_hull(cell, bow) { result <= river.depth_at(cell) }
  }

  claim any cell: Cell { is_under_hull(cell, bow) and result == river.depth_at(cell) }

  cells_under_hull(bow).map(cell => river.depth_at(cell)).min() else panic("her bow is under it")
}

pub spec fn floats(river: River, bow: Cell, load: Load) -> Bool {
  every cell: Cell {
    if is_under_hull(cell, bow) { river.depth_at(cell) >= load.draft }
  }
}

// The first cell under the hull that's too shallow for this load, if there is one.
fn find_shoal(river: River, bow: Cell, load: Load) -> Cell? {
  claim match result {
    some(cell) => is_under_hull(cell, bow) and river.depth_at(cell) < load.draft
    none => floats(river, bow, load)
  }

  cells_under_hull(bow).first_where(cell => river.depth_at(cell) < load.draft)
}

// `step` is how far along her course she got, and `shoal` is where she struck.
pub type Outcome = arrived | aground(step: Int, shoal: Cell)

pub fn is_whole_course(course: Track) -> Bool {
  course.start() == berth and course.end().x == port_column
}

pub fn run(river: River, course: Track, load: Load) -> Outcome {
  claim match result {
    :arrived => every bow in course.cells { floats(river, bow, load) }
    :aground(step, shoal) => 0 <= step < course.cells.size
      and is_under_hull(shoal, course.cells[step])
      and river.depth_at(shoal) < load.draft
      and every earlier in 0..step { floats(river, course.cells[earlier], load) }
  }

  for step, bow in course.cells {
    if find_shoal(river, bow, load) is some(shoal) { return :aground(step, shoal) }
  }

  :arrived
}

// The least depth under her hull anywhere on a course, whether or not she'd get that far.
pub fn least_water(river: River, course: Track) -> Depth {
  claim every bow in course.cells { result <= least_under_hull(river, bow) }
  claim any bow in course.cells { result == least_under_hull(river, bow) }

  // A load arrives just when it needs no more than this.
  claim every load: Load {
    (run(river, course, load) == :arrived) == (load.draft <= result)
  }

  course.cells.map(bow => least_under_hull(river, bow)).min() else panic("a track has a cell")
}

// The bales of the heaviest load that floats in this much water, or 0 if none does.
pub fn most_bales(water: Depth) -> Int {
  claim result == 0 or any load: Load { load.bales == result }
  claim every load: Load { (load.draft <= water) == (load.bales <= result) }

  Load.all.filter(load => load.draft <= water).map(load => load.bales).max() else 0
}

pub spec fn is_mid_channel(river: River, bow: Cell) -> Bool {
  (bow.y - river.channel.row_at(bow.x)).abs() <= 2
}

// The channel leaves room for error: any course within ten yards of its middle is safe.
pub proof fn mid_channel_is_safe(river: River, course: Track) {
  require every bow in course.cells { is_mid_channel(river, bow) }
  claim every load: Load { run(river, course, load) == :arrived }
}

// The course down the middle of the channel. Its claims say that every river can be passed.
pub fn channel_course(river: River) -> Track {
  claim is_whole_course(result)
  claim every load: Load { run(river, result, load) == :arrived }

  var course = Track(berth)
  for x in berth.x + 1..=port_column {
    // The bow stays on the lane, which bends too gently for the hull to leave the channel.
    invariant every bow in course.cells { bow.y == river.channel.row_at(bow.x) }

    course.step_to(Cell { x, y: river.channel.row_at(x) })
  }

  course
}
