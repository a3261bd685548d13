// How a line follows the pencil, and the limits that the page puts on a course as it's drawn.
import ./banks { Banks }
import ./grid { Cell, Column, berth, port_column }
import ./river { River }
import ./steamer { Load, hull_radius, is_mid_channel, is_whole_course, mid_channel_is_safe, run }
import ./track { Track, is_on_the_way }

// The steamer has wood for about three times the river's length.
pub const longest_course_yards = 3000

// A press within this many cells of the rowboat, or of a finished course, takes hold of it.
pub const grip = 8

// An unfinished course has to be pressed more exactly, since a press beside it adds a leg.
const close_grip = 3

// A stroke waits until the pencil is this many cells ahead, so that a shaky hand wastes no line.
const slack = 3

pub fn on_the_water(cell: Cell, banks: Banks) -> Cell {
  banks.nearest_water(Cell { ..cell, x: min(cell.x, port_column) })
}

pub fn pull_line(take line: Track, pencil: Cell, banks: Banks, most_yards: Int) -> Track {
  goal = on_the_water(pencil, banks)
  if line.end().squared_distance(goal) < slack * slack and goal.x < port_column { return line }
  line.extend_toward(goal, banks, most_yards)
  line
}

// A trip runs from the berth until she reaches the buoys, so only its last cell may be among them.
spec fn stops_at_buoys(course: Track) -> Bool {
  course.start() == berth
    and every step in 0..course.last_step() { course.cells[step].x < port_column }
}

// People take hold of the steamer anywhere, so the course waits for them to pass her bow.
pub fn pull_course(take course: Track, pencil: Cell, banks: Banks) -> Track {
  claim if stops_at_buoys(old course) { stops_at_buoys(result) }

  if pencil.x <= berth.x or is_whole_course(course) { return course }
  as_far_as_buoys(pull_line(course, pencil, banks, longest_course_yards))
}

// A steep leg meets the buoys before its end, and would go on along them.
fn as_far_as_buoys(take course: Track) -> Track {
  step = course.cells.find_where(cell => cell.x >= port_column) else return course
  Track.through(course.cells[..=step]) else panic("it's part of a track")
}

// A leg goes on from the end of the course. But short of the buoys, a press on the course or on the
// steamer redraws it from there. This is none if the course is finished, and the press misses it.
pub fn begin_leg(course: Track, pencil: Cell, banks: Banks) -> Track? {
  claim if course == Track(berth) and pencil == berth { result == course }
  claim if stops_at_buoys(course) and result is some(leg) { stops_at_buoys(leg) }

  is_finished = is_whole_course(course)
  if not is_finished and pencil.x >= port_column { return pull_course(course, pencil, banks) }
  if course.cut_near(pencil, if is_finished { grip } else { close_grip }) is some(kept) {
    return kept
  }

  if is_finished { return none }
  pull_course(if is_on_steamer(pencil) { Track(berth) } else { course }, pencil, banks)
}

// A finished course can't be pulled any further. So if a drag's `leg` has kept it as far as its
// last step, the drag draws on from this, which is the course without that step.
pub fn loose_end(course: Track, leg: Track) -> Track? {
  claim if is_whole_course(course) and leg == course { result is not none }
  claim if course.start() == berth and result is some(rest) {
    stops_at_buoys(rest) and not is_whole_course(rest) and course.cells.starts_with(rest.cells)
  }

  arrival = try course.cells.find_where(cell => cell.x >= port_column)
  if leg.cells.size < arrival { return none }
  Track.through(course.cells[..arrival])
}

// She's painted from near the map's edge to four cells past the berth.
fn is_on_steamer(cell: Cell) -> Bool {
  cell.x <= berth.x + 4 and (cell.y - berth.y).abs() <= hull_radius + close_grip
}

// What a player gets by dragging the pencil from the berth down the middle of the channel. Its
// claims say that the wood, the margin from the shore and the slack never close a river.
pub fn drag_down_the_channel(river: River) -> Track {
  claim is_whole_course(result)
  claim every load: Load { run(river, result, load) == :arrived }

  var course = Track(berth)
  for x in berth.x + 1..=port_column {
    // The course lags by no more than the slack, so no leg is long enough to cut a bend by much.
    invariant follows_channel(course, river) and x - slack <= course.end().x < x

    course = drag_to_column(course, river, x)
  }

  proof mid_channel_is_safe(river, course)
  course
}

// The course has gained a column at each step, has kept near the channel's middle, and ends on it.
spec fn follows_channel(course: Track, river: River) -> Bool {
  course.start() == berth
    and course.last_step() == course.end().x - berth.x
    and course.end().y == river.channel.row_at(course.end().x)
    and every bow in course.cells { is_mid_channel(river, bow) }
}

fn drag_to_column(take course: Track, river: River, x: Column) -> Track {
  proved require follows_channel(course, river) and x - slack <= course.end().x < x <= port_column
  claim follows_channel(result, river) and x - slack < result.end().x <= x
  claim if x == port_column { result.end().x == x }

  pencil = Cell { x, y: river.channel.row_at(x) }
  prove on_the_water(pencil, river.banks) == pencil
  prove (pencil.y - course.end().y).abs() <= x - course.end().x
  prove every cell: Cell {
    if is_on_the_way(cell, course.end(), pencil) {
      is_mid_channel(river, cell) and river.banks.is_water(cell)
    }
  }

  pull_course(course, pencil, river.banks)
}
