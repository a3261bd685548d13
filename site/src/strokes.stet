// Where a stroke starts from, and how it follows the pencil.
import widgets/toasts
import ./career
import ./game
import ./rules/grid { Cell, berth, port_column }
import ./rules/steamer { is_whole_course }
import ./rules/track { Track }

// A press within this many cells of the rowboat, or of a finished course, takes hold of it.
const grip = 8

// An unfinished course has to be pressed more exactly, since a press beside it adds a leg.
const close_grip = 3

// A stroke waits until the pencil is this many cells ahead, so that a shaky hand wastes no line.
const slack = 3

pub fn begin(cell: Cell) {
  // Nobody has to wait for the rowboat before drawing its next path.
  if game.phase == :rowing { game.start_sounding() }
  if game.phase == :sounding { begin_rowing_line(cell) }
  if game.phase == :plotting { begin_course_leg(cell) }
}

fn begin_rowing_line(cell: Cell) {
  if career.season.rowboat() is some(boat) and boat.squared_distance(cell) <= grip * grip {
    game.set_stroke(Track(boat))
  } else if career.season.launches_left == 0 {
    toasts.show("No launches are left. Drag from the rowboat to carry on.")
  } else if career.season.banks.is_water(cell) {
    game.set_stroke(Track(on_the_water(cell)))
  } else {
    toasts.show("That’s dry land. Start on the water.")
  }
}

// A leg goes on from the end of the course, but a press on the course redraws it from there.
fn begin_course_leg(cell: Cell) {
  reach = if game.can_cast_off { grip } else { close_grip }
  if game.course.cut_near(cell, reach) is some(kept) {
    game.set_stroke(kept)
  } else if game.can_cast_off {
    toasts.show("The course is complete. To change it, drag from any point on it.")
  } else {
    game.set_stroke(game.course)
    pull(cell)
  }
}

pub fn pull(cell: Cell) {
  track = game.stroke else return
  if game.phase == :sounding { return extend(track, cell, career.season.line_left()) }

  // People take hold of the steamer anywhere, so the course waits for them to pass her bow.
  if cell.x > berth.x and not is_whole_course(track) {
    extend(track, cell, game.longest_course_yards)
  }
}

fn extend(take track: Track, toward: Cell, most_yards: Int) {
  goal = on_the_water(toward)
  if track.end().squared_distance(goal) < slack * slack and goal.x < port_column { return }
  track.extend_toward(goal, career.season.banks, most_yards)
  game.set_stroke(track)
}

fn on_the_water(cell: Cell) -> Cell {
  career.season.banks.nearest_water(Cell { ..cell, x: min(cell.x, port_column) })
}
