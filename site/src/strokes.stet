// Where a stroke starts from, and how it follows the pencil.
import ./career
import ./game
import ./notices
import ./rules/drawing { grip }
import ./rules/grid { Cell }
import ./rules/steamer { is_whole_course }
import ./rules/track { Track }

// A drag that holds the end of the course is drawn afresh from this at each move, until it has left
// the buoys. Otherwise its first move among them would finish the course again, and end the drag.
var loose_end: Track? = none

pub fn begin(cell: Cell) {
  @loose_end = none

  // Nobody has to wait for the rowboat before drawing its next path.
  if game.phase == :rowing { game.start_sounding() }
  if game.phase == :sounding { begin_rowing_line(cell) }
  if game.phase == :plotting { begin_course_leg(cell) }
}

fn begin_rowing_line(cell: Cell) {
  if career.season.rowboat() is some(boat) and boat.squared_distance(cell) <= grip * grip {
    game.set_stroke(Track(boat))
  } else if career.season.launches_left == 0 {
    notices.show("No launches are left. Drag from the rowboat to carry on.")
  } else if career.season.banks.is_water(cell) {
    game.set_stroke(Track(drawing.on_the_water(cell, career.season.banks)))
  } else {
    notices.show("That’s dry land. Start on the water.")
  }
}

fn begin_course_leg(cell: Cell) {
  match drawing.begin_leg(game.course, cell, career.season.banks) {
    some(leg) => game.set_stroke(leg)
    none => notices.show("The course is complete. To change it, drag from any point on it.")
  }
}

// A press has turned out to be a drag, so it draws all that it would have from the start.
pub fn draw_held_back() {
  cells = copy game.held_back
  first = cells.first() else return
  game.cancel_stroke()
  begin(first)
  if game.phase == :plotting and game.stroke is some(leg) {
    @loose_end = drawing.loose_end(game.course, leg)
  }

  for cell in cells[1..] { pull(cell) }
}

pub fn pull(cell: Cell) {
  track = game.stroke else return
  if game.phase == :sounding {
    game.set_stroke(drawing.pull_line(track, cell, career.season.banks, career.season.line_left()))
  } else {
    pulled = drawing.pull_course(@loose_end else track, cell, career.season.banks)
    if pulled != @loose_end and not is_whole_course(pulled) { @loose_end = none }
    game.set_stroke(pulled)
  }
}
