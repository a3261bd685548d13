// Where a stroke starts from, and how it follows the pencil, at each step of a trip.
import ./career
import ./game
import ./notices
import ./rules/drawing { grip }
import ./rules/grid { Cell }
import ./rules/track { Track }

// This is none if nothing can be drawn now, or if it's refused, in which case a notice says why.
pub fn begin(cell: Cell) -> Track? {
  // Nobody has to wait for the rowboat before drawing its next path.
  if game.phase == :rowing { game.start_sounding() }
  match game.phase {
    :sounding => begin_rowing_line(cell)
    :plotting => begin_course_leg(cell)
    else => none
  }
}

fn begin_rowing_line(cell: Cell) -> Track? {
  if career.season.rowboat() is some(boat) and boat.squared_distance(cell) <= grip * grip {
    Track(boat)
  } else if career.season.launches_left == 0 {
    refuse("No launches are left. Drag from the rowboat to carry on.")
  } else if career.season.banks.is_water(cell) {
    Track(drawing.on_the_water(cell, career.season.banks))
  } else {
    refuse("That’s dry land. Start on the water.")
  }
}

fn begin_course_leg(cell: Cell) -> Track? {
  drawing.begin_leg(game.course, cell, career.season.banks)
    else refuse("The course is complete. To change it, drag from any point on it.")
}

fn refuse(why: Text) -> Track? {
  notices.show(why)
  none
}

pub fn pull(take stroke: Track, cell: Cell) -> Track {
  if game.phase == :sounding {
    drawing.pull_line(stroke, cell, career.season.banks, career.season.line_left())
  } else {
    drawing.pull_course(stroke, cell, career.season.banks)
  }
}
