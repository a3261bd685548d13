// How the tests build a course, with none of the limits that the pencil has.
import ./banks { Banks }
import ./grid { Cell, berth, port_column }
import ./track { Track }

// It goes from the berth toward each of these marks in turn, as far as the water lets it.
pub fn course_through(marks: [(Int, Int)], banks: Banks) -> Track {
  var course = Track(berth)
  for (x, y) in marks { course.extend_toward(Cell { x, y }, banks, 9999) }
  course
}

// A mark in each column of the river's middle, from this one to the port.
pub fn down_the_middle(from: Int, banks: Banks) -> List<(Int, Int)> {
  List.filled_by(port_column + 1 - from, i => (from + i, banks.middle.row_at(from + i)))
}
