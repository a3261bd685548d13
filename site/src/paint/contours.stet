// Lines of equal depth, found by marching squares.
import ../rules/chart { Trust }
import ../rules/grid { Cell, Depth, columns, rows }
import ../rules/survey { Survey }
import ./pen { Point, center_of }

pub data Segment { from: Point, to: Point, trust: Trust }

// The pieces of the line between the water that's at least this deep and the water that isn't.
pub fn at_depth(survey: Survey, depth: Depth) -> List<Segment> {
  var segments = List<Segment>()
  for x in 0..columns - 1 {
    for y in 0..rows - 1 {
      guess = survey.at(Cell { x, y }) else continue
      corners = [
        Cell { x, y },
        Cell { x: x + 1, y },
        Cell { x: x + 1, y: y + 1 },
        Cell { x, y: y + 1 },
      ]
      var entry: Point? = none
      for side in 0..4 {
        to = crossing(survey, corners[side], corners[(side + 1) % 4], depth) else continue
        match entry.take() {
          some(from) => segments.push(Segment { from, to, trust: guess.trust })
          none => entry = to
        }
      }
    }
  }

  segments
}

// Where the line passes between two cells, if it does.
fn crossing(survey: Survey, a: Cell, b: Cell, depth: Depth) -> Point? {
  at_a = try survey.at(a)?.depth
  at_b = try survey.at(b)?.depth
  if (at_a < depth) == (at_b < depth) { return none }
  share = (F64(depth - at_a) - 0.5) / F64(at_b - at_a)
  center_of(a) + (center_of(b) - center_of(a)) * share
}
