import ../rules/banks { Banks }
import ../rules/grid { Cell, berth }
import ../rules/marks { course_through }
import ../rules/steamer { is_under_hull }

// These keep the marks near the berth, so that the course turns sharply.
type Along = Int where berth.x - 9 <= it <= berth.x + 9
type Across = Int where berth.y - 9 <= it <= berth.y + 9
type Marks = List<(Along, Across)> where it.size <= 8

// The ribbon reaches two and a half cells from each of its points, and a cell half of one from its
// center.
fn is_under_ribbon(cell: Cell, ribbon: [Point]) -> Bool {
  ribbon.any(point => (point.x - F64(cell.x)).hypot(point.y - F64(cell.y)) < 3.0)
}

// The cells that could ground her, though the ribbon doesn't touch them.
fn unseen_dangers(course: Track) -> List<Cell> {
  ribbon = points(course)
  course.cells.flat_map(bow => {
    around = List.filled_by(49, i => Cell { x: bow.x - 3 + i % 7, y: bow.y - 3 + i / 7 })
    around.filter(cell => is_under_hull(cell, bow) and not is_under_ribbon(cell, ribbon))
  })
}

test "the ribbon doesn't cut a sharp corner that her hull goes around" {
  expect unseen_dangers(course_through([(28, 83), (20, 75)], Banks(1))) == []
  expect unseen_dangers(course_through([(24, 79), (28, 75)], Banks(1))) == []
}

test "the ribbon touches every cell that can ground her" (marks: Marks) {
  expect unseen_dangers(course_through(marks.map(((x, y)) => (x, y)), Banks(1))) == []
}

test "she's drawn within a cell of where the rules have her" (marks: Marks) {
  course = course_through(marks.map(((x, y)) => (x, y)), Banks(1))
  for step, bow in course.cells {
    gap = steamer_pose(course, F64(step)).at - center_of(bow)
    expect gap.x.hypot(gap.y) < 1.0
  }
}
