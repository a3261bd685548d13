// A finished course can be dragged by its end.
import random
import test_tabs { css }
import ./playing { Place, Pointer, draw, open_with_course_a, saved_course }
import ./rules/grid { Cell }

with test_tabs

test "a drag from the end redraws the course, from either side of the buoys, and a tap doesn't" {
  set_time_limit(120s)
  pointer = each(Pointer.finger, Pointer.mouse)
  tab = open_with_course_a(1280, 800)
  finished = saved_course(tab)
  for x in [225, 226, 230] {
    draw(tab, [(x, 50), (220, 45), (210, 35)], using: pointer)
    expect saved_course(tab).end() == Cell { x: 210, y: 35 } and tab.is_disabled("Cast off")
    tab.click("Undo")
    expect saved_course(tab) == finished and finished.yards == 1208 and tab.is_enabled("Cast off")
  }

  draw(tab, [(226, 50)], using: pointer)
  expect saved_course(tab) == finished and tab.is_enabled("Cast off")
}

fn among_the_buoys(edit rng: random.Rng) -> Place { (226 + rng.below(6), 45 + rng.below(11)) }

test "however a drag takes hold of the end and wavers, the course follows it off the buoys" {
  set_time_limit(120s)
  (width, pointer) = each((1280, Pointer.mouse), (1280, Pointer.finger), (390, Pointer.finger))
  tab = open_with_course_a(width, 800)
  finished = saved_course(tab)

  var rng = random.new(width + Int(pointer))
  for _ in 0..5 {
    var places: List<Place> = [among_the_buoys(edit rng)]
    for _ in 0..rng.below(3) { places.push(among_the_buoys(edit rng)) }
    goal = Cell { x: 195 + rng.below(20), y: 40 + rng.below(20) }
    draw(tab, places + [(goal.x, goal.y)], using: pointer)

    // A stroke can lag by less than three cells.
    course = saved_course(tab)
    expect course.end().squared_distance(goal) < 9
    expect course.cells.starts_with(finished.cells[..finished.last_step()])
    tab.click("Undo")
    expect saved_course(tab) == finished
  }
}

test "a drag along the buoys does the same from the end as from the step before it" {
  set_time_limit(120s)
  tab = open_with_course_a(1280, 800)
  finished = saved_course(tab)
  draw(tab, [(225, 50), (226, 35)])
  redrawn = saved_course(tab)
  expect redrawn != finished and tab.is_enabled("Cast off")
  for pointer in Pointer.all {
    tab.click("Undo")
    draw(tab, [(226, 50), (226, 35)], using: pointer)
    expect saved_course(tab) == redrawn
  }
}

test "a key's mark on the end leaves the course finished" {
  set_time_limit(120s)
  tab = open_with_course_a(1280, 800)
  finished = saved_course(tab)
  for key in ["space", "right", "enter"] { tab.press_in(css(".map"), key) }
  expect saved_course(tab) == finished and tab.is_enabled("Cast off")
}
