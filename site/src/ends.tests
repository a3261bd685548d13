// A finished course can be dragged by its end.
import random
import test_tabs { BrowserTab, css }
import ./playing { Place, hold, let_go, open_river, pixel_of, saved_course, tap_out_course_a }
import ./rules/grid { Cell }

with test_tabs

fn open_with_course_a(width: Int) -> BrowserTab {
  tab = open_river(2870, touch_screen: (width, 800))
  tab.click("2. Steer")
  tap_out_course_a(tab)
  tab
}

fn drag_through(tab: BrowserTab, places: [Place], is_finger: Bool) {
  hold(tab, places.map(place => pixel_of(tab, place)), is_finger)
  let_go(tab, is_finger)
}

test "a drag from the end redraws the course, from either side of the buoys, and a tap doesn't" {
  set_time_limit(120s)
  is_finger = each(true, false)
  tab = open_with_course_a(1280)
  finished = saved_course(tab)
  for x in [225, 226, 230] {
    drag_through(tab, [(x, 50), (220, 45), (210, 35)], is_finger)
    expect saved_course(tab).end() == Cell { x: 210, y: 35 } and tab.is_disabled("Cast off")
    tab.click("Undo")
    expect saved_course(tab) == finished and finished.yards == 1208 and tab.is_enabled("Cast off")
  }

  drag_through(tab, [(226, 50)], is_finger)
  expect saved_course(tab) == finished and tab.is_enabled("Cast off")
}

fn among_the_buoys(edit rng: random.Rng) -> Place { (226 + rng.below(6), 45 + rng.below(11)) }

test "however a drag takes hold of the end and wavers, the course follows it off the buoys" {
  set_time_limit(120s)
  (width, is_finger) = each((1280, false), (1280, true), (390, true))
  tab = open_with_course_a(width)
  finished = saved_course(tab)

  var rng = random.new(width + if is_finger { 1 } else { 0 })
  for _ in 0..5 {
    var places: List<Place> = [among_the_buoys(edit rng)]
    for _ in 0..rng.below(3) { places.push(among_the_buoys(edit rng)) }
    goal = Cell { x: 195 + rng.below(20), y: 40 + rng.below(20) }
    drag_through(tab, places + [(goal.x, goal.y)], is_finger)

    // A stroke can lag by less than three cells.
    course = saved_course(tab)
    expect course.end().squared_distance(goal) < 9
    expect course.cells.starts_with(finished.cells[..finished.last_step()])
    tab.click("Undo")
    expect saved_course(tab) == finished
  }
}

test "a drag along the buoys does the same from the end as from the step before it" {
  set_time_limit(120s)
  tab = open_with_course_a(1280)
  finished = saved_course(tab)
  drag_through(tab, [(225, 50), (226, 35)], false)
  redrawn = saved_course(tab)
  expect redrawn != finished and tab.is_enabled("Cast off")
  for is_finger in [false, true] {
    tab.click("Undo")
    drag_through(tab, [(226, 50), (226, 35)], is_finger)
    expect saved_course(tab) == redrawn
  }
}

test "a key's mark on the end leaves the course finished" {
  set_time_limit(120s)
  tab = open_with_course_a(1280)
  finished = saved_course(tab)
  for key in ["space", "right", "enter"] { tab.press_in(css(".map"), key) }
  expect saved_course(tab) == finished and tab.is_enabled("Cast off")
}
