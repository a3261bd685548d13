// A finished course can be dragged by its end.
import test_tabs { BrowserTab }
import ./playing {
  Place, course_a, hold, let_go, open_sized, pixel_of, saved_course, tap_out_course_a,
}
import ./rules/grid { Cell }

with test_tabs

fn open_with_course_a(width: Int) -> BrowserTab {
  tab = open_sized(width, 800)
  tab.click("2. Steer")
  tap_out_course_a(tab)
  tab
}

fn drag_through(tab: BrowserTab, places: [Place], is_finger: Bool) {
  hold(tab, places.map(place => pixel_of(tab, place)), is_finger)
  let_go(tab, is_finger)
}

test "a drag from the end redraws the course, from either side of the buoys, and a tap doesn't" {
  set_time_limit(120s)
  is_finger = each(true, false)
  tab = open_with_course_a(1280)
  finished = saved_course(tab)
  for x in [225, 226, 230] {
    drag_through(tab, [(x, 50), (220, 45), (210, 35)], is_finger)
    expect saved_course(tab).end() == Cell { x: 210, y: 35 } and tab.is_disabled("Cast off")
    tab.click("Undo")
    expect saved_course(tab) == finished and finished.yards == 1208 and tab.is_enabled("Cast off")
  }

  drag_through(tab, [(226, 50)], is_finger)
  expect saved_course(tab) == finished and tab.is_enabled("Cast off")
}
