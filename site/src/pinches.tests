// A pinch draws nothing, and a finger that comes late for one is ignored.
import test_tabs { BrowserTab, css }
import ./playing { Place, gauge, hold, open_sized, pixel_of, saved_course, the_row, touch }

with test_tabs

fn put_down(tab: BrowserTab, finger: Int, place: Place) {
  (x, y) = pixel_of(tab, place)
  tab.finger_down(css(".map"), x, y, finger: finger)
}

fn slide(tab: BrowserTab, finger: Int, place: Place) {
  (x, y) = pixel_of(tab, place)
  tab.finger_move(css(".map"), x, y, finger: finger)
}

fn pinch(tab: BrowserTab, first_to_lift: Int) {
  put_down(tab, 1, (100, 90))
  put_down(tab, 2, (110, 100))
  slide(tab, 1, (85, 75))
  slide(tab, 2, (125, 115))
  for finger in [first_to_lift, 3 - first_to_lift] { tab.finger_up(finger: finger) }
}

test "a pinch spends no line, and adds no leg" {
  set_time_limit(120s)
  first_to_lift = each(1, 2)
  tab = open_sized(390, 800)
  pinch(tab, first_to_lift)
  expect gauge(tab) == ["900 yards of line", "4 launches"]

  tab.tap("2. Steer")
  for place in [(30, 76), (50, 92)] { touch(tab, [place]) }
  pinch(tab, first_to_lift)
  expect saved_course(tab).yards == 184 and tab.texts(css(".lengths b")) == ["0", "184", "0"]
  tab.tap("Undo")
  expect (saved_course(tab).end().x, saved_course(tab).end().y) == (30, 76)
}

test "a second finger that lands after a drag has begun doesn't stop the row" {
  set_time_limit(120s)
  first_to_lift = each(1, 2)
  tab = open_sized(390, 800)
  hold(tab, the_row.map(place => pixel_of(tab, place)), true)
  put_down(tab, 2, (110, 100))
  for finger in [first_to_lift, 3 - first_to_lift] { tab.finger_up(finger: finger) }
  expect gauge(tab) == ["675 yards of line", "3 launches"]
}
