// What a second finger does. A pinch draws nothing, and a finger that comes late for one is
// ignored.
import random
import test_tabs { BrowserTab, css }
import ./playing {
  Place, all_but_the_reading, channel, course_a, draw, gauge, hold, lengths, open_river, pixel_of,
  pixels_of, saved_course, shaky_tap, the_row,
}

with test_tabs

fn put_down(tab: BrowserTab, finger: Int, place: Place) {
  (x, y) = pixel_of(tab, place)
  tab.finger_down(css(".map"), x, y, finger: finger)
}

fn slide(tab: BrowserTab, finger: Int, place: Place) {
  (x, y) = pixel_of(tab, place)
  tab.finger_move(css(".map"), x, y, finger: finger)
}

fn pinch(tab: BrowserTab, first_to_lift: Int) {
  put_down(tab, 1, (100, 90))
  put_down(tab, 2, (110, 100))
  slide(tab, 1, (85, 75))
  slide(tab, 2, (125, 115))
  for finger in [first_to_lift, 3 - first_to_lift] { tab.finger_up(finger: finger) }
}

test "a pinch spends no line, and adds no leg" {
  set_time_limit(120s)
  first_to_lift = each(1, 2)
  tab = open_river(2870, touch_screen: (390, 800))
  pinch(tab, first_to_lift)
  expect gauge(tab) == ["900 yards of line", "4 launches"]

  tab.tap("2. Steer")
  for place in [(30, 76), (50, 92)] { draw(tab, [place], using: :finger) }
  pinch(tab, first_to_lift)
  expect saved_course(tab).yards == 184 and lengths(tab) == "0 184 0"
  tab.tap("Undo")
  expect (saved_course(tab).end().x, saved_course(tab).end().y) == (30, 76)
}

test "a second finger that lands after a drag has begun doesn't stop the row" {
  set_time_limit(120s)
  first_to_lift = each(1, 2)
  tab = open_river(2870, touch_screen: (390, 800))
  hold(tab, pixels_of(tab, the_row), using: :finger)
  put_down(tab, 2, (110, 100))
  for finger in [first_to_lift, 3 - first_to_lift] { tab.finger_up(finger: finger) }
  expect gauge(tab) == ["675 yards of line", "3 launches"]
}

type Setting = sounding | course_begun | course_finished

fn open_in(setting: Setting) -> BrowserTab {
  tab = open_river(2870, touch_screen: (390, 800))
  if setting != :sounding { tab.tap("2. Steer") }
  if setting == :course_begun { draw(tab, course_a[..4], using: :finger) }
  if setting == :course_finished { draw(tab, course_a, using: :finger) }
  tab
}

// Half are on course A, and the rest are anywhere.
fn any_place(edit rng: random.Rng) -> Place {
  if rng.below(2) == 0 { return course_a[rng.below(course_a.size)] }
  (10 + rng.below(220), 10 + rng.below(130))
}

test "once two fingers are down, nothing is drawn or said until the last of any has lifted" {
  set_time_limit(120s)
  (setting, seed) = (Setting.all[each(0..Setting.all.size)], each(1, 2))
  tab = open_in(setting)
  before = (all_but_the_reading(tab), lengths(tab))

  var rng = random.new(10 * Int(setting) + seed)
  for _ in 0..3 {
    hold(tab, shaky_tap(pixel_of(tab, any_place(edit rng)), edit rng), using: :finger)
    put_down(tab, 2, any_place(edit rng))
    var down: List<Int> = [1, 2]
    for _ in 0..8 {
      finger = 1 + rng.below(3)
      if not down.has(finger) {
        put_down(tab, finger, any_place(edit rng))
        down.push(finger)
      } else if down.size > 1 and rng.below(2) == 0 {
        tab.finger_up(finger: finger)
        down.retain(other => other != finger)
      } else {
        slide(tab, finger, any_place(edit rng))
      }

      expect (all_but_the_reading(tab), lengths(tab)) == before
    }

    if rng.below(3) == 0 {
      tab.cancel_touch()
    } else {
      for finger in down { tab.finger_up(finger: finger) }
    }

    expect (all_but_the_reading(tab), lengths(tab)) == before
  }

  // The next finger draws as usual.
  draw(tab, [(50, 92), (58, 70)], using: :finger)
  expect all_but_the_reading(tab).1 != before.0.1
}

test "a second finger is ignored after a drag that has come back, or one that was refused" {
  set_time_limit(120s)
  tab = open_river(2870, touch_screen: (390, 800))
  hold(tab, pixels_of(tab, [(58, 20), (58, 30)]), using: :finger)
  put_down(tab, 2, (110, 80))
  slide(tab, 2, (110, 100))
  for finger in [2, 1] { tab.finger_up(finger: finger) }
  expect gauge(tab) == ["900 yards of line", "4 launches"]

  hold(tab, pixels_of(tab, [(58, 62), (58, 82), (58, 62)]), using: :finger)
  put_down(tab, 2, (110, 100))
  for finger in [2, 1] { tab.finger_up(finger: finger) }
  expect gauge(tab)[1] == "3 launches"
}

test "a second finger is ignored, and an interrupted touch spends nothing" {
  set_time_limit(120s)
  tab = open_river(1)
  ((x, top), (_, bottom)) = (pixel_of(tab, (30, 60)), pixel_of(tab, (30, 92)))
  tab.finger_down(css(".map"), x, top)
  tab.finger_move(css(".map"), x, bottom)
  tab.finger_down(css(".map"), x + 50.0, top, finger: 2)
  tab.finger_move(css(".map"), x + 90.0, top, finger: 2)
  tab.finger_up(finger: 2)
  expect gauge(tab) == ["740 yards of line", "4 launches"]
  tab.cancel_touch()
  expect gauge(tab) == ["900 yards of line", "4 launches"]
}

test "a press that may yet be a tap is dropped by Escape, and isn't taken over by a second finger" {
  set_time_limit(120s)
  tab = open_river(1)
  tab.click("Plot the course")
  draw(tab, channel(1, 1))
  before = all_but_the_reading(tab)
  (x, y) = pixel_of(tab, channel(1, 1)[10])

  hold(tab, [(x, y)])
  tab.press("escape")
  tab.point_at(css(".map"), x + 40.0, y)
  tab.pointer_up()
  expect all_but_the_reading(tab) == before

  hold(tab, [(x, y)], using: :finger)
  tab.finger_down(css(".map"), x + 50.0, y, finger: 2)
  tab.finger_move(css(".map"), x + 90.0, y, finger: 2)
  for finger in [2, 1] { tab.finger_up(finger: finger) }
  expect all_but_the_reading(tab) == before
}
