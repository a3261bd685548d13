// The keys can do on the map all that a pointer can.
import test_tabs { BrowserTab, css, wait }
import ./playing {
  channel, draw, gauge, hold, open_river, open_with_course_a, pixels_of, row, saved_course,
  standing, the_row,
}
import ./rules/grid { Cell }

with test_tabs

test "the keys alone can sound the river and plot a course" {
  set_time_limit(120s)
  tab = open_river(1)
  tab.focus(css(".map"))
  for key in ["shift+right", "space", "shift+right", "shift+down", "down"] { tab.press(key) }
  expect gauge(tab) == ["820 yards of line", "4 launches"]
  tab.press("space")
  expect gauge(tab) == ["820 yards of line", "3 launches"]

  tab.press_in("Plot the course", "enter")
  tab.focus(css(".map"))
  for _ in 0..20 { tab.press("shift+right") }
  expect tab.is_disabled("Clear")
  tab.press("enter")
  expect tab.is_enabled("Clear")
}

test "a full load can be steered to port by the keys" {
  set_time_limit(120s)
  tab = open_river(2870)
  tab.click("Plot the course")
  tab.press_in(css(".map"), "4")
  var y = 75
  for (_, wanted) in channel(2870, 1)[1..] {
    tab.press("shift+right")
    presses = (wanted - y) / 2
    for _ in 0..presses.abs() {
      tab.press(if presses > 0 { "down" } else { "up" })
    }

    y += 2 * presses
    tab.press("space")
  }

  tab.press_in("Cast off", "enter")
  wait(10s)
  expect standing(tab) == ["1 of 6", "200"]
}

test "a key's mark on the end leaves the course finished" {
  set_time_limit(120s)
  tab = open_with_course_a(1280, 800)
  finished = saved_course(tab)
  for key in ["space", "right", "enter"] { tab.press_in(css(".map"), key) }
  expect saved_course(tab) == finished and tab.is_enabled("Cast off")
}

test "Escape drops a path that's half drawn, and so does leaving the map" {
  set_time_limit(120s)
  tab = open_river(1)
  hold(tab, pixels_of(tab, [(30, 55), (30, 95)]))
  tab.press("escape")
  tab.pointer_up()
  expect gauge(tab) == ["900 yards of line", "4 launches"]

  for key in ["space", "shift+up"] { tab.press(key) }
  expect gauge(tab) == ["850 yards of line", "4 launches"]
  tab.press("tab")
  expect gauge(tab) == ["900 yards of line", "4 launches"]
}

test "a click drops the keys' path" {
  set_time_limit(120s)
  tab = open_river(2870)
  row(tab, the_row)
  for key in ["space", "shift+right"] { tab.press_in(css(".map"), key) }
  expect gauge(tab)[0] == "625 yards of line"
  draw(tab, [(120, 90)])
  expect gauge(tab) == ["675 yards of line", "3 launches"]
}

// The course's end and its yards, once these keys have been pressed to steer.
fn steer_by(tab: BrowserTab, keys: [Str]) -> (Cell, Int) {
  tab.click("2. Steer")
  for key in keys { tab.press_in(css(".map"), key) }
  (saved_course(tab).end(), saved_course(tab).yards)
}

test "an arrow with Alt or Ctrl doesn't move the pencil" {
  set_time_limit(120s)
  expect steer_by(open_river(2870), ["shift+right", "alt+right", "ctrl+right", "space"])
    == (Cell { x: 30, y: 75 }, 50)
}

test "on the turned map, the arrows go the way that they point on the screen" {
  set_time_limit(120s)
  tab = open_river(2870, touch_screen: (390, 800))
  expect steer_by(tab, ["shift+down", "shift+down", "shift+left", "space"])
    == (Cell { x: 40, y: 85 }, 120)
}
