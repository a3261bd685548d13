import random
import test_tabs { BrowserTab, css, wait }
import ./playing {
  Pointer, all_but_the_reading, channel, draw, gauge, hold, is_marked, let_go, open_river, pixel_of,
  pixels_of, point, reading, row, sail, shaky_tap, standing,
}

with test_tabs

test "the line is counted as it's drawn, and the boat sounds as it goes" {
  set_time_limit(120s)
  tab = open_river(1)
  hold(tab, pixels_of(tab, [(30, 55), (30, 95)]))
  expect gauge(tab) == ["700 yards of line", "4 launches"]
  expect not is_marked(tab, "figures", (30, 55))

  tab.pointer_up()
  wait(750ms)
  expect is_marked(tab, "figures", (30, 55)) and not is_marked(tab, "figures", (30, 95))
  wait(2s)
  expect is_marked(tab, "figures", (30, 95)) and not is_marked(tab, "figures", (36, 95))
  expect gauge(tab) == ["700 yards of line", "3 launches"]
}

test "a click, or a drag from the land, costs nothing and says what to do" {
  set_time_limit(120s)
  tab = open_river(1)
  draw(tab, [(30, 70), (31, 70)])
  expect tab.is_visible("Press and drag to draw the rowboat’s path.")
  draw(tab, [(30, 5), (30, 70)])
  expect tab.is_visible("That’s dry land. Start on the water.")
  expect gauge(tab) == ["900 yards of line", "4 launches"]
}

test "after four launches, made without waiting, the boat can only carry on" {
  set_time_limit(120s)
  tab = open_river(1)
  for x in [25, 35, 45, 55] { draw(tab, [(x, 65), (x, 75)]) }
  draw(tab, [(25, 85), (25, 95)])
  expect tab.is_visible("No launches are left. Drag from the rowboat to carry on.")
  expect gauge(tab) == ["700 yards of line", "0 launches"]
  row(tab, [(57, 77), (65, 75)])
  expect gauge(tab) == ["650 yards of line", "0 launches"]
}

test "a second finger is ignored, and an interrupted touch spends nothing" {
  set_time_limit(120s)
  tab = open_river(1)
  ((x, top), (_, bottom)) = (pixel_of(tab, (30, 60)), pixel_of(tab, (30, 92)))
  tab.finger_down(css(".map"), x, top)
  tab.finger_move(css(".map"), x, bottom)
  tab.finger_down(css(".map"), x + 50.0, top, finger: 2)
  tab.finger_move(css(".map"), x + 90.0, top, finger: 2)
  tab.finger_up(finger: 2)
  expect gauge(tab) == ["740 yards of line", "4 launches"]
  tab.cancel_touch()
  expect gauge(tab) == ["900 yards of line", "4 launches"]
}

test "the keys alone can sound the river and plot a course" {
  set_time_limit(120s)
  tab = open_river(1)
  tab.focus(css(".map"))
  for key in ["shift+right", "space", "shift+right", "shift+down", "down"] { tab.press(key) }
  expect gauge(tab) == ["820 yards of line", "4 launches"]
  tab.press("space")
  expect gauge(tab) == ["820 yards of line", "3 launches"]

  tab.press_in("Plot the course", "enter")
  tab.focus(css(".map"))
  for _ in 0..20 { tab.press("shift+right") }
  expect tab.is_disabled("Clear")
  tab.press("enter")
  expect tab.is_enabled("Clear")
}

test "Escape drops a path that's half drawn, and so does leaving the map" {
  set_time_limit(120s)
  tab = open_river(1)
  hold(tab, pixels_of(tab, [(30, 55), (30, 95)]))
  tab.press("escape")
  tab.pointer_up()
  expect gauge(tab) == ["900 yards of line", "4 launches"]

  for key in ["space", "shift+up"] { tab.press(key) }
  expect gauge(tab) == ["850 yards of line", "4 launches"]
  tab.press("tab")
  expect gauge(tab) == ["900 yards of line", "4 launches"]
}

// Of all the rivers on their first trip, number 6841 has the channel that comes nearest to a shore.
test "a full load can be steered down other rivers by the pointer" {
  set_time_limit(120s)
  number = each(6841, 9999)
  tab = open_river(number)
  tab.click("200 bales, needing 9 ft")
  sail(tab, channel(number, 1))
  expect standing(tab) == ["1 of 6", "200"]
}

test "a full load can be steered to port by the keys" {
  set_time_limit(120s)
  tab = open_river(2870)
  tab.click("Plot the course")
  tab.press_in(css(".map"), "4")
  var y = 75
  for (_, wanted) in channel(2870, 1)[1..] {
    tab.press("shift+right")
    presses = (wanted - y) / 2
    for _ in 0..presses.abs() {
      tab.press(if presses > 0 { "down" } else { "up" })
    }

    y += 2 * presses
    tab.press("space")
  }

  tab.press_in("Cast off", "enter")
  wait(10s)
  expect standing(tab) == ["1 of 6", "200"]
}

const course_is_complete = "The course is complete. To change it, drag from any point on it."

fn open_with_finished_course() -> BrowserTab {
  tab = open_river(2870)
  row(tab, [(55, 52), (55, 98)])
  tab.click("Plot the course")
  draw(tab, channel(2870, 1))
  tab
}

test "a tap beside a finished course reads the chart, and she still sails it after a reload" {
  set_time_limit(120s)
  tab = open_with_finished_course()
  draw(tab, [(50, 99)])
  expect reading(tab) == "A good guess: 13.1 ft." and tab.is_enabled("Cast off")
  tab.reload()
  for button in ["200 bales, needing 9 ft", "Cast off"] { tab.click(button) }
  wait(12s)
  expect tab.is_visible("Safe in port") and standing(tab) == ["1 of 6", "200"]
}

test "far from a finished course, a tap brings no notice, and a drag does" {
  set_time_limit(120s)
  tab = open_with_finished_course()
  finished = tab.stored(:local, "drafts")
  draw(tab, [(120, 62)])
  expect reading(tab) == "Unknown water." and not tab.is_visible(course_is_complete)
  draw(tab, [(120, 62), (140, 62)])
  expect tab.is_visible(course_is_complete) and tab.stored(:local, "drafts") == finished
}

test "a finger that slips a little leaves a finished course, and a drag redraws it in one step" {
  set_time_limit(120s)
  tab = open_with_finished_course()
  finished = tab.stored(:local, "drafts")
  (x, y) = pixel_of(tab, (80, 108))
  tab.finger_down(css(".map"), x, y)
  tab.finger_move(css(".map"), x + 6.0, y)
  tab.finger_up()
  expect tab.is_enabled("Cast off") and tab.stored(:local, "drafts") == finished

  draw(tab, [(80, 108), (100, 100)])
  expect tab.is_disabled("Cast off") and is_marked(tab, "traffic", (95, 102))
  tab.click("Undo")
  expect tab.is_enabled("Cast off") and tab.stored(:local, "drafts") == finished
  tab.click("Undo")
  expect tab.is_disabled("Clear") and tab.is_disabled("Undo")
}

test "no tap changes anything but the reading, at either step, while the course is finished" {
  set_time_limit(120s)
  (job, pointer) = (each("1. Sound", "2. Steer"), each(Pointer.finger, Pointer.mouse))
  tab = open_river(1)
  tab.click("Plot the course")
  course = channel(1, 1)
  draw(tab, course)
  tab.click(job)
  before = all_but_the_reading(tab)

  var rng = random.new(if pointer == :finger { 1 } else { 2 })
  for i in 0..12 {
    // Every other tap is on the course or beside it, and the rest are anywhere.
    mark = course[rng.below(course.size)]
    place = if i % 2 == 0 {
      (mark.0, mark.1 - 8 + rng.below(17))
    } else {
      (5 + rng.below(230), 5 + rng.below(140))
    }

    hold(tab, shaky_tap(pixel_of(tab, place), edit rng), using: pointer)
    expect job == "1. Sound" or is_marked(tab, "traffic", course[20])
    let_go(tab, pointer)
    expect all_but_the_reading(tab) == before
  }

  tab.click("2. Steer")
  tab.click("Undo")
  expect tab.is_disabled("Clear") and tab.is_disabled("Undo")
}

test "ten pixels is still a tap, and eleven is a drag even if it comes back" {
  set_time_limit(120s)
  pointer = each(Pointer.finger, Pointer.mouse)
  tab = open_river(1)
  tab.click("Plot the course")
  draw(tab, channel(1, 1))
  (x, y) = pixel_of(tab, channel(1, 1)[10])
  for (down, is_tap) in [(8.0, true), (9.0, false)] {
    hold(tab, [(x, y), (x + 6.0, y + down), (x, y)], using: pointer)
    let_go(tab, pointer)
    expect tab.is_enabled("Cast off") == is_tap
  }
}

test "a press that may yet be a tap is dropped by Escape, and isn't taken over by a second finger" {
  set_time_limit(120s)
  tab = open_river(1)
  tab.click("Plot the course")
  draw(tab, channel(1, 1))
  before = all_but_the_reading(tab)
  (x, y) = pixel_of(tab, channel(1, 1)[10])

  hold(tab, [(x, y)])
  tab.press("escape")
  tab.point_at(css(".map"), x + 40.0, y)
  tab.pointer_up()
  expect all_but_the_reading(tab) == before

  hold(tab, [(x, y)], using: :finger)
  tab.finger_down(css(".map"), x + 50.0, y, finger: 2)
  tab.finger_move(css(".map"), x + 90.0, y, finger: 2)
  for finger in [2, 1] { tab.finger_up(finger: finger) }
  expect all_but_the_reading(tab) == before
}

test "with a finished course, a drag still rows from where it went down, though the boat stops" {
  set_time_limit(120s)
  tab = open_river(1)
  tab.click("Plot the course")
  draw(tab, channel(1, 1))
  tab.click("1. Sound")
  draw(tab, [(25, 70), (25, 71), (25, 80)])
  expect gauge(tab) == ["850 yards of line", "3 launches"]

  hold(tab, pixels_of(tab, [(40, 70)]))
  wait(1s)
  point(tab, (40, 80))
  tab.pointer_up()
  expect gauge(tab) == ["800 yards of line", "2 launches"]
}
