// What a tap does, and where a tap ends and a drag begins.
import random
import test_tabs { BrowserTab, css, wait }
import ./playing {
  Pointer, all_but_the_reading, channel, draw, four_rows, gauge, hold, is_marked, let_go,
  open_river, pixel_of, point, reading, reading_at, row, saved_course, shaky_tap, standing,
  stored_courses, the_row, voyage_a,
}
import ./rules/grid { Cell }

with test_tabs

test "a finger that slips six pixels spends nothing, and twenty row from where it went down" {
  set_time_limit(120s)
  tab = open_river(2870, touch_screen: (390, 800))
  (x, y) = pixel_of(tab, (58, 80))
  hold(tab, [(x, y), (x + 6.0, y)], using: :finger)
  tab.finger_up()
  expect gauge(tab) == ["900 yards of line", "4 launches"]

  hold(tab, [(x, y), (x + 20.0, y)], using: :finger)
  tab.finger_up()
  wait(2s)
  expect gauge(tab)[1] == "3 launches"
  expect tab.stored(:local, "logbook")?.contains(`[{"x":58,"y":80},`) == true
}

test "a click near the rowboat that moves a pixel only reads the chart" {
  set_time_limit(120s)
  tab = open_river(2870, touch_screen: (1280, 800))
  row(tab, the_row)
  (x, y) = pixel_of(tab, (58, 102))
  hold(tab, [(x, y), (x + 1.0, y)])
  tab.pointer_up()
  expect gauge(tab) == ["675 yards of line", "3 launches"]
  expect reading(tab) == "13.1 ft, sounded on trip 1."
}

test "on a small phone, no notice comes to cover a tapped figure's reading" {
  set_time_limit(120s)
  tab = open_river(2870, touch_screen: (360, 640))
  draw(tab, the_row, using: :finger)
  wait(3s)
  for (y, expected) in [
    (107, "10.6 ft, sounded on trip 1."),
    (97, "13.2 ft, sounded on trip 1."),
    (87, "4.5 ft, sounded on trip 1."),
    (20, "Dry land."),
  ] {
    draw(tab, [(58, y)], using: :finger)
    expect reading(tab) == expected and tab.count(css(".toast")) == 0
    wait(1s)
  }
}

type Setting = boat_under_way | boat_stopped | no_launch_left | course_begun | later_trip

// Each has some soundings, and its rowboat lies at the end of the row.
fn open_sounding(setting: Setting, width: Int) -> BrowserTab {
  moves = if setting == :later_trip { four_rows() + [voyage_a(:fair)] } else { [] }
  tab = open_river(2870, after: moves, touch_screen: (width, 800))
  if setting == :course_begun {
    tab.click("2. Steer")
    draw(tab, [(50, 92)], using: :finger)
    tab.click("1. Sound")
  }

  if setting == :no_launch_left {
    for x in [25, 35, 45] { draw(tab, [(x, 65), (x, 75)], using: :finger) }
  }

  draw(tab, the_row, using: :finger)
  if setting != :boat_under_way { wait(3s) }
  tab
}

test "no tap while sounding changes anything but the reading" {
  set_time_limit(120s)
  (setting, pointer) = (Setting.all[each(0..Setting.all.size)], each(Pointer.finger, Pointer.mouse))
  tab = open_sounding(setting, if pointer == :finger { 390 } else { 1280 })
  before = all_but_the_reading(tab)

  var rng = random.new(2 * Int(setting) + Int(pointer))
  for i in 0..6 {
    // They go by turns near the rowboat, on open water and anywhere.
    place = match i % 3 {
      0 => (53 + rng.below(11), 102 + rng.below(6))
      1 => (70 + rng.below(60), 85 + rng.below(15))
      else => (5 + rng.below(230), 5 + rng.below(140))
    }

    hold(tab, shaky_tap(pixel_of(tab, place), edit rng), using: pointer)
    expect all_but_the_reading(tab) == before
    let_go(tab, pointer)
    expect all_but_the_reading(tab) == before
  }
}

test "before the first sounding, a tap spends nothing and brings no notice but the hint" {
  set_time_limit(120s)
  tab = open_river(2870, touch_screen: (390, 800))
  var rng = random.new(1)
  for place in [(58, 20), (58, 80), (235, 50)] {
    hold(tab, shaky_tap(pixel_of(tab, place), edit rng), using: :finger)
    tab.finger_up()
    expect gauge(tab) == ["900 yards of line", "4 launches"]
    expect tab.texts(css(".toast")) == ["Press and drag to draw the rowboat’s path. ×"]
    wait(6s)
  }
}

test "a click, or a drag from the land, costs nothing and says what to do" {
  set_time_limit(120s)
  tab = open_river(1)
  draw(tab, [(30, 70), (31, 70)])
  expect tab.is_visible("Press and drag to draw the rowboat’s path.")
  draw(tab, [(30, 5), (30, 70)])
  expect tab.is_visible("That’s dry land. Start on the water.")
  expect gauge(tab) == ["900 yards of line", "4 launches"]
}

const course_is_complete = "The course is complete. To change it, drag from any point on it."

fn open_with_finished_course() -> BrowserTab {
  tab = open_river(2870)
  row(tab, [(55, 52), (55, 98)])
  tab.click("Plot the course")
  draw(tab, channel(2870, 1))
  tab
}

test "a tap beside a finished course reads the chart, and she still sails it after a reload" {
  set_time_limit(120s)
  tab = open_with_finished_course()
  draw(tab, [(50, 99)])
  expect reading(tab) == "A good guess: 13.1 ft." and tab.is_enabled("Cast off")
  tab.reload()
  for button in ["200 bales, needing 9 ft", "Cast off"] { tab.click(button) }
  wait(12s)
  expect tab.is_visible("Safe in port") and standing(tab) == ["1 of 6", "200"]
}

test "far from a finished course, a tap brings no notice, and a drag does" {
  set_time_limit(120s)
  tab = open_with_finished_course()
  finished = stored_courses(tab)
  draw(tab, [(120, 62)])
  expect reading(tab) == "Unknown water." and not tab.is_visible(course_is_complete)
  draw(tab, [(120, 62), (140, 62)])
  expect tab.is_visible(course_is_complete) and stored_courses(tab) == finished
}

test "a finger that slips a little leaves a finished course, and a drag redraws it in one step" {
  set_time_limit(120s)
  tab = open_with_finished_course()
  finished = stored_courses(tab)
  (x, y) = pixel_of(tab, (80, 108))
  tab.finger_down(css(".map"), x, y)
  tab.finger_move(css(".map"), x + 6.0, y)
  tab.finger_up()
  expect tab.is_enabled("Cast off") and stored_courses(tab) == finished

  draw(tab, [(80, 108), (100, 100)])
  expect tab.is_disabled("Cast off") and is_marked(tab, "traffic", (95, 102))
  tab.click("Undo")
  expect tab.is_enabled("Cast off") and stored_courses(tab) == finished
  tab.click("Undo")
  expect tab.is_disabled("Clear") and tab.is_disabled("Undo")
}

test "no tap changes anything but the reading, at either step, while the course is finished" {
  set_time_limit(120s)
  (job, pointer) = (each("1. Sound", "2. Steer"), each(Pointer.finger, Pointer.mouse))
  tab = open_river(1)
  tab.click("Plot the course")
  course = channel(1, 1)
  draw(tab, course)
  tab.click(job)
  before = all_but_the_reading(tab)

  var rng = random.new(if pointer == :finger { 1 } else { 2 })
  for i in 0..12 {
    // Every other tap is on the course or beside it, and the rest are anywhere.
    mark = course[rng.below(course.size)]
    place = if i % 2 == 0 {
      (mark.0, mark.1 - 8 + rng.below(17))
    } else {
      (5 + rng.below(230), 5 + rng.below(140))
    }

    hold(tab, shaky_tap(pixel_of(tab, place), edit rng), using: pointer)
    expect job == "1. Sound" or is_marked(tab, "traffic", course[20])
    let_go(tab, pointer)
    expect all_but_the_reading(tab) == before
  }

  tab.click("2. Steer")
  tab.click("Undo")
  expect tab.is_disabled("Clear") and tab.is_disabled("Undo")
}

test "ten pixels is still a tap, and eleven is a drag even if it comes back" {
  set_time_limit(120s)
  pointer = each(Pointer.finger, Pointer.mouse)
  tab = open_river(1)
  tab.click("Plot the course")
  draw(tab, channel(1, 1))
  (x, y) = pixel_of(tab, channel(1, 1)[10])
  for (down, is_tap) in [(8.0, true), (9.0, false)] {
    hold(tab, [(x, y), (x + 6.0, y + down), (x, y)], using: pointer)
    let_go(tab, pointer)
    expect tab.is_enabled("Cast off") == is_tap
  }
}

test "a mouse's reading goes as it leaves the map, and a finger's stays" {
  set_time_limit(120s)
  tab = open_river(2870)
  row(tab, the_row)
  expect reading_at(tab, (58, 102)) == "13.1 ft, sounded on trip 1."
  tab.hover(css("h1"))
  expect reading(tab) == "Point at the water to read the chart."
  draw(tab, [(58, 102)], using: :finger)
  wait(6s)
  expect reading(tab) == "13.1 ft, sounded on trip 1."
}

test "a right click adds no leg, and a tap on an unfinished course cuts it back to there" {
  set_time_limit(120s)
  tab = open_river(2870)
  tab.click("2. Steer")
  point(tab, (50, 92))
  tab.right_click(css(".map"))
  expect tab.is_disabled("Clear")

  for place in [(30, 76), (50, 92)] { draw(tab, [place]) }
  expect saved_course(tab).yards == 184
  draw(tab, [(30, 76)])
  expect saved_course(tab).yards == 52 and saved_course(tab).end() == Cell { x: 30, y: 76 }
  tab.click("Undo")
  expect saved_course(tab).yards == 184
}
