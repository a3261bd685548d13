// While sounding, a tap only reads the chart.
import random
import test_tabs { BrowserTab, css, wait }
import ./playing {
  Pointer, all_but_the_reading, draw, four_rows, gauge, hold, let_go, open_river, pixel_of, reading,
  row, shaky_tap, the_row, voyage_a,
}

with test_tabs

test "a finger that slips six pixels spends nothing, and twenty row from where it went down" {
  set_time_limit(120s)
  tab = open_river(2870, touch_screen: (390, 800))
  (x, y) = pixel_of(tab, (58, 80))
  hold(tab, [(x, y), (x + 6.0, y)], using: :finger)
  tab.finger_up()
  expect gauge(tab) == ["900 yards of line", "4 launches"]

  hold(tab, [(x, y), (x + 20.0, y)], using: :finger)
  tab.finger_up()
  wait(2s)
  expect gauge(tab)[1] == "3 launches"
  expect tab.stored(:local, "logbook")?.contains(`[{"x":58,"y":80},`) == true
}

test "a click near the rowboat that moves a pixel only reads the chart" {
  set_time_limit(120s)
  tab = open_river(2870, touch_screen: (1280, 800))
  row(tab, the_row)
  (x, y) = pixel_of(tab, (58, 102))
  hold(tab, [(x, y), (x + 1.0, y)])
  tab.pointer_up()
  expect gauge(tab) == ["675 yards of line", "3 launches"]
  expect reading(tab) == "13.1 ft, sounded on trip 1."
}

test "on a small phone, no notice comes to cover a tapped figure's reading" {
  set_time_limit(120s)
  tab = open_river(2870, touch_screen: (360, 640))
  draw(tab, the_row, using: :finger)
  wait(3s)
  for (y, expected) in [
    (107, "10.6 ft, sounded on trip 1."),
    (97, "13.2 ft, sounded on trip 1."),
    (87, "4.5 ft, sounded on trip 1."),
    (20, "Dry land."),
  ] {
    draw(tab, [(58, y)], using: :finger)
    expect reading(tab) == expected and tab.count(css(".toast")) == 0
    wait(1s)
  }
}

type Setting = boat_under_way | boat_stopped | no_launch_left | course_begun | later_trip

// Each has some soundings, and its rowboat lies at the end of the row.
fn open_sounding(setting: Setting, width: Int) -> BrowserTab {
  moves = if setting == :later_trip { four_rows() + [voyage_a(:fair)] } else { [] }
  tab = open_river(2870, after: moves, touch_screen: (width, 800))
  if setting == :course_begun {
    tab.click("2. Steer")
    draw(tab, [(50, 92)], using: :finger)
    tab.click("1. Sound")
  }

  if setting == :no_launch_left {
    for x in [25, 35, 45] { draw(tab, [(x, 65), (x, 75)], using: :finger) }
  }

  draw(tab, the_row, using: :finger)
  if setting != :boat_under_way { wait(3s) }
  tab
}

test "no tap while sounding changes anything but the reading" {
  set_time_limit(120s)
  (setting, pointer) = (Setting.all[each(0..Setting.all.size)], each(Pointer.finger, Pointer.mouse))
  tab = open_sounding(setting, if pointer == :finger { 390 } else { 1280 })
  before = all_but_the_reading(tab)

  var rng = random.new(2 * Int(setting) + Int(pointer))
  for i in 0..6 {
    // They go by turns near the rowboat, on open water and anywhere.
    place = match i % 3 {
      0 => (53 + rng.below(11), 102 + rng.below(6))
      1 => (70 + rng.below(60), 85 + rng.below(15))
      else => (5 + rng.below(230), 5 + rng.below(140))
    }

    hold(tab, shaky_tap(pixel_of(tab, place), edit rng), using: pointer)
    expect all_but_the_reading(tab) == before
    let_go(tab, pointer)
    expect all_but_the_reading(tab) == before
  }
}

test "before the first sounding, a tap spends nothing and brings no notice but the hint" {
  set_time_limit(120s)
  tab = open_river(2870, touch_screen: (390, 800))
  var rng = random.new(1)
  for place in [(58, 20), (58, 80), (235, 50)] {
    hold(tab, shaky_tap(pixel_of(tab, place), edit rng), using: :finger)
    tab.finger_up()
    expect gauge(tab) == ["900 yards of line", "4 launches"]
    expect tab.texts(css(".toast")) == ["Press and drag to draw the rowboat’s path. ×"]
    wait(6s)
  }
}
