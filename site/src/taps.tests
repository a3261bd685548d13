// While sounding, a tap only reads the chart.
import random
import test_tabs { BrowserTab, css, wait }
import ./playing {
  all_but_the_reading, four_rows, gauge, hold, let_go, open_river, pixel_of, row, shaky_tap,
  the_row, touch, voyage_a,
}

with test_tabs

fn reading(tab: BrowserTab) -> Text { tab.texts(css(".reading")).join("") }

test "a finger that slips six pixels spends nothing, and twenty row from where it went down" {
  set_time_limit(120s)
  tab = open_river(2870, touch_screen: (390, 800))
  (x, y) = pixel_of(tab, (58, 80))
  hold(tab, [(x, y), (x + 6.0, y)], true)
  tab.finger_up()
  expect gauge(tab) == ["900 yards of line", "4 launches"]

  hold(tab, [(x, y), (x + 20.0, y)], true)
  tab.finger_up()
  wait(2s)
  expect gauge(tab)[1] == "3 launches"
  expect tab.stored(:local, "logbook")?.contains(`[{"x":58,"y":80},`) == true
}

test "a click near the rowboat that moves a pixel only reads the chart" {
  set_time_limit(120s)
  tab = open_river(2870, touch_screen: (1280, 800))
  row(tab, the_row)
  (x, y) = pixel_of(tab, (58, 102))
  hold(tab, [(x, y), (x + 1.0, y)], false)
  tab.pointer_up()
  expect gauge(tab) == ["675 yards of line", "3 launches"]
  expect reading(tab) == "13.1 ft, sounded on trip 1."
}

test "on a small phone, no notice comes to cover a tapped figure's reading" {
  set_time_limit(120s)
  tab = open_river(2870, touch_screen: (360, 640))
  touch(tab, the_row)
  wait(3s)
  for (y, expected) in [
    (107, "10.6 ft, sounded on trip 1."),
    (97, "13.2 ft, sounded on trip 1."),
    (87, "4.5 ft, sounded on trip 1."),
    (20, "Dry land."),
  ] {
    touch(tab, [(58, y)])
    expect reading(tab) == expected and tab.count(css(".toast")) == 0
    wait(1s)
  }
}

type Setting = boat_under_way | boat_stopped | no_launch_left | course_begun | later_trip

// Each has some soundings, and its rowboat lies at the end of the row.
fn open_sounding(setting: Setting, is_phone: Bool) -> BrowserTab {
  moves = if setting == :later_trip { four_rows() + [voyage_a(:fair)] } else { [] }
  tab = open_river(2870, after: moves, touch_screen: (if is_phone { 390 } else { 1280 }, 800))
  if setting == :course_begun {
    tab.click("2. Steer")
    touch(tab, [(50, 92)])
    tab.click("1. Sound")
  }

  if setting == :no_launch_left {
    for x in [25, 35, 45] { touch(tab, [(x, 65), (x, 75)]) }
  }

  touch(tab, the_row)
  if setting != :boat_under_way { wait(3s) }
  tab
}

test "no tap while sounding changes anything but the reading" {
  set_time_limit(120s)
  (setting, is_finger) = (Setting.all[each(0..Setting.all.size)], each(true, false))
  tab = open_sounding(setting, is_finger)
  before = all_but_the_reading(tab)

  var rng = random.new(2 * Int(setting) + if is_finger { 1 } else { 0 })
  for i in 0..6 {
    // They go by turns near the rowboat, on open water and anywhere.
    place = match i % 3 {
      0 => (53 + rng.below(11), 102 + rng.below(6))
      1 => (70 + rng.below(60), 85 + rng.below(15))
      else => (5 + rng.below(230), 5 + rng.below(140))
    }

    hold(tab, shaky_tap(pixel_of(tab, place), edit rng), is_finger)
    expect all_but_the_reading(tab) == before
    let_go(tab, is_finger)
    expect all_but_the_reading(tab) == before
  }
}

test "before the first sounding, a tap spends nothing and brings no notice but the hint" {
  set_time_limit(120s)
  tab = open_river(2870, touch_screen: (390, 800))
  var rng = random.new(1)
  for place in [(58, 20), (58, 80), (235, 50)] {
    hold(tab, shaky_tap(pixel_of(tab, place), edit rng), true)
    tab.finger_up()
    expect gauge(tab) == ["900 yards of line", "4 launches"]
    expect tab.texts(css(".toast")) == ["Press and drag to draw the rowboat’s path. ×"]
    wait(6s)
  }
}
