import test_tabs { css, open_tab, wait }
import ./playing { open_river }

test "the page opens on brown water between green banks" with test_tabs {
  set_time_limit(120s)
  tab = open_tab("/")
  wait(100ms)
  map = tab.bounding_box(css(".map"))
  water = tab.color_at(css("#scenery"), map.width / 8.0, map.height / 2.0)
  land = tab.color_at(css("#scenery"), 2.0, map.height * 0.77)
  expect water.r > water.g > water.b
  expect land.g > land.r
}

test "on a phone the river runs downward, and is sounded where the finger goes" with test_tabs {
  set_time_limit(120s)
  tab = open_river(1)
  tab.resize(360, 740)
  wait(500ms)
  expect not tab.overflows_horizontally(css("html"))
    and not tab.overflows_horizontally(css(".helm"))

  // This ends in column 45 and row 80, which is 6.2 feet deep.
  cell = tab.bounding_box(css(".map")).height / 240.0
  (x, y) = (69.5 * cell, 45.5 * cell)
  tab.finger_down(css(".map"), x, y - 24.0 * cell)
  tab.finger_move(css(".map"), x, y)
  tab.finger_up()
  wait(2s)
  expect tab.is_visible("6.2 ft, sounded on trip 1.")
  expect tab.color_at(css("#wash"), x, y).a > 245
    and tab.color_at(css("#wash"), x + 20.0 * cell, y).a == 0

  tab.press_in(css(".map"), "shift+down")
  expect tab.has_text(css(".reading"), "A fair guess")
  tab.press("shift+up")
  tab.press("shift+up")
  expect tab.has_text(css(".reading"), "sounded on trip 1")
}

test "clicking and typing at random breaks nothing" with test_tabs {
  set_time_limit(120s)
  open_river(1).run_random_steps(40)
}
