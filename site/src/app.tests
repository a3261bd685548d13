import test_tabs { css, open_tab, wait }
import ./playing { open_river }

test "the page opens on brown water between green banks" with test_tabs {
  set_time_limit(120s)
  tab = open_tab("/")
  wait(100ms)
  map = tab.bounding_box(css(".map"))
  water = tab.color_at(css("#scenery"), map.width / 8.0, map.height / 2.0)
  land = tab.color_at(css("#scenery"), 2.0, map.height * 0.77)
  expect water.r > water.g > water.b
  expect land.g > land.r
}

test "clicking and typing at random breaks nothing" with test_tabs {
  set_time_limit(120s)
  open_river(1).run_random_steps(40)
}
