import test_tabs { BrowserTab, css, open_tab, wait }
import ./playing { color, gauge, lengths, open_river, reading, reading_at }

test "the page opens on brown water between green banks" with test_tabs {
  set_time_limit(120s)
  tab = open_tab("/")
  wait(100ms)
  map = tab.bounding_box(css(".map"))
  water = tab.color_at(css("#scenery"), map.width / 8.0, map.height / 2.0)
  land = tab.color_at(css("#scenery"), 2.0, map.height * 0.77)
  expect water.r > water.g > water.b
  expect land.g > land.r
}

fn press_each(tab: BrowserTab, presses: [(Str, Int)]) {
  for (key, times) in presses {
    for _ in 0..times { tab.press(key) }
  }
}

test "README.md's example goes as it's shown" with test_tabs {
  set_time_limit(120s)
  tab = open_river(2870)
  expect tab.is_visible("The Little Sassafras, river no. 2870")
  press_each(tab, [("tab", 5), ("shift+right", 4), ("shift+up", 1), ("space", 1)])
  press_each(tab, [("shift+down", 4), ("space", 1)])
  wait(3s)
  expect gauge(tab)[0] == "700 yards of line" and reading(tab) == "12.8 ft, sounded on trip 1."

  tab.click("Plot the course")
  press_each(tab, [("shift+tab", 2), ("space", 1), ("shift+right", 3), ("space", 1)])
  press_each(tab, [("shift+right", 10), ("shift+up", 5), ("space", 1)])
  press_each(tab, [("shift+right", 4), ("space", 1)])
  expect lengths(tab) == "0 1,091 99"

  for label in ["80 bales, needing 5 ft", "Cast off"] { tab.click(label) }
  wait(12s)
  expect tab.is_visible("80 bales are landed at Port Amity.")
  bar = color(tab, "wash", (60, 80))
  expect reading_at(tab, (60, 80)).starts_with("2.") and bar.r > bar.b + 60
}

test "clicking and typing at random breaks nothing" with test_tabs {
  set_time_limit(120s)
  open_river(1).run_random_steps(40)
}
