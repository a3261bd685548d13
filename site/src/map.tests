import test_tabs { css }
import ./playing { color, open_river, reading_at, row }
import ./rules/grid { Cell }
import ./rules/river { River }

with test_tabs

// The tests below take one sounding, at this place.
expect River(1, 1).depth_at(Cell { x: 45, y: 80 }) == 62

test "the chart is blank until it's sounded, and then fades with distance" {
  tab = open_river(1)
  expect color(tab, "wash", (45, 80)).a == 0
  expect reading_at(tab, (45, 80)) == "Unknown water."

  row(tab, [(41, 80), (45, 80)])
  expect reading_at(tab, (45, 80)) == "6.2 ft, sounded on trip 1."
  expect color(tab, "wash", (45, 80)).a > 245
  expect 135 < color(tab, "wash", (45, 71)).a < 150
  expect color(tab, "wash", (45, 61)).a == 0

  // This is really in the channel, but the chart can't know that.
  expect River(1, 1).depth_at(Cell { x: 45, y: 65 }) >= 100
  expect reading_at(tab, (45, 65)) == "A doubtful guess: 6.2 ft."
}

test "water turns red when it's too shallow for the chosen load" {
  tab = open_river(1)
  row(tab, [(41, 80), (45, 80)])
  safe = color(tab, "wash", (45, 80))
  expect safe.b > safe.r and tab.texts(css(".too-shallow")) == ["1", "2", "3", "4"]

  tab.click("130 bales, needing 7 ft")
  risky = color(tab, "wash", (45, 80))
  expect risky.r > risky.b + 60 and tab.count(css(".too-shallow")) == 6
}
