import test_tabs { css, wait }
import ./playing {
  channel, color, draw, gauge, is_marked, open_river, reading_at, row, sail, standing,
}

with test_tabs

test "a trip down the channel lands its cargo, but not before she's seen to arrive" {
  set_time_limit(120s)
  tab = open_river(1)
  tab.click("200 bales, needing 9 ft")
  tab.click("Plot the course")
  expect tab.is_disabled("Cast off")
  draw(tab, channel(1, 1))
  tab.double_click("Cast off")
  wait(4s)
  expect tab.is_visible("Under way") and standing(tab) == ["1 of 6", "0"]
  wait(6s)
  expect tab.is_visible("200 bales are landed at Port Clemens.")
    and standing(tab) == ["1 of 6", "200"]
  tab.click("Begin trip 2")
  expect standing(tab) == ["2 of 6", "200"]
}

test "a sounding of 6.2 feet stops a steamer that needs 7, and is fainter on the next trip" {
  set_time_limit(120s)
  tab = open_river(1)
  row(tab, [(41, 80), (45, 80)])
  tab.click("130 bales, needing 7 ft")
  sail(tab, [(20, 75), (45, 80)] + channel(1, 1)[4..])
  expect tab.is_visible(
    "She found less than 7 ft of water. All 130 bales go overboard to float her."
  )

  tab.click("Begin trip 2")
  expect standing(tab) == ["2 of 6", "0"] and gauge(tab) == ["900 yards of line", "4 launches"]
  expect reading_at(tab, (45, 80)) == "6.2 ft, sounded on trip 1."
  expect 165 < color(tab, "wash", (45, 80)).a < 185
}

test "the player can go back to sounding until the line runs out" {
  set_time_limit(120s)
  tab = open_river(1)
  tab.click("Plot the course")
  draw(tab, [(60, 75)])
  tab.click("1. Sound")
  draw(tab, List.filled_by(8, i => (30, 55 + 40 * (i % 2))))
  expect gauge(tab) == ["0 yards of line", "3 launches"]
  wait(8s)
  expect tab.is_disabled("1. Sound") and tab.is_enabled("Clear")
}

test "a double click on one button doesn't press the one that replaces it" {
  set_time_limit(120s)
  tab = open_river(1)
  tab.click("Plot the course")
  draw(tab, channel(1, 1))
  tab.click("1. Sound")
  tab.double_click("Plot the course")
  expect tab.is_enabled("Cast off")
}

test "nothing that's drawn or pressed once she has cast off changes this trip or the next" {
  set_time_limit(120s)
  tab = open_river(1)
  tab.click("Plot the course")
  draw(tab, channel(1, 1))
  tab.click("Cast off")
  for heading in ["Under way", "Safe in port"] {
    draw(tab, [(22, 75), (22, 98)])
    for key in ["4", "ctrl+z", "shift+down", "space"] { tab.press_in(css(".map"), key) }
    expect tab.is_visible(heading)
    expect is_marked(tab, "traffic", channel(1, 1)[15]) and not is_marked(tab, "traffic", (22, 96))
    wait(10s)
  }

  tab.click("Begin trip 2")
  expect standing(tab) == ["2 of 6", "80"]
  expect tab.attribute("80 bales, needing 5 ft", "aria-pressed") == "true"
}

test "the chosen load is kept for the next trip" {
  set_time_limit(120s)
  tab = open_river(1)
  tab.click("40 bales, needing 3 ft")
  sail(tab, channel(1, 1))
  tab.click("Begin trip 2")
  expect tab.attribute("40 bales, needing 3 ft", "aria-pressed") == "true"
}
