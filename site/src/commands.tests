import test_tabs { BrowserTab, css, wait }
import ./playing { channel, down_the_channel, draw, gauge, logbook_of, open_river, store }

with test_tabs

test "leaving a season that's under way is asked about first" {
  set_time_limit(120s)
  tab = open_river(1)
  draw(tab, [(30, 55), (30, 95)])
  tab.click("New river")
  tab.click("Stay")
  expect gauge(tab) == ["700 yards of line", "3 launches"]
  tab.click("New river")
  tab.click("Leave")
  expect gauge(tab) == ["900 yards of line", "4 launches"] and tab.address() != "/?river=1"
}

test "leaving is asked about while she's on her last voyage" {
  set_time_limit(120s)
  tab = open_river(1)
  store(tab, logbook_of(1, down_the_channel(1, 5, :full)))
  tab.click("2. Steer")
  draw(tab, channel(1, 6))
  tab.click("Cast off")
  tab.click("New river")
  expect tab.is_visible("Leave this river?")
}

fn is_asked_before_leaving(tab: BrowserTab) -> Bool {
  tab.click("New river")
  is_asked = tab.is_visible("Leave this river?")
  if is_asked { tab.click("Stay") }
  is_asked
}

test "leaving is asked about at each step from the first stroke until the review" {
  set_time_limit(120s)
  trips_made = each(0, 5)
  tab = open_river(2)
  expect not is_asked_before_leaving(tab)

  store(tab, logbook_of(1, down_the_channel(1, trips_made, :full)))
  tab.visit("/?river=1")
  tab.click("2. Steer")
  draw(tab, channel(1, trips_made + 1))
  expect is_asked_before_leaving(tab)
  tab.click("Cast off")
  for heading in ["Under way", "Safe in port"] {
    expect tab.is_visible(heading) and is_asked_before_leaving(tab)
    wait(10s)
  }

  tab.click(if trips_made == 5 { "See what the river hid" } else { "Begin trip 2" })
  expect is_asked_before_leaving(tab) == (trips_made < 5)
}

test "the link names this river, and the guide opens and closes" {
  set_time_limit(120s)
  tab = open_river(42)
  tab.click("Copy a link to this river")
  expect tab.copied()?.ends_with("/?river=42") == true
  tab.press("?")
  expect tab.has_text(css(".help"), "creep 30 yards downstream")
  expect ["Allow for the creep", "Clear is no promise"].all(it => tab.has_text(css(".help"), it))
  expect ["Least water", "Could carry", "dashes"].all(it => tab.has_text(css(".help"), it))
  tab.press("escape")
  expect tab.count(css(".help")) == 0
}

test "the keys change the load and the course, but not once she has cast off" {
  set_time_limit(120s)
  tab = open_river(1)
  tab.click("Plot the course")
  draw(tab, channel(1, 1))
  tab.click("Clear")
  for key in ["ctrl+z", "3"] { tab.press(key) }
  tab.click("Cast off")
  for key in ["ctrl+z", "1"] { tab.press(key) }
  expect tab.is_visible("She carries 130 bales, and needs 7 ft of water all the way.")
  expect tab.count(css(".too-shallow")) == 6
}

test "muting is remembered" {
  set_time_limit(120s)
  tab = open_river(1)
  tab.click("Mute")
  tab.reload()
  tab.click("Unmute")
  expect tab.is_visible("Mute")
}
