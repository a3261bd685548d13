import test_tabs { css }
import ./playing { channel, draw, gauge, open_river }

with test_tabs

test "leaving a season that's under way is asked about first" {
  set_time_limit(120s)
  tab = open_river(1)
  draw(tab, [(30, 55), (30, 95)])
  tab.click("New river")
  tab.click("Stay")
  expect gauge(tab) == ["700 yards of line", "3 launches"]
  tab.click("New river")
  tab.click("Leave")
  expect gauge(tab) == ["900 yards of line", "4 launches"] and tab.address() != "/?river=1"
}

test "leaving is asked about while she's on her last voyage" {
  set_time_limit(120s)
  tab = open_river(1)
  tab.store(:local, "logbook", playing.logbook_after(5))
  tab.click("2. Steer")
  draw(tab, channel(1, 6))
  tab.click("Cast off")
  tab.click("New river")
  expect tab.is_visible("Leave this river?")
}

test "the link names this river, and the guide opens and closes" {
  set_time_limit(120s)
  tab = open_river(42)
  tab.click("Copy a link to this river")
  expect tab.copied()?.ends_with("/?river=42") == true
  tab.press("?")
  expect tab.has_text(css(".help"), "creep 30 yards downstream")
  tab.press("escape")
  expect tab.count(css(".help")) == 0
}

test "the keys change the load and the course, but not once she has cast off" {
  set_time_limit(120s)
  tab = open_river(1)
  tab.click("Plot the course")
  draw(tab, channel(1, 1))
  tab.click("Clear")
  for key in ["ctrl+z", "3"] { tab.press(key) }
  tab.click("Cast off")
  for key in ["ctrl+z", "1"] { tab.press(key) }
  expect tab.is_visible("She carries 130 bales, and needs 7 ft of water all the way.")
  expect tab.count(css(".too-shallow")) == 6
}

test "muting is remembered" {
  set_time_limit(120s)
  tab = open_river(1)
  tab.click("Mute")
  tab.reload()
  tab.click("Unmute")
  expect tab.is_visible("Mute")
}
