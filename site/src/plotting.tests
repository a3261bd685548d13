import test_tabs
import ./playing { channel, draw, is_marked, open_river, sail }

with test_tabs

test "a course can be clicked out, redrawn from its middle, undone and cleared" {
  set_time_limit(120s)
  tab = open_river(1)
  tab.click("Plot the course")
  expect tab.is_disabled("Undo") and tab.is_disabled("Clear") and tab.is_disabled("Last course")
  draw(tab, [(60, 75)])
  expect is_marked(tab, "traffic", (55, 75))
  draw(tab, [(40, 75), (40, 90)])
  expect is_marked(tab, "traffic", (40, 85)) and not is_marked(tab, "traffic", (55, 75))
  tab.click("Undo")
  expect is_marked(tab, "traffic", (55, 75)) and not is_marked(tab, "traffic", (40, 85))
  tab.click("Clear")
  expect not is_marked(tab, "traffic", (55, 75))
}

test "a new trip starts with no course, and can take the last one" {
  set_time_limit(120s)
  tab = open_river(1)
  sail(tab, channel(1, 1))
  tab.click("Begin trip 2")
  tab.click("Plot the course")
  expect tab.is_disabled("Cast off") and tab.is_disabled("Undo")
  tab.click("Last course")
  draw(tab, [(30, 95), (40, 95)])
  expect tab.is_visible("The course is complete. To change it, drag from any point on it.")
  expect tab.is_enabled("Cast off")
}

test "a course that wanders runs out of wood, and says so" {
  set_time_limit(120s)
  tab = open_river(1)
  tab.click("Plot the course")
  draw(tab, List.filled_by(17, i => (30, 55 + 40 * (i % 2))))
  expect tab.is_visible("She hasn’t the wood for so long a course. Undo it, or clear it.")
}
