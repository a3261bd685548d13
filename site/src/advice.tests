import test_tabs { BrowserTab, TestColor, css, wait }
import ./playing {
  Place, color, creep_switch, draw, four_rows, hold, lengths, open_river, pixel_of, pixels_of,
  reading_at, row, row_starts, stored_courses, stored_logbook, tap_out_course_a, voyage_a,
}
import ./rules/grid { Cell }
import ./rules/logbook { replay }
import ./rules/steamer { Load }

with test_tabs

fn least(tab: BrowserTab) -> Text { tab.texts(css(".least p")).join("") }

fn marked_loads(tab: BrowserTab) -> List<Text> { tab.texts(css(".loads .marked:has(svg) b")) }

const no_least = "No least depth is charted."

test "with no soundings, the whole course is unsure" {
  set_time_limit(120s)
  tab = open_river(2870)
  expect tab.count(css(".advice")) == 0
  tap_out_course_a(tab)
  expect tab.texts(css(".lengths dt")) == ["Shoal", "Unsure", "Clear"]
  expect lengths(tab) == "0 1,208 0" and least(tab) == no_least and marked_loads(tab) == []
  expect tab.is_visible("No shoal is charted for any load.")
}

test "the check follows the load, doesn't stop her casting off, and stays through her voyage" {
  set_time_limit(120s)
  tab = open_river(2870)
  for (x, y) in row_starts { row(tab, [(x, y), (x, y + 45)]) }
  tap_out_course_a(tab)
  for _ in 0..2 {
    for (key, expected) in [("2", "0 794 414"), ("3", "19 775 414"), ("4", "50 751 407")] {
      tab.press(key)
      expect lengths(tab) == expected and least(tab) == "Least charted depth: 6.5 ft"
      expect marked_loads(tab) == ["130", "200"]
    }

    tab.click(creep_switch)
  }

  tab.click("Cast off")
  for heading in ["Under way", "Safe in port"] {
    expect tab.is_visible(heading) and lengths(tab) == "50 751 407"
    expect tab.is_visible("Shoal for 130 and 200 bales.")
    wait(10s)
  }
}

test "an unfinished course is checked as it's drawn, dropped and undone" {
  set_time_limit(120s)
  tab = open_river(2870, after: four_rows())
  for label in ["2. Steer", "40 bales, needing 3 ft"] { tab.click(label) }
  hold(tab, pixels_of(tab, [(70, 80)]))
  expect lengths(tab) == "42 171 47"
  tab.press("escape")
  tab.pointer_up()
  expect lengths(tab) == "0 0 0"

  draw(tab, [(70, 80)])
  expect lengths(tab) == "42 171 47" and least(tab) == "Least charted depth: 2.6 ft"
  expect marked_loads(tab) == ["40", "80", "130", "200"]
  expect tab.is_visible("Shoal for 40, 80, 130 and 200 bales.")
  tab.click("Undo")
  expect lengths(tab) == "0 0 0" and least(tab) == no_least and marked_loads(tab) == []
}

test "the check follows a sounding that's taken in another tab" {
  set_time_limit(120s)
  (tab, other) = (open_river(2870), open_river(2870))
  tab.click("2. Steer")
  draw(tab, [(70, 80)])
  expect least(tab) == no_least
  draw(other, [(58, 62), (58, 107)])
  expect least(tab) == "Least charted depth: 2.6 ft"
}

test "allowing for the creep shows a shoal on trip 3, and she grounds either way" {
  set_time_limit(120s)
  tab = open_river(2870, after: four_rows() + [voyage_a(:full), voyage_a(:light)])
  for label in ["2. Steer", "Last course", "200 bales, needing 9 ft"] { tab.click(label) }
  expect lengths(tab) == "0 1,184 24" and least(tab) == "Least charted depth: 11.3 ft"
  expect marked_loads(tab) == []

  tab.click(creep_switch)
  expect lengths(tab) == "45 1,148 15" and least(tab) == "Least charted depth: 7.1 ft"
  expect marked_loads(tab) == ["200"] and tab.is_visible("Shoal for 200 bales.")
  expect reading_at(tab, (70, 98)) == "11 ft, sounded on trip 1, carried 60 yards."

  if each(true, false) { tab.click(creep_switch) }
  before = lengths(tab)
  tab.click("Cast off")
  wait(10s)
  expect tab.is_visible("Hard aground!") and lengths(tab) == before
  expect last_bow(tab) == Cell { x: 133, y: 88 }
}

// Where the last saved voyage ended.
fn last_bow(tab: BrowserTab) -> Cell? {
  voyage = try replay(2870, stored_logbook(tab).moves_on(2870)).voyages.last()
  voyage.course.cells[voyage.steps_made()]
}

// The mark is a ring of ink, with a tick to each side.
fn is_ringed(tab: BrowserTab, place: Place) -> Bool {
  wait(250ms)
  [(7, 0), (0, 7), (-7, 0), (0, -7)].all(((dx, dy)) => {
    color(tab, "traffic", (place.0 + dx, place.1 + dy)) == TestColor { r: 42, g: 33, b: 24, a: 255 }
  })
}

test "Show me marks the first step with the least depth, and leaves the course alone" {
  set_time_limit(120s)
  tab = open_river(2870, after: four_rows())
  tab.click("2. Steer")
  expect tab.is_disabled("Show me")
  tap_out_course_a(tab)
  drawn = stored_courses(tab)
  expect not is_ringed(tab, (46, 89))
  for label in ["Show me", "200 bales, needing 9 ft"] {
    tab.click(label)
    expect is_ringed(tab, (46, 89)) and stored_courses(tab) == drawn
  }

  expect lengths(tab) == "50 751 407" and tab.is_enabled("Cast off")
  tab.click("Clear")
  expect not is_ringed(tab, (46, 89))
  tab.click("Undo")
  expect not is_ringed(tab, (46, 89))
}

// How often the ribbon goes from dark to light along one line of pixels, over ten cells.
fn flickers(tab: BrowserTab, from: Place, pixels_south: F64) -> Int {
  wait(250ms)
  (x, y) = pixel_of(tab, from)
  lights = List
    .filled_by(38, i => tab.color_at(css("#traffic"), x + F64(i), y + pixels_south))
    .map(shade => shade.a > 200 and shade.g > 150)
  List.filled_by(37, i => lights[i + 1] and not lights[i]).count(it => it)
}

test "the ribbon is dotted where it's unsure, barred where it's shoal, and plain where it's clear" {
  set_time_limit(120s)
  tab = open_river(1)
  row(tab, [(35, 75), (55, 75)])
  for label in ["2. Steer", "40 bales, needing 3 ft"] { tab.click(label) }
  draw(tab, [(90, 75)])
  expect flickers(tab, (75, 75), 0.0) >= 3 and flickers(tab, (75, 75), 7.0) == 0
  expect flickers(tab, (42, 75), 0.0) == 0 and flickers(tab, (42, 75), 7.0) == 0
  tab.click("200 bales, needing 9 ft")
  expect flickers(tab, (42, 75), 7.0) >= 4
}

// The depth of each step that one of the strip's lines draws.
fn drawn(tab: BrowserTab, line: Str) -> List<Int> {
  path = tab.attribute(css(".plot .{line}"), "d") else ""
  path.replace("V", " ").split(' ').list().filter_map(part => {
    (depth, length) = part.cut('h')
    if length is none { none } else { depth.to_int() }
  })
}

// The yards of the course that the strip gives to one kind of stretch.
fn yards_on_strip(tab: BrowserTab, kind: Str) -> F64 {
  pixels = tab.bounding_boxes(css(".plot .{kind}")).sum(box => box.width)
  (1208.0 * pixels / tab.bounding_box(css(".plot")).width).round()
}

test "the strip draws the least depths against the draft, over a pattern for each kind" {
  set_time_limit(120s)
  tab = open_river(2870, after: four_rows())
  tap_out_course_a(tab)
  expect drawn(tab, "charted").min() == 65 and tab.count(css(".plot .shoal")) == 0
  expect tab.attribute(css(".plot .draft"), "d") == "M0 50H1208"
  tab.press("4")
  expect tab.attribute(css(".plot .draft"), "d") == "M0 90H1208"
  expect ["shoal", "unsure", "clear"].map(kind => yards_on_strip(tab, kind)) == [50.0, 751.0, 407.0]
}

fn gives_true_depths(tab: BrowserTab) -> Bool {
  tab.count(css(".true, .true-least")) > 0 or tab.has_text(css(".advice"), "true")
}

test "the review checks each trip by its own chart, and adds the true depths while they're shown" {
  set_time_limit(120s)
  voyages = [Load.full, :light, :full, :light, :light].map(load => voyage_a(load))
  tab = open_river(2870, after: four_rows() + voyages)
  for label in [creep_switch, "2. Steer", "Last course", "Cast off"] {
    tab.click(label)
    expect label == creep_switch or not gives_true_depths(tab)
  }

  wait(10s)
  expect not gives_true_depths(tab)
  tab.click("See what the river hid")
  expect least(tab) == "Least charted depth: 6.5 ft" and lengths(tab) == "50 751 407"
  expect tab.is_visible("Least true depth: 11.6 ft") and drawn(tab, "true").min() == 116

  tab.type("Slide to watch the bars creep", "3")
  expect tab.is_visible("Least true depth: 4.7 ft") and drawn(tab, "true").min() == 47
  for is_bed_shown in [true, false] {
    expect least(tab) == "Least charted depth: 7.1 ft" and lengths(tab) == "45 1,148 15"
    expect drawn(tab, "charted").min() == 71 and gives_true_depths(tab) == is_bed_shown
    tab.click("Show the true bed")
  }
}
