import test_tabs { BrowserTab, css, wait }
import ./playing {
  course_a, creep_switch, open_river, standing, tap_out_course_a, voyage_a, voyage_by,
}
import ./rules/steamer { Load }

with test_tabs

fn column(tab: BrowserTab, number: Int) -> Text {
  tab.texts(css(".log tbody tr > :nth-child({number})")).join(", ")
}

// The two columns, and the sentence if there is one.
fn how_close(tab: BrowserTab) -> List<Text> {
  [column(tab, 5), column(tab, 6)] + tab.texts(css(".log > p"))
}

const by_course_a: List<Text> = [
  "11.6 ft, 7.9 ft, 4.7 ft, 3.9 ft, 2.7 ft, 2.5 ft",
  "200, 130, 40, 40, 0, 0",
  "These courses could have landed 410 bales.",
]

fn dashes(lines: Int) -> List<Text> { List.filled(2, List.filled(lines, "–").join(", ")) }

// A saved season on course A, but with its sixth tap in this row.
fn open_season(row: Int, load: Load) -> BrowserTab {
  taps = course_a.map(place => if place == (130, 90) { (130, row) } else { place })
  open_river(2870, after: List.filled(6, voyage_by(taps, load)))
}

test "the log has dashes all season, and says how close it was only in the review" {
  set_time_limit(120s)
  tab = open_river(2870)
  tab.click("40 bales, needing 3 ft")
  tap_out_course_a(tab)
  for trip in 1..=6 {
    tab.click("Cast off")
    expect tab.is_visible("Under way") and how_close(tab) == dashes(trip - 1)
    wait(10s)
    expect how_close(tab) == dashes(trip)
    if trip == 6 { break }
    for label in ["Begin trip {trip + 1}", "2. Steer", "Last course"] { tab.click(label) }
    expect how_close(tab) == dashes(trip)
  }

  tab.click("See what the river hid")
  expect tab.texts(css(".log thead th"))
    == ["Trip", "Outcome", "Loaded", "Landed", "Least water", "Could carry"]
  expect how_close(tab) == by_course_a and standing(tab)[1] == "160"
}

test "the least water is of the whole course, though she grounded sooner" {
  set_time_limit(120s)
  tab = open_season(90, :full)
  expect how_close(tab) == by_course_a
  expect column(tab, 4) == "200, 0, 0, 0, 0, 0" and standing(tab)[1] == "200"
}

test "exactly 5 feet is enough for 80 bales" {
  set_time_limit(120s)
  tab = open_season(96, :fair)
  expect how_close(tab) == [
    "10.6 ft, 7.9 ft, 4.7 ft, 4.4 ft, 5 ft, 3.1 ft",
    "200, 130, 40, 40, 80, 40",
    "These courses could have landed 530 bales.",
  ]
  expect column(tab, 4) == "80, 80, 0, 0, 80, 0" and standing(tab)[1] == "240"
}

test "exactly 3 feet is enough for 40 bales" {
  set_time_limit(120s)
  expect how_close(open_season(88, :light)) == [
    "11.6 ft, 7.9 ft, 4.7 ft, 3 ft, 2.6 ft, 2.4 ft",
    "200, 130, 40, 40, 0, 0",
    "These courses could have landed 410 bales.",
  ]
}

test "the slider, the switches and a reload change neither the log nor the saved moves" {
  set_time_limit(120s)
  tab = open_season(90, :light)
  saved = tab.stored(:local, "logbook")
  tab.type("Slide to watch the bars creep", "4")
  expect standing(tab) == ["4 of 6", "160"] and how_close(tab) == by_course_a
  for label in [creep_switch, "Show the true bed"] {
    tab.click(label)
    expect how_close(tab) == by_course_a
  }

  tab.reload()
  expect how_close(tab) == by_course_a and tab.stored(:local, "logbook") == saved
}

test "a reload tells nothing of an unfinished season" {
  set_time_limit(120s)
  tab = open_river(2870, after: List.filled(5, voyage_a(:light)))
  tab.reload()
  expect how_close(tab) == dashes(5)
}

test "all six columns fit, on a desktop and on a phone" {
  set_time_limit(120s)
  tab = open_season(90, :full)
  for width in [1280, 390] {
    tab.resize(width, 800)
    wait(500ms)
    expect ["html", ".log", ".log .trips"].all(part => not tab.overflows_horizontally(css(part)))
    for number in 1..=6 {
      for part in ["thead tr", "tbody tr:first-child", "tbody tr:last-child"] {
        expect not tab.overflows_horizontally(css(".log {part} > :nth-child({number})"))
      }
    }

    (log, cells) = (tab.bounding_box(css(".log")), tab.bounding_boxes(css(".log :is(th, td)")))
    expect cells.size == 42 and log.x + log.width <= F64(width)
    expect cells.all(cell => cell.x >= log.x and cell.x + cell.width <= log.x + log.width)
  }
}
