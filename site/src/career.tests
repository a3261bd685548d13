import test_tabs { BrowserTab, css, open_blank_tab, wait }
import ./playing {
  channel, creep_switch, down_the_channel, draw, four_rows, gauge, hold, is_marked, lengths,
  logbook_of, open_page, open_river, pixels_of, reading_at, row, sail, standing, store, visit,
  voyage_a,
}
import ./rules/grid { Cell }

with test_tabs

test "coming back finds the same river, chart and line" {
  set_time_limit(120s)
  tab = open_river(1)
  row(tab, [(41, 80), (45, 80)])
  tab.visit("/")
  expect tab.is_visible("The Big Catfish, river no. 1")
  expect gauge(tab) == ["880 yards of line", "3 launches"]
  expect reading_at(tab, (45, 80)) == "6.2 ft, sounded on trip 1."
}

test "a reload stays on its river, though another has been played since" {
  set_time_limit(120s)
  tab = open_page("/")
  heading = tab.texts(css("hgroup"))
  draw(tab, [(25, 70), (25, 80)])
  other = open_river(7)
  draw(other, [(25, 70), (25, 90)])
  other.close()
  tab.reload()
  expect tab.texts(css("hgroup")) == heading and gauge(tab) == ["850 yards of line", "3 launches"]
}

test "however a river was come to, the address names it" {
  set_time_limit(120s)
  tab = open_page(each("/", "/?river=7", "/?river=10000", "/?river=catfish"))
  for _ in 0..2 {
    number = tab.address().strip_prefix("/?river=") else ""
    expect tab.texts(css("hgroup p"))[0].ends_with("river no. {number}")
    tab.click("New river")
  }
}

test "a link that names no river brings a notice, which names the one that was opened" {
  set_time_limit(120s)
  tab = open_page("/?river={each("10000", "abc", "0", "")}")
  opened = tab.texts(css("hgroup p"))[0]
  expect tab.is_visible("There’s no such river. {opened}, was opened instead.")
  tab.click("New river")
  expect tab.count(css(".toast")) == 1
  for address in [tab.address(), "/"] {
    tab.visit(address)
    wait(500ms)
    expect tab.count(css(".toast")) == 0
  }
}

test "a reload keeps the course that's been drawn, and the load" {
  set_time_limit(120s)
  tab = open_river(1)
  tab.click("Plot the course")
  draw(tab, channel(1, 1))
  tab.click("200 bales, needing 9 ft")
  tab.reload()
  tab.click("Cast off")
  wait(10s)
  expect standing(tab) == ["1 of 6", "200"]
}

test "a sounding in one tab leaves the course in another, with its undo" {
  set_time_limit(120s)
  (first, second) = (open_river(1), open_river(1))
  first.click("Plot the course")
  draw(first, [(60, 75), (226, 75)])
  draw(second, [(41, 80), (45, 80)])
  expect reading_at(first, (45, 80)) == "6.2 ft, sounded on trip 1."
  expect first.is_enabled("Clear") and first.is_enabled("Undo")
}

const one_sounding = Move.row([Cell { x: 44, y: 80 }, Cell { x: 45, y: 80 }])

// What the player has made for this trip: which of two legs are drawn, and the load.
fn plan(tab: BrowserTab) -> (List<Bool>, List<Text>) {
  tab.click("2. Steer")
  legs = [(35, 75), (50, 85)].map(place => is_marked(tab, "traffic", place))
  (legs, tab.texts(css(".loads [aria-pressed=true] b")))
}

test "no interruption loses the plan, whatever was done to it last" {
  set_time_limit(120s)
  tab = open_river(1)
  tab.click("Plot the course")
  for place in [(50, 75), (50, 95)] { draw(tab, [place]) }
  tab.click(each("130 bales, needing 7 ft", "Undo", "Clear", "1. Sound"))
  before = plan(tab)

  store(tab, logbook_of(1, [one_sounding]))
  expect plan(tab) == before

  for address in [tab.address(), "/?river=2", "/?river=1"] {
    tab.visit(address)
    wait(500ms)
    expect plan(tab) == if address == "/?river=2" { ([false, false], before.1) } else { before }
  }
}

test "reloading while she's under way doesn't take the trip back" {
  set_time_limit(120s)
  tab = open_river(1)
  tab.click("Plot the course")
  draw(tab, channel(1, 1))
  tab.click("Cast off")
  tab.reload()
  expect standing(tab) == ["2 of 6", "80"]
}

test "two tabs on one river share its line, and a tab on another keeps its own" {
  set_time_limit(120s)
  (first, second, other) = (open_river(1), open_river(1), open_river(2))
  draw(first, [(30, 60), (30, 70)])
  draw(other, [(30, 60), (30, 90)])
  draw(second, [(40, 60), (40, 80)])
  expect gauge(first) == ["750 yards of line", "2 launches"] and gauge(second) == gauge(first)
  other.reload()
  expect gauge(other) == ["750 yards of line", "3 launches"]
}

test "two tabs that are both ready to cast off can't sail one trip twice" {
  set_time_limit(120s)
  (first, second) = (open_river(1), open_river(1))
  for tab in [first, second] {
    tab.click("Plot the course")
    draw(tab, channel(1, 1))
  }

  second.click("200 bales, needing 9 ft")
  first.click("Cast off")
  expect first.is_visible("She carries 80 bales, and needs 5 ft of water all the way.")
  expect standing(second) == ["2 of 6", "80"] and not second.is_visible("Cast off")

  // The second tab goes on while the first is still watching her.
  draw(second, [(41, 80), (45, 80)])
  wait(1s)
  expect standing(first) == ["2 of 6", "80"]
  expect reading_at(first, (45, 80)) == "7.3 ft, sounded on trip 2."
}

test "two tabs that draw at once can't spend the same line twice" {
  set_time_limit(120s)
  (first, second) = (open_river(1), open_river(1))
  for tab in [first, second] {
    hold(tab, pixels_of(tab, [(30, 55), (30, 95), (30, 55), (30, 95)]))
  }

  for tab in [first, second] { tab.pointer_up() }
  expect gauge(first) == ["300 yards of line", "3 launches"] and gauge(second) == gauge(first)
}

// A tab that's frozen, or that Back has brought out of the browser's cache, hears of no saves.
test "a tab that has missed another's trips doesn't erase them" {
  set_time_limit(120s)
  tab = open_river(1)
  store(tab, logbook_of(1, down_the_channel(1, 3, :full)), is_heard: false)
  row(tab, [(41, 80), (45, 80)])
  expect tab.has_text(css(".toasts"), "Another tab has played on")
  expect standing(tab) == ["4 of 6", "600"] and reading_at(tab, (45, 80)) == "Unknown water."
  tab.reload()
  expect standing(tab) == ["4 of 6", "600"] and gauge(tab) == ["900 yards of line", "4 launches"]
}

test "a tab that has missed a sounding keeps its course, and casts off at the second try" {
  set_time_limit(120s)
  tab = open_river(1)
  tab.click("Plot the course")
  draw(tab, channel(1, 1))
  store(tab, logbook_of(1, [one_sounding]), is_heard: false)
  tab.click("Cast off")
  expect not tab.is_visible("Under way")
  expect reading_at(tab, (45, 80)) == "6.2 ft, sounded on trip 1."
  wait(1s)
  tab.click("Cast off")
  expect tab.is_visible("Under way")
}

test "of two moves that are saved at once, the one that's kept is the one that's shown" {
  set_time_limit(120s)
  tab = open_river(1)
  row(tab, [(41, 80), (45, 80)])
  store(tab, logbook_of(1, down_the_channel(1, 1, :full)))
  expect standing(tab) == ["2 of 6", "200"] and reading_at(tab, (45, 80)) == "Unknown water."
}

test "a tab follows another to a later trip, and into the review" {
  set_time_limit(120s)
  tab = open_river(2870)
  store(tab, logbook_of(2870, four_rows() + [voyage_a(:full)]))
  expect standing(tab) == ["2 of 6", "200"]
  expect reading_at(tab, (58, 92)) == "11 ft, sounded on trip 1."
  store(tab, logbook_of(2870, four_rows() + List.filled(6, voyage_a(:full))))
  expect tab.is_visible("Try a new river")
    and reading_at(tab, (58, 92)) == "The true depth was 11 ft."
}

// People have text like this in their browsers, whatever the code comes to call its parts.
test "a season, a course and the settings open as they were saved before" {
  set_time_limit(120s)
  tab = open_blank_tab()
  for (key, text) in [
    ("logbook", `{"entries":[{"number":1,"moves":[{"row":[{"x":44,"y":80},{"x":45,"y":80}]}]}]}`),
    ("drafts", `{"drafts":[{"number":1,"trip":1,"cells":[{"x":20,"y":75},{"x":21,"y":76}]}]}`),
    ("load", `"heavy"`),
    ("allows_for_creep", "true"),
    ("is_muted", "true"),
  ] {
    tab.store(:local, key, text)
  }

  visit(tab, "/")
  expect reading_at(tab, (45, 80)) == "6.2 ft, sounded on trip 1." and lengths(tab) == "0 7 0"
  expect tab.texts(css(".loads [aria-pressed=true] b")) == ["130"]
  expect tab.is_checked(creep_switch) and tab.is_visible("Unmute")
}

test "a bad link and a damaged logbook still give a river to play" {
  set_time_limit(120s)
  tab = open_blank_tab()
  tab.store(:local, "logbook", `{"entries":[{"number":0}]}`)
  tab.visit("/?river=10000")
  expect standing(tab) == ["1 of 6", "0"] and tab.has_text(css("hgroup"), "river no.")
}

test "play goes on when nothing more can be saved" {
  set_time_limit(120s)
  tab = open_river(1)
  tab.set_storage_full(true)
  row(tab, [(41, 80), (45, 80)])
  row(tab, [(30, 55), (30, 65)])
  expect gauge(tab) == ["830 yards of line", "2 launches"]
  sail(tab, channel(1, 1))
  expect standing(tab) == ["1 of 6", "80"]
}
