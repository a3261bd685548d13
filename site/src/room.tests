// How the page makes room for a ninth river.
import test_tabs { BrowserTab, css, wait }
import ./playing {
  Place, channel, down_the_channel, draw, gauge, hold, logbook_of, open_page, open_river, pixels_of,
  reading_at, standing, store, stored_logbook, visit,
}
import ./rules/grid { Cell }
import ./rules/logbook { Logbook, Move }

with test_tabs

const stroke: List<Place> = [(25, 70), (25, 80)]
const short_row = Move.row([Cell { x: 25, y: 74 }, Cell { x: 25, y: 75 }])

// River 1 has five trips made and 1,000 bales, and rivers 2 to 8 were played after it, in order.
// Each of those has one stroke, unless it's finished.
fn eight_seasons(finished: [Int]) -> Logbook {
  var logbook = logbook_of(1, down_the_channel(1, 5, :full))
  for number in 2..=8 {
    var moves: List<Move> = [short_row]
    if finished.has(number) {
      moves += down_the_channel(number, 6, :fair)
      logbook.note_tally(480)
    }

    logbook.write(number, moves)
  }

  logbook
}

fn kept_rivers(tab: BrowserTab) -> List<Int> {
  logbook = stored_logbook(tab)
  List.filled_by(20, i => i + 1).filter(number => not logbook.moves_on(number).is_empty())
}

fn is_asking(tab: BrowserTab) -> Bool { tab.count(css("dialog")) > 0 }

fn is_asking_about(tab: BrowserTab, number: Int, trip: Int) -> Bool {
  is_asking(tab)
    and tab.has_text(
      css("dialog"),
      "river no. {number}, which is on trip {trip}, will be forgotten",
    )
}

test "the oldest finished season makes way for a ninth, with no question" {
  set_time_limit(120s)
  tab = open_page("/?river=9", saved: eight_seasons([3, 5]))
  expect kept_rivers(tab) == [1, 2, 3, 4, 5, 6, 7, 8]
  draw(tab, stroke)
  expect not is_asking(tab) and kept_rivers(tab) == [1, 2, 4, 5, 6, 7, 8, 9]

  visit(tab, "/?river=3")
  expect standing(tab) == ["1 of 6", "0"] and reading_at(tab, (25, 75)) == "Unknown water."
  visit(tab, "/?river=5")
  expect tab.is_visible("480 bales. Your best is 480.")
  visit(tab, "/?river=1")
  expect standing(tab) == ["6 of 6", "1,000"]
}

test "declining to forget an unfinished season drops nothing and spends nothing" {
  set_time_limit(120s)
  tab = open_page("/?river=9", saved: eight_seasons([]))
  draw(tab, stroke)
  expect is_asking_about(tab, 1, 6)
  tab.click("Keep it")
  expect not is_asking(tab) and gauge(tab) == ["900 yards of line", "4 launches"]
  expect reading_at(tab, (25, 80)) == "Unknown water." and stored_logbook(tab) == eight_seasons([])
}

test "agreeing forgets that season alone, and makes the move" {
  set_time_limit(120s)
  before = eight_seasons([])
  tab = open_page("/?river=9", saved: before)
  draw(tab, stroke)
  tab.click("Forget it")
  expect gauge(tab) == ["850 yards of line", "3 launches"]
  tab.reload()
  expect gauge(tab) == ["850 yards of line", "3 launches"]
  draw(tab, [(40, 70), (40, 80)])
  expect not is_asking(tab) and gauge(tab) == ["800 yards of line", "2 launches"]

  visit(tab, "/?river=1")
  expect standing(tab) == ["1 of 6", "0"]
  after = stored_logbook(tab)
  for number in 2..=8 { expect after.moves_on(number) == before.moves_on(number) }
}

test "Escape leaves her at her berth with her course and her load, and agreeing sends her off" {
  set_time_limit(120s)
  tab = open_page("/?river=9", saved: eight_seasons([]))
  for button in ["200 bales, needing 9 ft", "Plot the course"] { tab.click(button) }
  draw(tab, channel(9, 1))
  tab.click("Cast off")
  expect is_asking_about(tab, 1, 6)
  tab.press("escape")
  expect not is_asking(tab) and standing(tab) == ["1 of 6", "0"] and tab.is_enabled("Cast off")
  expect tab.texts(css(".loads [aria-pressed=true] b")) == ["200"]
  expect stored_logbook(tab) == eight_seasons([])

  wait(1s)
  for button in ["Cast off", "Forget it"] { tab.click(button) }
  expect tab.is_visible("She carries 200 bales, and needs 9 ft of water all the way.")
  expect kept_rivers(tab) == [2, 3, 4, 5, 6, 7, 8, 9]
}

test "a season that's played on while the question is open stays, and the next is asked about" {
  set_time_limit(120s)
  tab = open_page("/?river=9", saved: eight_seasons([]))
  other = open_river(1)
  draw(tab, stroke)
  expect is_asking_about(tab, 1, 6)
  draw(other, stroke)
  tab.click("Forget it")
  expect is_asking_about(tab, 2, 1) and kept_rivers(tab) == [1, 2, 3, 4, 5, 6, 7, 8]
  other.reload()
  expect standing(other) == ["6 of 6", "1,000"]
  expect reading_at(other, (25, 80)).ends_with("sounded on trip 6.")

  wait(1s)
  tab.click("Forget it")
  expect kept_rivers(tab) == [1, 3, 4, 5, 6, 7, 8, 9]
  expect gauge(tab) == ["850 yards of line", "3 launches"]
}

test "a tab that never heard of the other's move doesn't forget that season either" {
  set_time_limit(120s)
  var logbook = eight_seasons([])
  tab = open_page("/?river=9", saved: logbook)
  draw(tab, stroke)
  logbook.write(1, logbook.moves_on(1) + [short_row])
  store(tab, logbook, is_heard: false)

  // The second half of a double click doesn't answer the next question.
  tab.double_click("Forget it")
  expect is_asking_about(tab, 2, 1) and stored_logbook(tab) == logbook
}

test "if another tab sails this trip while the question is open, agreeing doesn't sail the next" {
  set_time_limit(120s)
  tab = open_page("/?river=9", saved: eight_seasons([]))
  tab.click("Plot the course")
  draw(tab, channel(9, 1))
  other = open_river(9)
  tab.click("Cast off")
  for button in ["Cast off", "Forget it"] { other.click(button) }
  before = stored_logbook(other)
  tab.click("Forget it")
  expect tab.has_text(css(".toasts"), "Another tab has played on")
  expect standing(tab)[0] == "2 of 6" and stored_logbook(tab) == before
}

test "no key changes the course or the load behind the question" {
  set_time_limit(120s)
  tab = open_page("/?river=9", saved: eight_seasons([]))
  tab.click("Plot the course")
  draw(tab, channel(9, 1))
  tab.click("Cast off")
  for key in ["4", "ctrl+z"] { tab.press(key) }
  tab.click("Forget it")
  expect tab.is_visible("She carries 80 bales, and needs 5 ft of water all the way.")
}

test "the key that ends a stroke doesn't answer the question, and another press of it declines" {
  set_time_limit(120s)
  mark = each("space", "enter")
  tab = open_page("/?river=9", saved: eight_seasons([]))
  for key in ["shift+right", mark, "shift+right", mark] { tab.press_in(css(".map"), key) }
  expect is_asking_about(tab, 1, 6)
  wait(1s)
  tab.press(mark)
  expect not is_asking(tab) and stored_logbook(tab) == eight_seasons([])
}

test "a short stroke of a finger doesn't press the button that appears under it" {
  set_time_limit(120s)
  tab = open_page("/?river=9", saved: eight_seasons([]))

  // On a phone that's held sideways, the button comes up over the water.
  tab.resize(740, 360)
  for key in ["shift+right", "space", "shift+right", "space"] { tab.press_in(css(".map"), key) }
  wait(1s)
  (button, map) = (tab.bounding_box("Forget it"), tab.bounding_box(css(".map")))
  tab.click("Keep it")
  wait(1s)

  // Twelve pixels are a drag to the map, but the browser still makes a click of them.
  (x, y) = (button.x + 4.0 - map.x, button.y + button.height / 2.0 - map.y)
  tab.finger_down(css(".map"), x, y - 6.0)
  tab.finger_move(css(".map"), x, y + 6.0)
  tab.finger_up()
  wait(1s)
  expect kept_rivers(tab) == [1, 2, 3, 4, 5, 6, 7, 8] and is_asking_about(tab, 1, 6)
}

test "a finger that lifts behind the question isn't taken to be still on the map" {
  set_time_limit(120s)
  tab = open_page("/?river=9", saved: eight_seasons([]))
  hold(tab, pixels_of(tab, stroke), using: :finger)
  tab.finger_down(css(".map"), 400.0, 300.0, finger: 2)
  tab.finger_up()
  wait(1s)
  tab.finger_up(finger: 2)
  tab.click("Keep it")
  wait(1s)
  expect not is_asking(tab)
  draw(tab, stroke, using: :finger)
  expect is_asking(tab)
}

test "the map is brought into view when she casts off after the question, too" {
  set_time_limit(120s)
  tab = open_page("/?river=9", saved: eight_seasons([]))
  tab.click("Plot the course")
  draw(tab, channel(9, 1))
  tab.resize(740, 360)
  tab.click("Cast off")
  wait(1s)
  expect tab.bounding_box(css(".map")).y < -100.0
  tab.click("Forget it")
  wait(1s)
  expect tab.is_visible("Under way") and tab.bounding_box(css(".map")).y >= 0.0
}

test "with the storage full, one yes is enough to play on, and what's saved stays whole" {
  set_time_limit(120s)
  tab = open_page("/?river=1", saved: eight_seasons([]))
  draw_a_leg(tab, 1)
  visit(tab, "/?river=9")
  tab.set_storage_full(true)
  draw(tab, stroke)
  tab.click("Forget it")
  wait(1s)
  draw(tab, [(40, 70), (40, 80)])
  expect not is_asking(tab) and gauge(tab) == ["800 yards of line", "2 launches"]
  expect has_course(tab, 1) and standing(tab) == ["6 of 6", "1,000"]
}

fn draw_a_leg(tab: BrowserTab, number: Int) {
  visit(tab, "/?river={number}")
  tab.click("2. Steer")
  draw(tab, [(40, 75)])
}

fn has_course(tab: BrowserTab, number: Int) -> Bool {
  visit(tab, "/?river={number}")
  tab.click("2. Steer")
  tab.is_enabled("Clear")
}

test "a season keeps its course while nine other rivers are drawn on, and one is played" {
  set_time_limit(120s)
  tab = open_page("/?river=1", saved: eight_seasons([3, 5]))
  draw_a_leg(tab, 1)
  for number in 9..=17 { draw_a_leg(tab, number) }
  expect stored_logbook(tab) == eight_seasons([3, 5])

  visit(tab, "/?river=9")
  tab.click("1. Sound")
  draw(tab, stroke)
  expect not is_asking(tab) and kept_rivers(tab) == [1, 2, 4, 5, 6, 7, 8, 9]
  expect has_course(tab, 1) and standing(tab) == ["6 of 6", "1,000"]
  expect has_course(tab, 9) and not has_course(tab, 3)
}

test "a river that's forgotten on its first trip opens with no course" {
  set_time_limit(120s)
  var logbook = eight_seasons([])
  logbook.write(1, logbook.moves_on(1) + [short_row])
  tab = open_page("/?river=2", saved: logbook)
  for number in [2, 3] { draw_a_leg(tab, number) }
  visit(tab, "/?river=9")
  draw(tab, stroke)
  tab.click("Keep it")
  expect has_course(tab, 2)

  visit(tab, "/?river=9")
  draw(tab, stroke)
  tab.click("Forget it")
  expect not has_course(tab, 2) and has_course(tab, 3)
}

test "a tab that's still open on a forgotten river asks for room, and brings it back whole" {
  set_time_limit(120s)
  tab = open_page("/?river=1", saved: eight_seasons([]))
  draw_a_leg(tab, 1)
  other = open_river(9)
  draw(other, stroke)
  other.click("Forget it")

  tab.click("1. Sound")
  draw(tab, stroke)
  expect is_asking_about(tab, 2, 1)
  tab.click("Forget it")
  expect has_course(tab, 1) and standing(tab) == ["6 of 6", "1,000"]
}

test "a finished season that the tab hasn't heard of makes way, and she's seen to sail" {
  set_time_limit(120s)
  tab = open_page("/?river=9", saved: eight_seasons([]))
  tab.click("Plot the course")
  draw(tab, channel(9, 1))
  store(tab, eight_seasons([4]), is_heard: false)
  tab.click("Cast off")
  wait(1s)
  expect tab.is_visible("Under way") and kept_rivers(tab) == [1, 2, 3, 5, 6, 7, 8, 9]
}
