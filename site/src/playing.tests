// Steps that the page tests share. Places on the map are given in cells.
import json
import random
import test_tabs { BrowserTab, TestColor, becomes_true, css, open_blank_tab, wait }
import ./rules/banks { Banks }
import ./rules/drawing
import ./rules/grid { Cell, berth }
import ./rules/logbook { Logbook, Move }
import ./rules/river { River }
import ./rules/saved_courses { SavedCourses }
import ./rules/steamer { Load, channel_course }
import ./rules/track { Track }

const one_frame = 250ms

pub type Place = (Int, Int)
pub type Pixel = (F64, F64)
pub type Pointer = mouse | finger

// The page finds `saved` in its storage. It has a window of 1280 by 800 with no touch screen,
// unless it's given the width and height of one.
pub fn open_page(
  address: Str,
  saved: Logbook? = none,
  touch_screen: (Int, Int)? = none,
) -> BrowserTab {
  tab = open_blank_tab()
  if touch_screen is some((width, height)) {
    tab.add_touch_screen()
    tab.resize(width, height)
  }

  if saved is some(logbook) { store(tab, logbook) }
  visit(tab, address)
  tab
}

// The page, on a river where these moves have been made.
pub fn open_river(number: Int, after: [Move] = [], touch_screen: (Int, Int)? = none) -> BrowserTab {
  saved = if after.is_empty() { none } else { some(logbook_of(number, after)) }
  open_page("/?river={number}", saved: saved, touch_screen: touch_screen)
}

pub fn visit(tab: BrowserTab, address: Str) {
  tab.visit(address)
  tab.set_frame_rate(4)
  wait(500ms)
}

pub fn logbook_of(number: Int, moves: [Move]) -> Logbook {
  var logbook = Logbook()
  logbook.write(number, moves)
  logbook
}

// Saves a logbook as another tab would.
pub fn store(tab: BrowserTab, logbook: Logbook, is_heard: Bool = true) {
  tab.store(:local, "logbook", json.encode(logbook), is_heard: is_heard)
}

pub fn stored_logbook(tab: BrowserTab) -> Logbook {
  json.decode<Logbook>(tab.stored(:local, "logbook") else panic("none is saved"))
}

// On a phone the map is turned, so that the river runs down the screen.
pub fn pixel_of(tab: BrowserTab, place: Place) -> Pixel {
  map = tab.bounding_box(css(".map"))
  scale = max(map.width, map.height) / 240.0
  (along, across) = ((F64(place.0) + 0.5) * scale, (F64(place.1) + 0.5) * scale)
  if map.height > map.width { (150.0 * scale - across, along) } else { (along, across) }
}

pub fn pixels_of(tab: BrowserTab, places: [Place]) -> List<Pixel> {
  places.map(place => pixel_of(tab, place))
}

// Presses at the first of these pixels and moves through the others, without letting go.
pub fn hold(tab: BrowserTab, pixels: [Pixel], using: Pointer = :mouse) {
  for i, (x, y) in pixels {
    if using == :mouse {
      tab.point_at(css(".map"), x, y)
      if i == 0 { tab.pointer_down() }
    } else if i == 0 {
      tab.finger_down(css(".map"), x, y)
    } else {
      tab.finger_move(css(".map"), x, y)
    }
  }
}

pub fn let_go(tab: BrowserTab, using: Pointer) {
  if using == :finger { tab.finger_up() } else { tab.pointer_up() }
}

// Goes through these places and lets go. With just one, that's a tap.
pub fn draw(tab: BrowserTab, places: [Place], using: Pointer = :mouse) {
  hold(tab, pixels_of(tab, places), using: using)
  let_go(tab, using)
}

// A press at this pixel that strays to the very edge of a tap, up to three times.
pub fn shaky_tap(start: Pixel, edit rng: random.Rng) -> List<Pixel> {
  var pixels: List<Pixel> = [start]
  for _ in 0..rng.below(4) {
    angle = 6.283 * rng.float()
    pixels.push((start.0 + 9.9 * angle.cos(), start.1 + 9.9 * angle.sin()))
  }

  pixels
}

pub fn point(tab: BrowserTab, place: Place) {
  (x, y) = pixel_of(tab, place)
  tab.point_at(css(".map"), x, y)
}

pub fn row(tab: BrowserTab, places: [Place]) {
  draw(tab, places)
  wait(3s)
}

pub fn color(tab: BrowserTab, canvas: Str, place: Place) -> TestColor {
  (x, y) = pixel_of(tab, place)
  tab.color_at(css("#{canvas}"), x, y)
}

// Whether a canvas has anything drawn within a cell of this place, to the left or right.
pub fn is_marked(tab: BrowserTab, canvas: Str, place: Place) -> Bool {
  wait(one_frame)
  (x, y) = pixel_of(tab, place)
  9.any_below(i => tab.color_at(css("#{canvas}"), x + F64(i - 4), y).a > 100)
}

pub fn gauge(tab: BrowserTab) -> List<Text> { tab.texts(css(".gauge span")) }

pub fn reading(tab: BrowserTab) -> Text { tab.texts(css(".reading")).join("") }

pub fn reading_at(tab: BrowserTab, place: Place) -> Text {
  point(tab, place)
  reading(tab)
}

// The check's yards that are shoal, unsure and clear.
pub fn lengths(tab: BrowserTab) -> Text { tab.texts(css(".lengths b")).join(" ") }

// All that a press can change, apart from the reading.
pub fn all_but_the_reading(tab: BrowserTab) -> (List<Text>, List<Text?>) {
  (tab.texts(css(".orders, .toasts")), [stored_courses(tab), tab.stored(:local, "logbook")])
}

// The text that the courses of all rivers are saved as.
pub fn stored_courses(tab: BrowserTab) -> Text? { tab.stored(:local, "drafts") }

// The course that's been drawn for the first trip on river 2870.
pub fn saved_course(tab: BrowserTab) -> Track {
  json.decode<SavedCourses>(stored_courses(tab) else panic("none is saved")).course_for(2870, 1)
}

// The trip and the tally.
pub fn standing(tab: BrowserTab) -> List<Text> { tab.texts(css(".standing dd")) }

// Places along the true channel, which only a test can know.
pub fn channel(number: Int, trip: Int) -> List<Place> {
  lane = River(number, trip).channel
  List.filled_by(22, i => (20 + 10 * i, lane.row_at(20 + 10 * i)))
}

pub fn sail(tab: BrowserTab, course: [Place]) {
  tab.click("2. Steer")
  draw(tab, course)
  tab.click("Cast off")
  expect becomes_true(15s, () => not tab.is_visible("Under way"))
}

pub fn channel_voyage(number: Int, trip: Int, load: Load) -> Move {
  :sail(channel_course(River(number, trip)).cells, load)
}

// The moves of a season in which every trip so far has landed this load.
pub fn down_the_channel(number: Int, trips: Int, load: Load) -> List<Move> {
  List.filled_by(trips, i => channel_voyage(number, i + 1, load))
}

// The rest is for river 2870, which most tests that need a known chart or course are played on.

pub const row_starts: List<Place> = [(58, 62), (102, 71), (146, 67), (190, 43)]

pub const course_a: List<Place> = [
  (30, 76), (50, 92), (60, 101), (70, 106), (90, 107), (130, 90), (190, 51), (226, 50),
]

// This leaves 675 yards of line and 3 launches.
pub const the_row: List<Place> = [(58, 62), (58, 107)]

pub const creep_switch = "Allow for the creep"

pub fn four_rows() -> List<Move> {
  row_starts.map(((x, y)) => Move.row(List.filled_by(46, i => Cell { x, y: y + i })))
}

pub fn tap_out_course_a(tab: BrowserTab, using: Pointer = :mouse) {
  tab.click("2. Steer")
  for place in course_a { draw(tab, [place], using: using) }
  wait(500ms)
}

// She's ready to cast off, in a window of this size. The course is made in one that has room for
// it.
pub fn open_with_course_a(width: Int, height: Int, after: [Move] = []) -> BrowserTab {
  tab = open_river(2870, after: after, touch_screen: (1280, 800))
  tap_out_course_a(tab)
  tab.resize(width, height)
  wait(500ms)
  tab
}

pub fn voyage_a(load: Load) -> Move { voyage_by(course_a, load) }

pub fn voyage_by(taps: [Place], load: Load) -> Move {
  banks = Banks(2870)
  var course = Track(berth)
  for (x, y) in taps {
    course = drawing.begin_leg(course, Cell { x, y }, banks) else panic("it isn't finished")
  }

  :sail(course.cells, load)
}
