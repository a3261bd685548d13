// Steps that the page tests share. Places on the map are given in cells.
import test_tabs { BrowserTab, TestColor, css, open_tab, wait }

pub type Place = (Int, Int)

pub fn open_river(number: Int) -> BrowserTab {
  tab = open_tab("/?river={number}")
  tab.set_frame_rate(4)
  wait(500ms)
  tab
}

pub fn pixel_of(tab: BrowserTab, place: Place) -> (F64, F64) {
  scale = tab.bounding_box(css(".map")).width / 240.0
  ((F64(place.0) + 0.5) * scale, (F64(place.1) + 0.5) * scale)
}

pub fn point(tab: BrowserTab, place: Place) {
  (x, y) = pixel_of(tab, place)
  tab.point_at(css(".map"), x, y)
}

// Presses at the first place and drags through the others, without letting go.
pub fn drag(tab: BrowserTab, places: [Place]) {
  point(tab, places[0])
  tab.pointer_down()
  for place in places[1..] { point(tab, place) }
}

pub fn draw(tab: BrowserTab, places: [Place]) {
  drag(tab, places)
  tab.pointer_up()
}

pub fn row(tab: BrowserTab, places: [Place]) {
  draw(tab, places)
  wait(3s)
}

pub fn color(tab: BrowserTab, canvas: Str, place: Place) -> TestColor {
  (x, y) = pixel_of(tab, place)
  tab.color_at(css("#{canvas}"), x, y)
}

// Whether a canvas has anything drawn within a cell of this place, to the left or right.
pub fn is_marked(tab: BrowserTab, canvas: Str, place: Place) -> Bool {
  (x, y) = pixel_of(tab, place)
  9.any_below(i => tab.color_at(css("#{canvas}"), x + F64(i - 4), y).a > 100)
}

pub fn gauge(tab: BrowserTab) -> List<Text> { tab.texts(css(".gauge span")) }

pub fn reading_at(tab: BrowserTab, place: Place) -> Text {
  point(tab, place)
  tab.texts(css(".reading")).join("")
}
