import test_tabs { BrowserTab, css, wait }
import ./playing { Place, four_rows, is_marked, open_river, pixel_of, tap_out_course_a, voyage_a }
import ./rules/grid { Cell }
import ./rules/logbook { Move }

with test_tabs

fn is_inked(tab: BrowserTab, canvas: Str, x: Int, y: Int) -> Bool {
  tab.color_at(css("#{canvas}"), F64(x), F64(y)).a > 0
}

// The pixels that the sign spans, as left, top, right and bottom. It's sought around this place.
fn sign_near(tab: BrowserTab, place: Place) -> (Int, Int, Int, Int) {
  (middle, further) = (pixel_of(tab, place), pixel_of(tab, (place.0 + 36, place.1)))
  (x, y) = (middle.0.to_int_clamped(0), middle.1.to_int_clamped(0))
  reach = (further.0 - middle.0).hypot(further.1 - middle.1).to_int_clamped(0)
  width = tab.bounding_box(css(".map")).width.to_int_clamped(0)
  for top in y - reach..=y + reach by 12 {
    for left in x - reach..=min(x + reach, width - 1) by 24 {
      if is_inked(tab, "signs", left, top) { return spread(tab, left, top) }
    }
  }

  panic("there's no sign")
}

fn spread(tab: BrowserTab, x: Int, y: Int) -> (Int, Int, Int, Int) {
  var left = x, top = y, right = x, bottom = y
  while is_inked(tab, "signs", left - 2, y) { left -= 2 }
  while is_inked(tab, "signs", right + 2, y) { right += 2 }
  while is_inked(tab, "signs", (left + right) / 2, top - 1) { top -= 1 }
  while is_inked(tab, "signs", (left + right) / 2, bottom + 1) { bottom += 1 }
  (left, top, right, bottom)
}

// At each size, the sign is whole on the map, and shares no place with a figure.
fn expect_clear_sign(tab: BrowserTab, bow: Place) {
  for width in [390, 1280] {
    tab.resize(width, 800)
    wait(500ms)
    (left, top, right, bottom) = sign_near(tab, bow)
    map = tab.bounding_box(css(".map"))
    expect right - left >= 44 and bottom - top >= 15
    expect F64(right + 2) < map.width and F64(bottom + 1) < map.height
    for x in left..=right by 6 {
      expect [top, (top + bottom) / 2, bottom].all(y => not is_inked(tab, "figures", x, y))
    }
  }
}

fn sail_course_a(moves: [Move]) -> BrowserTab {
  tab = open_river(2870, after: moves)
  tap_out_course_a(tab)
  for label in ["200 bales, needing 9 ft", "Cast off"] { tab.click(label) }
  wait(10s)
  tab
}

// Rows that are six columns apart, and as long as a trip's line allows four to be.
fn rows_from(x: Int, y: Int) -> List<Move> {
  List.filled_by(4, row => Move.row(List.filled_by(46, i => Cell { x: x + 6 * row, y: y + i })))
}

test "the Aground sign stands clear of a row of figures, which are all still written" {
  set_time_limit(120s)
  tab = sail_course_a(four_rows() + List.filled(2, voyage_a(:light)))
  expect tab.is_visible("Hard aground!")
  expect_clear_sign(tab, (133, 88))
  expect 10.all_below(i => is_marked(tab, "figures", (146, 67 + 5 * i)))
}

test "so does the sign for the bales landed, at the end of the map" {
  set_time_limit(120s)
  tab = sail_course_a(rows_from(218, 28))
  expect tab.is_visible("Safe in port")
  expect_clear_sign(tab, (226, 50))
}

test "with no clear place, the figures under the sign make way until the next trip" {
  set_time_limit(120s)
  voyage = [voyage_a(:light)]
  tab = sail_course_a(
    rows_from(100, 66) + voyage + rows_from(124, 66) + voyage + rows_from(148, 62)
  )
  expect tab.is_visible("Hard aground!")
  expect_clear_sign(tab, (133, 88))
  (left, top, right, bottom) = sign_near(tab, (133, 88))
  tab.click("Begin trip 4")
  wait(500ms)
  middle = (left + right) / 2
  expect not is_inked(tab, "signs", middle, top + 4)
  expect 20.any_below(
    i => [top, (top + bottom) / 2, bottom].any(y => is_inked(tab, "figures", middle + i - 10, y))
  )
}
