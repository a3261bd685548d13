import test_tabs { BrowserTab, css, wait }
import ./playing {
  creep_switch, four_rows, lengths, open_river, pixel_of, row_starts, tap_out_course_a,
}

with test_tabs

fn open_phone() -> BrowserTab {
  open_river(2870, after: four_rows(), touch_screen: (390, 800))
}

// Those of these parts that are off the screen, under the bottom bar or on top of each other.
fn out_of_view(tab: BrowserTab, parts: [Str]) -> List<Str> {
  (bar, boxes) = (tab.bounding_box(css(".helm")), parts.map(part => tab.bounding_box(css(part))))
  parts.filter(part => {
    box = tab.bounding_box(css(part))
    is_inside =
      box.x >= 0.0 and box.x + box.width <= 390.0 and box.y >= 0.0 and box.y + box.height <= bar.y
    not is_inside or box.height < 10.0 or boxes.count(other => other.overlaps(box)) != 1
  })
}

test "all that's needed to steer is in view at once, and the map keeps still" {
  set_time_limit(120s)
  tab = open_phone()
  always_there: List<Str> = [
    "header hgroup",
    ".toolbar",
    ".map",
    ".creep",
    ".reading",
    ".scale",
    ".stamp",
    "[role=tabpanel] > p",
  ]
  steering = always_there + [".lengths", ".least", ".plot"]
  map = tab.bounding_box(css(".map"))
  expect out_of_view(tab, steering) == []

  tap_out_course_a(tab, using: :finger)
  tab.tap(creep_switch)
  expect lengths(tab) == "0 794 414" and out_of_view(tab, steering) == []
  cast_off = tab.bounding_box("Cast off")
  expect cast_off.x + cast_off.width <= 390.0 and cast_off.y + cast_off.height <= 800.0
  expect tab.bounding_box(css(".map")) == map and not tab.overflows_horizontally(css("html"))

  tab.tap("Cast off")
  wait(10s)
  tab.tap("Begin trip 2")
  expect tab.is_visible("900 yards of line") and out_of_view(tab, always_there) == []
  expect tab.bounding_box(css(".map")) == map
}

test "no two figures of a row touch, and each is large enough to read" {
  set_time_limit(120s)
  tab = open_phone()
  tap_out_course_a(tab, using: :finger)

  // The second row has two wide figures side by side, where the course crosses it.
  (column, first_row) = row_starts[1]
  (left, y) = pixel_of(tab, (column, first_row + 50))
  is_tag = List.filled_by(100, i => tab.color_at(css("#figures"), left + F64(i), y).a > 0)
  expect List.filled_by(99, i => is_tag[i + 1] and not is_tag[i]).count(it => it) == 5

  (x, _) = pixel_of(tab, (column, first_row + 35))
  expect 11.all_below(i => tab.color_at(css("#figures"), x, y + F64(i - 5)).a == 255)
}

test "Show me brings the map back into view on a phone that's held sideways" {
  set_time_limit(120s)
  tab = open_phone()
  tap_out_course_a(tab, using: :finger)
  tab.resize(740, 360)
  tab.focus("Show me")
  expect tab.bounding_box(css(".map")).y < -100.0
  tab.press("enter")
  wait(1s)
  expect tab.bounding_box(css(".map")).y > -1.0
}

test "on a phone the river runs downward, and is sounded where the finger goes" {
  set_time_limit(120s)
  tab = open_river(1)
  tab.resize(360, 740)
  wait(500ms)
  expect not tab.overflows_horizontally(css("html"))
    and not tab.overflows_horizontally(css(".helm"))

  // This ends in column 45 and row 80, which is 6.2 feet deep.
  cell = tab.bounding_box(css(".map")).height / 240.0
  (x, y) = (69.5 * cell, 45.5 * cell)
  tab.finger_down(css(".map"), x, y - 24.0 * cell)
  tab.finger_move(css(".map"), x, y)
  tab.finger_up()
  wait(2s)
  expect tab.is_visible("6.2 ft, sounded on trip 1.")
  expect tab.color_at(css("#wash"), x, y).a > 245
    and tab.color_at(css("#wash"), x + 20.0 * cell, y).a == 0

  tab.press_in(css(".map"), "shift+down")
  expect tab.has_text(css(".reading"), "A fair guess")
  tab.press("shift+up")
  tab.press("shift+up")
  expect tab.has_text(css(".reading"), "sounded on trip 1")
}
