// The player can watch her run, whatever the size of the window.
import test_tabs { BoundingBox, BrowserTab, becomes_true, css, wait }
import ./playing { color, open_with_course_a, standing, voyage_a }

with test_tabs

fn map_box(tab: BrowserTab) -> BoundingBox { tab.bounding_box(css(".map")) }

fn is_whole(map: BoundingBox, window_height: Int) -> Bool {
  map.y >= 0.0 and map.y + map.height <= F64(window_height)
}

fn wait_until_she_has_stopped(tab: BrowserTab) {
  expect tab.is_visible("Under way")
  expect becomes_true(15s, () => not tab.is_visible("Under way"))
  wait(2s)
}

fn has_sign_near_port(tab: BrowserTab) -> Bool {
  [200, 215, 230].any(x => 15.any_below(i => color(tab, "signs", (x, 20 + 4 * i)).a > 0))
}

test "in a low window, casting off brings the map into view, and it stays as she stops" {
  set_time_limit(120s)
  (width, height) = each((844, 390), (740, 360), (900, 600))
  tab = open_with_course_a(width, height)
  tab.focus("Cast off")
  expect not is_whole(map_box(tab), height)
  tab.click("Cast off")
  wait(1s)
  map = map_box(tab)
  expect is_whole(map, height)

  wait_until_she_has_stopped(tab)
  expect map_box(tab) == map and has_sign_near_port(tab)
  tab.press("enter")
  expect standing(tab) == ["2 of 6", "80"]
}

test "where the map is in view already, it doesn't move at all" {
  set_time_limit(120s)
  (width, height) = each((1280, 800), (390, 800))
  tab = open_with_course_a(width, height)
  map = map_box(tab)
  tab.click("Cast off")
  wait(1s)
  expect map_box(tab) == map
  wait_until_she_has_stopped(tab)
  expect map_box(tab) == map
}

// There are windows for each of the three layouts. The map fits in all of them, some only just.
const windows: List<(Int, Int)> = [
  (568, 264), (844, 390), (900, 600), (932, 345), (1280, 500), (768, 1024), (375, 500), (360, 640),
]

fn scroll(tab: BrowserTab, down: F64) {
  tab.scroll_by(css("main"), 0.0, down)
  wait(500ms)
}

test "in any window, casting off shows the whole map, and then only the player scrolls" {
  set_time_limit(120s)
  (i, scrolled) = (each(0..windows.size), each(0.0, 2000.0))
  (width, height) = windows[i]

  // She arrives or grounds, on the first trip or the last, from either end of the page.
  earlier = List.filled(if i % 3 == 2 { 5 } else { 0 }, voyage_a(:full))
  tab = open_with_course_a(width, height, after: earlier)
  tab.press(if i % 2 == 0 { "1" } else { "4" })
  tab.focus("Cast off")
  scroll(tab, if scrolled == 0.0 { -2000.0 } else { 2000.0 })
  tab.press("enter")
  wait(250ms)
  expect is_whole(map_box(tab), height)

  scroll(tab, scrolled)
  map = map_box(tab)
  wait_until_she_has_stopped(tab)
  expect map_box(tab) == map
  if width < height and scrolled == 0.0 { expect not map.overlaps(tab.bounding_box(css(".helm"))) }
  tab.press("enter")
  expect tab.is_visible(if earlier.is_empty() { "900 yards of line" } else { "Try a new river" })
}

test "closing the guide doesn't scroll her away, while she runs or once she has stopped" {
  set_time_limit(120s)
  tab = open_with_course_a(844, 390)
  tab.click("Cast off")
  wait(250ms)
  map = map_box(tab)
  for heading in ["Under way", "Safe in port"] {
    for key in ["?", "escape"] { tab.press(key) }
    expect tab.is_visible(heading) and map_box(tab) == map
    wait(10s)
  }

  tab.press("enter")
  expect standing(tab) == ["2 of 6", "80"]
}
