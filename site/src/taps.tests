// While sounding, a tap only reads the chart.
import test_tabs { BrowserTab, css, wait }
import ./playing { gauge, hold, open_sized, pixel_of, the_row, touch }

with test_tabs

fn reading(tab: BrowserTab) -> Text { tab.texts(css(".reading")).join("") }

test "a finger that slips six pixels spends nothing, and twenty row from where it went down" {
  set_time_limit(120s)
  tab = open_sized(390, 800)
  (x, y) = pixel_of(tab, (58, 80))
  hold(tab, [(x, y), (x + 6.0, y)], true)
  tab.finger_up()
  expect gauge(tab) == ["900 yards of line", "4 launches"]

  hold(tab, [(x, y), (x + 20.0, y)], true)
  tab.finger_up()
  wait(2s)
  expect gauge(tab)[1] == "3 launches"
  expect tab.stored(:local, "logbook")?.contains(`[{"x":58,"y":80},`) == true
}

test "a click near the rowboat that moves a pixel only reads the chart" {
  set_time_limit(120s)
  tab = open_sized(1280, 800)
  playing.row(tab, the_row)
  (x, y) = pixel_of(tab, (58, 102))
  hold(tab, [(x, y), (x + 1.0, y)], false)
  tab.pointer_up()
  expect gauge(tab) == ["675 yards of line", "3 launches"]
  expect reading(tab) == "13.1 ft, sounded on trip 1."
}

test "on a small phone, no notice comes to cover a tapped figure's reading" {
  set_time_limit(120s)
  tab = open_sized(360, 640)
  touch(tab, the_row)
  wait(3s)
  for (y, expected) in [
    (107, "10.6 ft, sounded on trip 1."),
    (97, "13.2 ft, sounded on trip 1."),
    (87, "4.5 ft, sounded on trip 1."),
    (20, "Dry land."),
  ] {
    touch(tab, [(58, y)])
    expect reading(tab) == expected and tab.count(css(".toast")) == 0
    wait(1s)
  }
}
