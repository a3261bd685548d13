import test_tabs { BrowserTab, css, wait }
import ./playing {
  Place, channel, color, creep_switch, draw, four_rows, is_marked, open_river, pixel_of, reading_at,
  row, sail, voyage_a,
}

with test_tabs

fn readings(tab: BrowserTab, places: [Place]) -> List<Text> {
  places.map(place => reading_at(tab, place))
}

fn has_blue_figure(tab: BrowserTab, place: Place) -> Bool {
  (x, y) = pixel_of(tab, place)
  7.any_below(i => {
    ink = tab.color_at(css("#figures"), x + F64(i - 4), y)
    ink.a == 255 and ink.b > ink.r + 80
  })
}

test "the readings, figures and colors follow the switch, which outlasts a reload" {
  set_time_limit(120s)
  tab = open_river(2870, after: four_rows() + [voyage_a(:full)])
  as_sounded: List<Text> = ["11 ft, sounded on trip 1.", "Unknown water."]
  expect not tab.is_checked(creep_switch) and readings(tab, [(58, 92), (76, 96)]) == as_sounded
  expect is_marked(tab, "figures", (58, 92)) and not has_blue_figure(tab, (58, 92))

  tab.click(creep_switch)
  expect is_marked(tab, "figures", (64, 95)) and not is_marked(tab, "figures", (58, 92))
  expect has_blue_figure(tab, (64, 95)) and color(tab, "wash", (76, 96)).a > 0
  tab.reload()
  wait(500ms)
  expect readings(tab, [(64, 95), (58, 92), (76, 96)]) == [
    "11 ft, sounded on trip 1, carried 30 yards.",
    "A fair guess: 7.3 ft.",
    "A doubtful guess: 10.5 ft.",
  ]

  tab.click(creep_switch)
  expect readings(tab, [(58, 92), (76, 96)]) == as_sounded and color(tab, "wash", (76, 96)).a == 0
}

test "a sounding that's carried off the map is left out, but isn't lost" {
  set_time_limit(120s)
  tab = open_river(2870)
  row(tab, [(220, 50), (225, 50)])
  tab.click(creep_switch)
  for trip in 2..=5 {
    sail(tab, [(20, 75), (50, 92), (100, 80), (190, 51), (226, 50)])
    tab.click("Begin trip {trip}")
    if trip != 4 { continue }
    expect reading_at(tab, (238, 51)) == "13.9 ft, sounded on trip 1, carried 90 yards."
    expect is_marked(tab, "figures", (238, 51)) and not is_marked(tab, "figures", (233, 51))

    // It's whole, and stops short of the map's last pixels.
    (_, y) = pixel_of(tab, (238, 51))
    expect tab.color_at(css("#figures"), tab.bounding_box(css(".map")).width - 0.5, y).a < 255
  }

  expect reading_at(tab, (230, 50)) == "Unknown water." and not is_marked(tab, "figures", (238, 51))
  tab.click(creep_switch)
  expect reading_at(tab, (225, 50)) == "14.4 ft, sounded on trip 1."
}

test "the switch is the same in other tabs and on other rivers" {
  set_time_limit(120s)
  (tab, other) = (open_river(1), open_river(2))
  tab.click(creep_switch)
  tab.click("New river")
  expect tab.is_checked(creep_switch) and other.is_checked(creep_switch)
}

test "the switch works at every step, and changes nothing that's recorded" {
  set_time_limit(120s)
  tab = open_river(2870, after: four_rows() + [voyage_a(:full)])
  as_sounded = reading_at(tab, (64, 95))
  keys = ["logbook", "drafts", "load"]
  for step in ["1. Sound", "2. Steer", "Cast off", "Safe in port"] {
    if step == "Safe in port" { wait(10s) } else { tab.click(step) }
    if step == "2. Steer" { draw(tab, channel(2870, 2)) }
    saved = keys.map(key => tab.stored(:local, key))
    for reading in ["11 ft, sounded on trip 1, carried 30 yards.", as_sounded] {
      tab.click(creep_switch)
      expect reading_at(tab, (64, 95)) == reading and tab.is_visible(step) == (step != "Cast off")
      expect keys.map(key => tab.stored(:local, key)) == saved
    }
  }
}

test "the review carries the soundings as far as the trip that's shown" {
  set_time_limit(120s)
  tab = open_river(2870, after: four_rows() + List.filled(6, voyage_a(:light)))
  for label in [creep_switch, "Show the true bed"] { tab.click(label) }
  expect reading_at(tab, (58, 92)) == "11 ft, sounded on trip 1."
  tab.type("Slide to watch the bars creep", "3")
  expect reading_at(tab, (70, 98)) == "11 ft, sounded on trip 1, carried 60 yards."
}

test "the switch still works when nothing more can be saved" {
  set_time_limit(120s)
  tab = open_river(2870, after: four_rows() + [voyage_a(:full)])
  tab.set_storage_full(true)
  tab.click(creep_switch)
  expect reading_at(tab, (64, 95)) == "11 ft, sounded on trip 1, carried 30 yards."
}
