import test_tabs { css, wait }
import ./playing {
  channel, channel_voyage, color, draw, is_marked, open_river, reading_at, sail, standing, voyage_a,
}
import ./rules/banks { Banks }
import ./rules/grid { Cell }
import ./rules/logbook { Move }
import ./rules/marks { course_through, down_the_middle }
import ./rules/steamer { Load }

with test_tabs

// On river 1, this place is 6.2 feet deep on the first trip, and 4.6 on the fifth.
const spot = Cell { x: 45, y: 80 }

// A season on river 1, but for its last trip.
fn five_trips() -> List<Move> {
  banks = Banks(1)
  over_the_spot = course_through([(spot.x, spot.y)] + down_the_middle(50, banks), banks)
  [
    channel_voyage(1, 1, :light),
    Move.row([Cell { x: 44, y: 80 }, spot]),
    channel_voyage(1, 2, :heavy),
    Move.sail(over_the_spot.cells, :full),
    channel_voyage(1, 4, :full),
    channel_voyage(1, 5, :fair),
  ]
}

test "the sixth trip ends the season, with its log and a rank" {
  set_time_limit(120s)
  tab = open_river(1, after: five_trips())
  expect standing(tab) == ["6 of 6", "450"]
  sail(tab, channel(1, 6))
  expect color(tab, "wash", (20, 75)).a == 0
  tab.double_click("See what the river hid")
  expect color(tab, "wash", (20, 75)).a == 255
  expect tab.is_visible("Licensed pilot") and tab.is_visible("530 bales. Your best is 530.")
  expect tab.texts(css(".log tbody tr")) == [
    "1 In port 40 40 11.9 ft 200", "2 In port 130 130 11.9 ft 200", "3 Aground 200 0 1.4 ft 0",
    "4 In port 200 200 11.9 ft 200", "5 In port 80 80 12.2 ft 200", "6 In port 80 80 11.9 ft 200",
  ]
  expect tab.is_visible("These courses could have landed 1,000 bales.")
}

test "the true bed stays hidden until the last voyage has been seen" {
  set_time_limit(120s)
  tab = open_river(1, after: five_trips())
  tab.click("2. Steer")
  draw(tab, channel(1, 6))
  tab.click("Cast off")
  for heading in ["Under way", "Safe in port"] {
    wait(1s)
    expect tab.is_visible(heading) and not tab.is_visible("Show the true bed")
    expect reading_at(tab, (20, 75)) == "Unknown water." and color(tab, "wash", (20, 75)).a == 0
    wait(9s)
  }

  tab.click("See what the river hid")
  expect reading_at(tab, (20, 75)).starts_with("The true depth was")
}

test "the review shows each trip's true bed, or the chart as it was then" {
  set_time_limit(120s)
  tab = open_river(1, after: five_trips() + [channel_voyage(1, 6, :fair)])
  expect reading_at(tab, (45, 80)) == "The true depth was 6.2 ft."
  expect color(tab, "wash", (45, 80)).b > 200
  tab.type("Slide to watch the bars creep", "5")
  expect reading_at(tab, (45, 80)) == "The true depth was 4.6 ft."
  expect color(tab, "wash", (45, 80)).b < 180
  expect not is_marked(tab, "figures", (45, 80))

  tab.click("Show the true bed")
  expect reading_at(tab, (45, 80)) == "7.3 ft, sounded on trip 2."
  expect is_marked(tab, "figures", (45, 80))
  tab.type("Slide to watch the bars creep", "1")
  expect reading_at(tab, (45, 80)) == "Unknown water." and not is_marked(tab, "figures", (45, 80))
}

test "a new river is hidden again, and is still there after a reload" {
  set_time_limit(120s)
  tab = open_river(1, after: five_trips() + [channel_voyage(1, 6, :fair)])
  tab.click("Try a new river")
  expect standing(tab) == ["1 of 6", "0"] and color(tab, "wash", (20, 75)).a == 0
  heading = tab.texts(css("hgroup"))
  tab.reload()
  expect tab.texts(css("hgroup")) == heading and tab.address() != "/?river=1"
}

test "the rank goes by the bales that were landed" {
  set_time_limit(120s)
  (loads, rank, tally) = each(
    ([Load.light, :light, :full, :full, :full, :full], "Mud clerk", 80),
    ([Load.light, :light, :light, :full, :full, :full], "Cub pilot", 120),
    ([Load.full, :heavy, :full, :full, :full, :full], "Steersman", 330),
  )

  tab = open_river(2870, after: loads.map(load => voyage_a(load)))
  expect tab.is_visible(rank) and standing(tab)[1] == "{tally}"
}
