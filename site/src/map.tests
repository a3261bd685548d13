import test_tabs { BrowserTab, TestColor, css, wait }
import ./playing {
  channel, color, draw, four_rows, is_marked, open_river, pixel_of, reading_at, row, sail, standing,
  tap_out_course_a, voyage_a,
}
import ./rules/grid { Cell }
import ./rules/marks { course_through }
import ./rules/river { River }
import ./rules/steamer

with test_tabs

// The tests below take one sounding, at this place.
expect River(1, 1).depth_at(Cell { x: 45, y: 80 }) == 62

test "the chart is blank until it's sounded, and then fades with distance" {
  set_time_limit(120s)
  tab = open_river(1)
  expect color(tab, "wash", (45, 80)).a == 0
  expect reading_at(tab, (45, 80)) == "Unknown water."
  expect reading_at(tab, (45, 5)) == "Dry land."

  row(tab, [(41, 80), (45, 80)])
  expect reading_at(tab, (45, 80)) == "6.2 ft, sounded on trip 1."
  expect color(tab, "wash", (45, 80)).a > 245
  expect 135 < color(tab, "wash", (45, 71)).a < 150
  expect color(tab, "wash", (45, 61)).a == 0

  // This is really in the channel, but the chart can't know that.
  expect River(1, 1).depth_at(Cell { x: 45, y: 65 }) >= 100
  expect reading_at(tab, (45, 65)) == "A doubtful guess: 6.2 ft."
}

test "water turns red when it's too shallow for the chosen load" {
  set_time_limit(120s)
  tab = open_river(1)
  row(tab, [(41, 80), (45, 80)])
  safe = color(tab, "wash", (45, 80))
  expect safe.b > safe.r and tab.texts(css(".too-shallow")) == ["1", "2", "3", "4"]

  tab.click("130 bales, needing 7 ft")
  risky = color(tab, "wash", (45, 80))
  expect risky.r > risky.b + 60 and tab.count(css(".too-shallow")) == 6
}

test "a figure has its trip's stamp beside it, in red" {
  set_time_limit(120s)
  tab = open_river(1)
  row(tab, [(41, 80), (45, 80)])
  (x, y) = pixel_of(tab, (46, 81))
  inks = List.filled_by(7, i => tab.color_at(css("#figures"), x + F64(i - 2), y))

  // Its thin strokes blend with the paper, but neither that nor the ink is nearly so red.
  expect inks.any(ink => ink.a == 255 and ink.r > ink.g + 50)
}

test "on trip 6 the oldest figures are still dark on light, and lie over the course" {
  set_time_limit(120s)
  tab = open_river(2870, after: four_rows() + List.filled(5, voyage_a(:light)))
  for label in ["2. Steer", "Last course"] { tab.click(label) }
  expect is_marked(tab, "traffic", (102, 101))
  expect tab.count(css("#wash ~ #traffic ~ #figures")) == 1

  (x, y) = pixel_of(tab, (102, 101))
  pixels = List.filled_by(15, i => tab.color_at(css("#figures"), x + F64(i - 7), y))
  expect pixels.all(it => it.a == 255)
    and pixels.any(it => it.g < 70)
    and pixels.any(it => it.g > 200)
}

test "the ribbon is as wide as her hull" {
  set_time_limit(120s)
  tab = open_river(1)
  tab.click("Plot the course")
  draw(tab, [(50, 75)])
  wait(500ms)
  across = List.filled_by(7, i => color(tab, "traffic", (35, 72 + i)))
  expect across.map(shade => shade.a > 50) == [false, true, true, true, true, true, false]
}

test "a cross marks where she struck, but not before she does" {
  set_time_limit(120s)
  river = River(1, 1)
  course = course_through([(45, 80)], river.banks)
  :aground(step, shoal) = steamer.run(river, course, :heavy) else panic("she needs 7 feet")

  tab = open_river(1)
  tab.click("130 bales, needing 7 ft")
  tab.click("Plot the course")
  draw(tab, [(20, 75), (45, 80)] + channel(1, 1)[4..])
  tab.click("Cast off")
  red = TestColor { r: 179, g: 48, b: 28, a: 255 }
  wait(500ms)
  expect color(tab, "traffic", (shoal.x, shoal.y)) != red
  wait(3s)
  expect color(tab, "traffic", (shoal.x, shoal.y)) == red

  // Her hull is opaque where the ribbon isn't, and she has left the berth.
  amidships = course.cells[step - 6]
  expect color(tab, "traffic", (amidships.x, amidships.y + 2)).a == 255
  expect color(tab, "traffic", (10, 75)).a < 100
}

test "the leadsman doesn't call out last trip's depth as the rowboat sets off" {
  set_time_limit(120s)
  tab = open_river(1)
  row(tab, [(41, 80), (45, 80)])
  sail(tab, channel(1, 1))
  tab.click("Begin trip 2")
  tab.set_frame_rate(60)
  wait(500ms)

  // Its first cast is four cells along, and his call is on a slip of paper above the boat.
  draw(tab, [(41, 80), (50, 80)])
  wait(50ms)
  expect color(tab, "signs", (35, 71)).a < 255
  wait(150ms)
  expect color(tab, "signs", (37, 71)).a == 255
}

fn is_smoke_moving(tab: BrowserTab) -> Bool {
  around = List.filled_by(9, i => (12 + i % 3, 69 + i / 3))
  before = around.map(place => color(tab, "traffic", place))
  wait(1s)
  around.map(place => color(tab, "traffic", place)) != before
}

test "for someone who asks for less motion, the smoke keeps still but she runs her course" {
  set_time_limit(120s)
  tab = open_river(2870)
  expect is_smoke_moving(tab)
  tab.set_reduced_motion(true)
  wait(500ms)
  expect not is_smoke_moving(tab)

  tap_out_course_a(tab)
  tab.click("Cast off")
  wait(2s)
  expect tab.is_visible("Under way")
  wait(10s)
  expect tab.is_visible("Safe in port") and standing(tab) == ["1 of 6", "80"]
}
