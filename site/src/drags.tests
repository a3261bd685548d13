// What a drag draws, by a mouse or a finger.
import random
import test_tabs { BrowserTab, css, wait }
import ./playing {
  Place, Pointer, channel, draw, gauge, hold, is_marked, lengths, open_river, open_with_course_a,
  pixels_of, point, reading_at, row, sail, saved_course, standing, stored_logbook,
}
import ./rules/grid { Cell }
import ./rules/logbook { replay }

with test_tabs

test "the line is counted as it's drawn, and the boat sounds as it goes" {
  set_time_limit(120s)
  tab = open_river(1)
  hold(tab, pixels_of(tab, [(30, 55), (30, 95)]))
  expect gauge(tab) == ["700 yards of line", "4 launches"]
  expect not is_marked(tab, "figures", (30, 55))

  tab.pointer_up()
  wait(750ms)
  expect is_marked(tab, "figures", (30, 55)) and not is_marked(tab, "figures", (30, 95))
  wait(2s)
  expect is_marked(tab, "figures", (30, 95)) and not is_marked(tab, "figures", (36, 95))
  expect gauge(tab) == ["700 yards of line", "3 launches"]
}

test "after four launches, made without waiting, the boat can only carry on" {
  set_time_limit(120s)
  tab = open_river(1)
  for x in [25, 35, 45, 55] { draw(tab, [(x, 65), (x, 75)]) }
  draw(tab, [(25, 85), (25, 95)])
  expect tab.is_visible("No launches are left. Drag from the rowboat to carry on.")
  expect gauge(tab) == ["700 yards of line", "0 launches"]
  row(tab, [(57, 77), (65, 75)])
  expect gauge(tab) == ["650 yards of line", "0 launches"]
}

// Of all the rivers on their first trip, number 6841 has the channel that comes nearest to a shore.
test "a full load can be steered down other rivers by the pointer" {
  set_time_limit(120s)
  number = each(6841, 9999)
  tab = open_river(number)
  tab.click("200 bales, needing 9 ft")
  sail(tab, channel(number, 1))
  expect standing(tab) == ["1 of 6", "200"]
}

test "with a finished course, a drag still rows from where it went down, though the boat stops" {
  set_time_limit(120s)
  tab = open_river(1)
  tab.click("Plot the course")
  draw(tab, channel(1, 1))
  tab.click("1. Sound")
  draw(tab, [(25, 70), (25, 71), (25, 80)])
  expect gauge(tab) == ["850 yards of line", "3 launches"]

  hold(tab, pixels_of(tab, [(40, 70)]))
  wait(1s)
  point(tab, (40, 80))
  tab.pointer_up()
  expect gauge(tab) == ["800 yards of line", "2 launches"]
}

test "a drag from the end redraws the course, from either side of the buoys, and a tap doesn't" {
  set_time_limit(120s)
  pointer = each(Pointer.finger, Pointer.mouse)
  tab = open_with_course_a(1280, 800)
  finished = saved_course(tab)
  for x in [225, 226, 230] {
    draw(tab, [(x, 50), (220, 45), (210, 35)], using: pointer)
    expect saved_course(tab).end() == Cell { x: 210, y: 35 } and tab.is_disabled("Cast off")
    tab.click("Undo")
    expect saved_course(tab) == finished and finished.yards == 1208 and tab.is_enabled("Cast off")
  }

  draw(tab, [(226, 50)], using: pointer)
  expect saved_course(tab) == finished and tab.is_enabled("Cast off")
}

fn among_the_buoys(edit rng: random.Rng) -> Place { (226 + rng.below(6), 45 + rng.below(11)) }

test "however a drag takes hold of the end and wavers, the course follows it off the buoys" {
  set_time_limit(120s)
  (width, pointer) = each((1280, Pointer.mouse), (1280, Pointer.finger), (390, Pointer.finger))
  tab = open_with_course_a(width, 800)
  finished = saved_course(tab)

  var rng = random.new(width + Int(pointer))
  for _ in 0..5 {
    var places: List<Place> = [among_the_buoys(edit rng)]
    for _ in 0..rng.below(3) { places.push(among_the_buoys(edit rng)) }
    goal = Cell { x: 195 + rng.below(20), y: 40 + rng.below(20) }
    draw(tab, places + [(goal.x, goal.y)], using: pointer)

    // A stroke can lag by less than three cells.
    course = saved_course(tab)
    expect course.end().squared_distance(goal) < 9
    expect course.cells.starts_with(finished.cells[..finished.last_step()])
    tab.click("Undo")
    expect saved_course(tab) == finished
  }
}

test "a drag along the buoys does the same from the end as from the step before it" {
  set_time_limit(120s)
  tab = open_with_course_a(1280, 800)
  finished = saved_course(tab)
  draw(tab, [(225, 50), (226, 35)])
  redrawn = saved_course(tab)
  expect redrawn != finished and tab.is_enabled("Cast off")
  for pointer in Pointer.all {
    tab.click("Undo")
    draw(tab, [(226, 50), (226, 35)], using: pointer)
    expect saved_course(tab) == redrawn
  }
}

test "a drag from the steamer's stern doesn't send her astern" {
  set_time_limit(120s)
  tab = open_river(1)
  tab.click("Plot the course")
  draw(tab, [(8, 75), (16, 76)])
  expect tab.is_disabled("Clear")
}

test "a drag from the steamer starts an unfinished course again" {
  set_time_limit(120s)
  tab = open_river(1)
  tab.click("Plot the course")
  draw(tab, [(60, 75)])
  draw(tab, [(12, 75), (22, 75), (40, 60)])
  expect is_marked(tab, "traffic", (34, 65)) and not is_marked(tab, "traffic", (55, 75))
}

test "a drag past the end of the course leaves it as it was, and so does one that's dropped" {
  set_time_limit(120s)
  tab = open_with_course_a(1280, 800)
  finished = saved_course(tab)
  if each(true, false) {
    draw(tab, [(226, 50), (231, 50)])
  } else {
    hold(tab, pixels_of(tab, [(226, 50), (220, 45), (210, 35)]))
    tab.press("escape")
    point(tab, (200, 40))
    tab.pointer_up()
  }

  expect saved_course(tab) == finished and lengths(tab) == "0 1,208 0"
  tab.click("Undo")
  expect saved_course(tab).yards == 1026 and saved_course(tab).end() == Cell { x: 190, y: 51 }
}

fn rowboat(tab: BrowserTab) -> Cell? { replay(2870, stored_logbook(tab).moves_on(2870)).rowboat() }

test "the rowboat stops at the buoys" {
  set_time_limit(120s)
  tab = open_river(2870)
  row(tab, [(215, 50), (238, 50)])
  expect rowboat(tab) == Cell { x: 226, y: 50 } and gauge(tab)[0] == "845 yards of line"
  expect reading_at(tab, (226, 50)) == "14.4 ft, sounded on trip 1."
}

test "the rowboat stops short of the shore, with no notice" {
  set_time_limit(120s)
  tab = open_river(2870)
  row(tab, [(58, 80), (58, 140)])
  expect rowboat(tab) == Cell { x: 58, y: 114 } and tab.count(css(".toast")) == 0
  expect gauge(tab) == ["730 yards of line", "3 launches"]
}
