import random
import test_tabs { BrowserTab, css, wait }
import ./playing { course_a, draw, logbook_of, open_river, point, store, the_row, voyage_a }

with test_tabs

const dry_land = "That’s dry land. Start on the water."

fn on_show(tab: BrowserTab) -> List<Text> {
  tab.texts(css(".toast")).map(text => text.replace(" ×", ""))
}

test "two drags from the land, a second apart, leave one notice on show" {
  set_time_limit(120s)
  tab = open_river(2870, touch_screen: (360, 640))
  draw(tab, the_row, using: :finger)
  wait(3s)
  for _ in 0..2 {
    draw(tab, [(58, 20), (58, 40)], using: :finger)
    wait(1s)
    expect on_show(tab) == [dry_land]
  }
}

table Cause      | notice: Str {
  drag_from_land | dry_land
  empty_path     | "Press and drag to draw the rowboat’s path."
  missed_course  | "The course is complete. To change it, drag from any point on it."
  copied_link    | "Copied. Whoever opens it gets this river, with a blank chart."
}

fn bring_about(tab: BrowserTab, cause: Cause) {
  tab.click(if cause == :missed_course { "2. Steer" } else { "1. Sound" })
  match cause {
    :drag_from_land | :missed_course => draw(tab, [(58, 20), (58, 40)])
    :empty_path => {
      point(tab, (58, 80))
      for _ in 0..2 { tab.press_in(css(".map"), "space") }
    }
    :copied_link => tab.click("Copy a link to this river")
  }
}

test "whatever came before, each notice shows just once, and stays long enough to be read" {
  set_time_limit(120s)
  var rng = random.new(each(1, 2))
  tab = open_river(2870, touch_screen: (1280, 800))
  tab.click("2. Steer")
  draw(tab, course_a)
  for _ in 0..12 {
    cause = Cause.all[rng.below(Cause.all.size)]
    for _ in 0..=rng.below(2) {
      bring_about(tab, cause)
      for pause in [0s, [0s, 1s, 4500ms][rng.below(3)]] {
        wait(pause)
        shown = on_show(tab)
        expect shown.has(cause.notice) and Set.of(shown).size == shown.size
      }
    }
  }
}

test "two moves that another tab has got ahead of leave one notice on show" {
  set_time_limit(120s)
  tab = open_river(2870, touch_screen: (1280, 800))
  for trips in 1..=2 {
    tab.click("2. Steer")
    draw(tab, course_a)
    store(tab, logbook_of(2870, List.filled(trips, voyage_a(:light))), is_heard: false)
    tab.click("Cast off")
    wait(1s)
    expect on_show(tab).size == 1 and on_show(tab)[0].starts_with("Another tab has played on")
  }
}
