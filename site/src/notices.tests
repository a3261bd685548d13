import test_tabs { BrowserTab, css, wait }
import ./playing { open_sized, the_row, touch }

with test_tabs

const dry_land = "That’s dry land. Start on the water."

fn on_show(tab: BrowserTab) -> List<Text> {
  tab.texts(css(".toast")).map(text => text.replace(" ×", ""))
}

test "two drags from the land, a second apart, leave one notice on show" {
  set_time_limit(120s)
  tab = open_sized(360, 640)
  touch(tab, the_row)
  wait(3s)
  for _ in 0..2 {
    touch(tab, [(58, 20), (58, 40)])
    wait(1s)
    expect on_show(tab) == [dry_land]
  }
}
