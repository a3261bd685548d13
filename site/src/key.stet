// The strip below the map, which explains its colors and reads out the place under the pointer.
import ./career
import ./creep
import ./game
import ./map
import ./paint/wash
import ./pencil
import ./rules/grid { foot }
import ./words

fn reading() -> Text {
  cell = pencil.cursor else return "Point at the water to read the chart."
  if not career.season.banks.is_water(cell) { return "Dry land." }
  if game.true_depth(cell) is some(depth) { return "The true depth was {words.feet(depth)}." }
  words.reading(game.soundings, map.written, cell, game.trip)
}

pub view MapKey() {
  <figcaption>
    <p class="reading" role="status">{reading()}</p>
    <p class="stamp">
      <span><b>"8"</b><sub>"2"</sub>" is 8 ft, on trip 2"</span>
      if creep.is_allowed_for { <span><u>"8"</u><sub>"2"</sub>" is carried"</span> }
    </p>
    <p class="scale" role="img" aria-label="Under {words.feet(game.load.draft)} is hatched in red">
      for feet in 1..=13 {
        [red, green, blue] = wash.color_of(feet * foot, game.load.draft)
        <span
          class.too-shallow={feet * foot < game.load.draft}
          style.background-color="rgb({red} {green} {blue})"
        >
          "{feet}"
        </span>
      }
      <span>"ft"</span>
    </p>
  </figcaption>
}
