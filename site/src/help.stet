import widgets/dialog
import ./rules/river { channel_depth }
import ./rules/season { launches_a_trip, line_yards }
import ./rules/track { straight_yards }
import ./rules/trips { creep, trips_a_season }
import ./words

// Its children list the shortcuts.
pub view Help(children: view(), on.close) {
  <dialog.Dialog class="help" aria-label="A pilot’s guide" on.close={on.close()}>
    <h2 tabindex="-1" autofocus>"A pilot’s guide"</h2>
    <p>"You have {trips_a_season} trips to land as much cotton as you can."</p>
    <ol>
      <li>
        <b>"Sound. "</b>
        "Drag to draw the rowboat’s path. Each trip gives you {line_yards} yards of line, and "
        "{launches_a_trip} launches anywhere on the water. Carrying on from the boat takes no launch."
      </li>
      <li>
        <b>"Steer. "</b>
        "Draw the course to the buoys, and choose a load. If any water under the gray ribbon is too "
        "shallow, she grounds, and the whole cargo is lost."
      </li>
    </ol>
    <h3>"Allow for the creep"</h3>
    <p>
      "With this switch on, the chart carries each sounding {creep * straight_yards} yards downstream for "
      "every trip since it was taken, following the river’s bends. A carried figure is blue and "
      "underlined. One that would land ashore or off the map is left out. Turn it off, and they’re all "
      "back where you took them."
    </p>
    <h3>"The check of your course"</h3>
    <p>
      "As you steer, each step is checked against the chart under her hull. Only good and fair guesses "
      "count, and land counts as no water."
    </p>
    <ul>
      <li><b>"Shoal"</b>" is barred. Some of it is charted as too shallow for the load."</li>
      <li><b>"Unsure"</b>" is dotted. The chart doesn’t know enough."</li>
      <li><b>"Clear"</b>" is plain. All of it is charted as deep enough."</li>
    </ul>
    <p>
      "A load that would meet a shoal gets a warning sign, and “Show me” rings the shallowest place. "
      "The strip draws the depth along the course, against what she needs. "
      <b>"Clear is no promise:"</b>
      " the check knows only what the chart knows. You can cast off whatever it says."
    </p>
    <h3>"The log"</h3>
    <p>
      "Two columns say how close each voyage was. They show dashes until the season is over and you "
      "see what the river hid."
    </p>
    <ul>
      <li>
        <b>"Least water"</b>
        " is the least true depth under her hull along the whole course, even past a grounding."
      </li>
      <li>
        <b>"Could carry"</b>
        " is the most bales that would have arrived by that course on that trip, or 0 if no load "
        "would. Exactly as much water as a load needs is enough. The sentence under the log adds up this column."
      </li>
    </ul>
    <h3>"What old pilots know"</h3>
    <ul>
      <li>
        "One winding channel always has {words.feet(channel_depth)} or more. Row across the river to find it."
      </li>
      <li>
        "Only the figures were measured. The colors are guesses, and brown water may hide anything."
      </li>
      <li>
        "The bars creep {creep * straight_yards} yards downstream after each trip. The channel’s bends "
        "follow, though the river’s curves hold some back and hurry others."
      </li>
      <li>"Go light until you know the river."</li>
    </ul>
    <h3>"Keys"</h3>
    <p>"On the map, the arrows move a pencil, and go further with Shift. Space marks a point."</p>
    children()
    <footer><button class="primary" on.click={on.close()}>"Back to the river"</button></footer>
  </dialog.Dialog>
}
