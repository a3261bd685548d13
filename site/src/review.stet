// The end of the season, when the river shows what it was hiding.
import ./career
import ./game
import ./rules/trips { trips_a_season }

table rank(tally: Int) -> Str {
  0..=119   => "Mud clerk"
  120..=299 => "Cub pilot"
  300..=499 => "Steersman"
  500..=749 => "Licensed pilot"
  750..=999 => "Lightning pilot"
  else      => "King of the river"
}

pub view Review() {
  <hgroup>
    <h2>{rank(game.tally)}</h2>
    <p>"{game.tally.with_commas()} bales. Your best is {career.best_tally.with_commas()}."</p>
  </hgroup>
  <label>
    "Slide to watch the bars creep"
    <input
      type="range"
      min="1"
      max={trips_a_season}
      autofocus
      value={game.trip}
      on.input={game.review_trip(value)}
    />
  </label>
  <label>
    <input
      type="checkbox"
      role="switch"
      checked={game.shows_true_bed}
      on.change={game.show_true_bed(checked)}
    />
    "Show the true bed"
  </label>
  <button class="primary" on.click={career.open_new_river()}>"Try a new river"</button>
}
