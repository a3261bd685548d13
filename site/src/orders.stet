// The panel that says what to do next, and has the buttons for it.
import ./game
import ./rules/season { line_yards }
import ./rules/steamer { Load }
import ./words

pub view Orders() {
  <section class="orders"><Sounding/><Loads/></section>
}

view Sounding() {
  <p>"Drag on the water to send out the rowboat. It measures the depth only where it goes."</p>
  <div class="gauge">
    <p>
      <span>"{game.line_left} yards of line"</span>
      <span>{game.season.launches_left.with_noun("launch", "launches")}</span>
    </p>
    <progress aria-label="Line left" max={line_yards} value={game.line_left}></progress>
  </div>
}

view Loads() {
  <fieldset class="loads">
    <legend>"Bales to carry, and the water they need"</legend>
    for load in Load.all {
      <button
        aria-label="{load.bales} bales, needing {words.feet(load.draft)}"
        aria-pressed={load == game.load}
        on.click={game.choose_load(load)}
      >
        <b>"{load.bales}"</b>
        <small>{words.feet(load.draft)}</small>
      </button>
    }
  </fieldset>
}
