// The panel that says what to do next, and has the buttons for it.
import ./game
import ./rules/season { line_yards }

pub view Orders() {
  <section class="orders"><Sounding/></section>
}

view Sounding() {
  <p>"Drag on the water to send out the rowboat. It measures the depth only where it goes."</p>
  <div class="gauge">
    <p>
      <span>"{game.line_left} yards of line"</span>
      <span>{game.season.launches_left.with_noun("launch", "launches")}</span>
    </p>
    <progress aria-label="Line left" max={line_yards} value={game.line_left}></progress>
  </div>
}
