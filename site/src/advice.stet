// What the chart says of the course. Nothing here stops her from casting off.
import browser
import ./findings
import ./game
import ./rules/check { Check, Verdict }
import ./rules/steamer { Load }
import ./strip { Strip }
import ./words

// In a low window, the map may have been scrolled away to reach the button.
fn show_least() {
  findings.show_least()
  document.element("canvas#traffic").scroll_into_view(block: :nearest)
}

pub view Advice(check: Check) {
  live marked = Load.all.filter(load => check.has_shoal(load))

  <section class="advice" aria-label="Check of the course">
    <div class="findings">
      <dl class="lengths">
        for verdict in Verdict.all {
          <div>
            <dt><span class={verdict.name}></span>{verdict.label}</dt>
            <dd><b>{check.yards(verdict, game.load).with_commas()}</b>" yd"</dd>
          </div>
        }
      </dl>
      <div class="least">
        <p>
          if findings.least is some(least) {
            "Least charted depth: "<b>{words.feet(least.depth)}</b>
          } else {
            "No least depth is charted."
          }
        </p>
        <button class="small" disabled={findings.least is none} on.click={show_least()}>
          "Show me"
        </button>
      </div>
      <p>{words.shoal_loads(@marked)}</p>
    </div>
    <div class="profile">
      <Strip check={check}/>
      if game.true_depths.min() is some(depth) {
        <p class="true-least">"Least true depth: "<b>{words.feet(depth)}</b></p>
      }
    </div>
  </section>
}
