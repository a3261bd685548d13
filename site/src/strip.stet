// The depths along the course, from the berth on the left, with the surface at the top.
import ./findings
import ./game
import ./rules/check { Check, Step }
import ./rules/grid { Depth, greatest_depth }
import ./words

// An SVG path in yards and tenths of a foot. It's level along each step, and broken where a step
// has no depth.
fn profile(steps: [Step], depths: [Depth?]) -> Text {
  var path = "", yards = 0
  for i, depth in depths {
    if depth is some(level) {
      path.add(if i > 0 and depths[i - 1] is not none { "V{level}" } else { "M{yards} {level}" })
      path.add("h{steps[i].yards}")
    }

    yards += steps[i].yards
  }

  path
}

pub view Strip(check: Check) {
  live yards = check.steps.sum(step => step.yards)
  live needed = words.feet(game.load.draft)

  <div class="strip">
    <div
      class="plot"
      role="img"
      aria-label="The depths along {@yards.with_commas()} yards of course, against the {@needed} that she needs"
    >
      for i, stretch in findings.stretches key i {
        <span
          class={stretch.verdict.name}
          style.flex-grow={check.steps[stretch.from..stretch.to].sum(step => step.yards)}
        ></span>
      }
      <svg viewBox="0 0 {max(@yards, 1)} {greatest_depth}" preserveAspectRatio="none">
        <path class="draft" d="M0 {game.load.draft}H{max(@yards, 1)}"/>
        if game.is_bed_revealed {
          <path class="true" d={profile(check.steps, game.true_depths.map(depth => some(depth)))}/>
        }
        <path class="charted" d={profile(check.steps, check.steps.map(step => step.least))}/>
      </svg>
    </div>
    <p class="axis" aria-hidden="true"><span>"0"</span><span>{words.feet(greatest_depth)}</span></p>
    <p class="lines">
      <span class="charted">"Charted"</span>
      <span class="draft">"She needs {@needed}"</span>
      if game.is_bed_revealed { <span class="true">"True"</span> }
    </p>
  </div>
}
