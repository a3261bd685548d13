// The panel that says what to do next, and has the buttons for it.
import browser
import icons { Icon }
import widgets/tabs
import ./career
import ./findings
import ./game
import ./names
import ./plotting
import ./press
import ./review { Review }
import ./rules/season { Voyage, line_yards }
import ./rules/steamer { Load }
import ./words

table Job | label: Str {
  sound   | "1. Sound"
  steer   | "2. Steer"
}

pub view Orders() {
  <section class="orders" aria-label="Orders" tabindex="-1">
    if game.phase == :reviewing {
      <Review/>
    } else if game.voyage is some(voyage) {
      <Report voyage={voyage}/>
    } else {
      <Planning/>
    }
  </section>
}

view Planning() {
  live job = if game.phase == :plotting { Job.steer } else { Job.sound }
  live finished_jobs: List<Int> = if career.season.can_row() or @job == :sound {
    []
  } else {
    [Int(Job.sound)]
  }

  <tabs.Tabs
    id="job"
    aria-label="Steps of a trip"
    items={Job.all}
    selected={@job}
    disabled={@finished_jobs}
    on.select={if value == :steer { game.start_plotting() } else { game.start_sounding() }}
  >
    view label(item) { {item.label} }
  </tabs.Tabs>
  <tabs.Panel id="job">
    if @job == :steer { <Steering/> } else { <Sounding/> }
  </tabs.Panel>
}

view Sounding() {
  live line_left = career.season.line_left() - (press.stroke?.yards else 0)

  <p>"Drag on the water to send out the rowboat. It measures the depth only where it goes."</p>
  <div class="helm">
    <div class="gauge">
      <p>
        <span>"{@line_left} yards of line"</span>
        <span>{career.season.launches_left.with_noun("launch", "launches")}</span>
      </p>
      <progress aria-label="Line left" max={line_yards} value={@line_left}></progress>
    </div>
    <Loads/>
    <button class.primary={not career.season.rowed.is_empty()} on.click={game.start_plotting()}>
      "Plot the course"<Icon name={icons.arrow_right}/>
    </button>
  </div>
}

view Steering() {
  <p>
    if game.can_cast_off {
      "Once she casts off, there’s no turning her. To change the course, drag from any point on it."
    } else if plotting.is_out_of_wood {
      "She hasn’t the wood for so long a course. Undo it, or clear it."
    } else {
      "Drag from the steamer’s bow to the buoys at {names.port(career.season.number)}. Keep her clear of the red."
    }
  </p>
  <div class="helm">
    <div class="tools">
      <button disabled={not plotting.can_undo} on.click={plotting.undo_change()}>"Undo"</button>
      <button disabled={game.course.yards == 0} on.click={plotting.clear_course()}>"Clear"</button>
      <button disabled={game.trip == 1} on.click={plotting.reuse_last_course()}>
        "Last course"
      </button>
    </div>
    <Loads/>
    <button class="primary" disabled={not game.can_cast_off} on.click={game.cast_off()}>
      <Icon name={icons.ship_wheel}/>"Cast off"
    </button>
  </div>
}

view Report(voyage: Voyage) {
  live bales = voyage.load.bales
  live draft = words.feet(voyage.load.draft)

  <div class="report" role="status">
    if game.phase == :steaming {
      <h2>"Under way"</h2>
      <p>"She carries {@bales} bales, and needs {@draft} of water all the way."</p>
    } else if voyage.outcome == :arrived {
      <h2 class="success">"Safe in port"</h2>
      <p>"{@bales} bales are landed at {names.port(career.season.number)}."</p>
    } else {
      <h2 class="danger">"Hard aground!"</h2>
      <p>"She found less than {@draft} of water. All {@bales} bales go overboard to float her."</p>
    }
  </div>
  if game.phase == :stopped { <Onward/> }
}

view Onward() {
  live is_over = career.season.is_over()

  <p class="aside">
    if @is_over {
      "That was the season’s last trip."
    } else {
      "The bars will creep downstream before she’s back."
    }
  </p>
  <div class="helm">
    // Enter goes on. With autofocus, the page would also scroll here, and so away from her.
    <button
      class="primary"
      on.mount={element.focus(prevent_scroll: true)}
      on.click={game.next_trip()}
    >
      if @is_over { "See what the river hid" } else { "Begin trip {game.trip + 1}" }
    </button>
  </div>
}

view Loads() {
  <fieldset class="loads">
    <legend>"Bales to carry, and the water they need"</legend>
    for load in Load.all {
      is_marked = findings.check?.has_shoal(load) == true
      <button
        class.marked={is_marked}
        aria-label="{load.bales} bales, needing {words.feet(load.draft)}"
        aria-description={if is_marked { some("The course has a shoal for it.") } else { none }}
        aria-pressed={load == game.load}
        on.click={game.choose_load(load)}
      >
        <b>"{load.bales}"</b>
        <small>{words.feet(load.draft)}</small>
        if is_marked { <Icon name={icons.triangle_alert}/> }
      </button>
    }
  </fieldset>
}
