// The map is a stack of canvases, so that each is painted only when its own picture changes.
import browser
import ./career
import ./game
import ./paint/figures { Lettering }
import ./paint/pen { clean_pen }
import ./paint/scenery
import ./paint/towns
import ./paint/voyage_sign { VoyageSign }
import ./paint/wash
import ./pencil
import ./traffic { Times }

var width = 0
var height = 0
live lettering = Lettering(@width, @height)

// Older soundings would only contradict the true bed.
live to_write = game.soundings.filter(it => it.trip == game.trip or not game.is_bed_revealed)

live sign: VoyageSign? = if game.phase == :stopped and game.voyage is some(voyage) {
  figure_cells = figures.legible(@to_write, @lettering).map(it => it.cell)
  crosses =
    game.logged.filter_map(it => if it.outcome is :aground(_, shoal) { shoal } else { none })
  VoyageSign(voyage, figure_cells + crosses, @lettering)
} else {
  none
}

// The soundings that have a figure on the map.
pub live written = figures.legible(@to_write, @lettering, sign: @sign?.footprint)

fn measure(element: HTMLElement) {
  @width = element.client_width
  @height = element.client_height
}

pub view RiverMap() {
  task paint_scenery {
    restart on career.season.number, @width

    await next_draw()
    pen = clean_pen(document.element("canvas#scenery")) else return
    scenery.paint(pen, career.season.number, career.season.banks)
  }

  task paint_wash {
    restart on career.season.number,
      game.soundings,
      game.trip,
      game.load,
      game.is_bed_revealed,
      @width

    await next_draw()
    pen = clean_pen(document.element("canvas#wash")) else return
    pen.save()
    scenery.outline_water(pen, career.season.banks)
    pen.clip()
    wash.paint(pen, game.shown_survey(), game.load.draft)
    pen.restore()
    towns.paint_moorings(pen, career.season.banks)
  }

  task paint_figures {
    restart on @written, game.trip, @lettering, @width

    await next_draw()
    pen = clean_pen(document.element("canvas#figures")) else return
    figures.paint(pen, @written, @lettering, game.trip)
  }

  <div
    class="map"
    role="application"
    aria-label="The river. The arrow keys move the pencil, and Space marks a point."
    tabindex="0"
    on.keydown={pencil.press_key(event, @lettering.orientation)}
    on.blur={pencil.put_keys_away()}
    on.mount={ResizeObserver(_ => measure(element)).observe(element)}
    on.pointerdown={pencil.put_down(event)}
    on.pointermove={pencil.move(event)}
    on.pointerup={pencil.lift(event)}
    on.pointercancel={pencil.cancel(event)}
    on.pointerleave={pencil.leave(event)}
    // A very short stroke ends in a click too, which would land on the question that it has opened.
    on.touchend={if game.is_asking_to_row { event.prevent_default() }}
  >
    <canvas id="scenery"></canvas>
    <canvas id="wash"></canvas>
    <canvas id="traffic" on.mount={await animate(element)}></canvas>
    <canvas id="figures"></canvas>
    <canvas id="signs"></canvas>
  </div>
}

fn animate(canvas: HTMLCanvasElement) {
  var stopped_at = 0.0
  loop {
    now = (await Window.next_frame()) / 1000.0
    if game.phase != :stopped { stopped_at = now }

    // For someone who asks for less motion the boats still move, but the water and smoke keep
    // still.
    is_calm = Window.matches_media("(prefers-reduced-motion: reduce)")
    times = if is_calm { Times {} } else { Times { seconds: now, stopped: now - stopped_at } }
    traffic.paint(clean_pen(canvas) else return, times, @lettering.figure_scale)
    traffic.paint_top_layer(clean_pen(document.element("canvas#signs")) else return, @sign)
  }
}
