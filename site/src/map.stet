// The map is a stack of canvases, so that each is painted only when its own picture changes.
import browser
import ./career
import ./game
import ./paint/figures
import ./paint/pen { clean_pen }
import ./paint/scenery
import ./paint/wash
import ./pencil
import ./rules/survey { Survey }
import ./traffic { Times }

pub view RiverMap() {
  var width = 0

  task paint_scenery {
    restart on career.season.number, @width

    await next_draw()
    pen = clean_pen(document.element("canvas#scenery")) else return
    scenery.paint(pen, career.season.number, career.season.banks)
  }

  task paint_wash {
    restart on game.soundings, game.trip, game.load, @width

    await next_draw()
    pen = clean_pen(document.element("canvas#wash")) else return
    pen.save()
    scenery.outline_water(pen, career.season.banks)
    pen.clip()
    wash.paint(
      pen,
      Survey.from_soundings(game.soundings, career.season.banks, game.trip),
      game.load.draft,
    )
    pen.restore()
  }

  task paint_figures {
    restart on game.soundings, game.trip, @width

    await next_draw()
    pen = clean_pen(document.element("canvas#figures")) else return
    figures.paint(pen, game.soundings, game.trip)
  }

  <div
    class="map"
    on.mount={ResizeObserver(_ => @width = element.client_width).observe(element)}
    on.pointerdown={pencil.press(event)}
    on.pointermove={pencil.move(event)}
    on.pointerup={pencil.lift(event)}
    on.pointercancel={pencil.cancel(event)}
    on.pointerleave={pencil.leave()}
  >
    <canvas id="scenery"></canvas>
    <canvas id="wash"></canvas>
    <canvas id="figures"></canvas>
    <canvas id="traffic" on.mount={await animate(element)}></canvas>
  </div>
}

fn animate(canvas: HTMLCanvasElement) {
  var stopped_at = 0.0
  loop {
    now = (await Window.next_frame()) / 1000.0
    if game.phase != :stopped { stopped_at = now }

    // For someone who asks for less motion the boats still move, but the water and smoke keep
    // still.
    is_calm = Window.matches_media("(prefers-reduced-motion: reduce)")
    times = if is_calm { Times {} } else { Times { seconds: now, stopped: now - stopped_at } }
    traffic.paint(clean_pen(canvas) else return, times)
  }
}
