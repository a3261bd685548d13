// The map is a stack of canvases, so that each is painted only when its own picture changes.
import browser
import ./paint/pen { clean_pen }
import ./paint/scenery
import ./rules/season { Season }

pub view RiverMap(season: Season) {
  var width = 0

  task paint_scenery {
    restart on season.number, @width

    await next_draw()
    pen = clean_pen(document.element("canvas#scenery")) else return
    scenery.paint(pen, season.number, season.banks)
  }

  <div class="map" on.mount={ResizeObserver(_ => @width = element.client_width).observe(element)}>
    <canvas id="scenery"></canvas>
  </div>
}
