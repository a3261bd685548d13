// Keeps her voyage in view. It's drawn from casting off until the next trip or the review is begun.
import browser

pub view Watch() {
  var page_height = 0

  // In a low window, the map may have been scrolled away to reach "Cast off".
  task show_the_map {
    await next_draw()
    document.element(".map").scroll_into_view(block: :nearest)
    @page_height = document.element("html").scroll_height
  }

  // The browser would scroll if the page got shorter, as it can when the log replaces the briefing.
  <div class="strut" style.height="{@page_height}px"></div>
}
