// All of the game's notices are shown from here, so that none shows twice at once.
import widgets/toasts

pub action show(text: Text, kind: toasts.Kind = :info, duration: Duration = 5s) {
  queue if running

  // A copy that's on show makes way, since it may be about to go. Only its button can take it down.
  if Window.find(".toast", "").find_where(((shown, _)) => shown.contains(text)) is some(index) {
    Window.click_match(".toast button", index)
    await next_draw()
  }

  toasts.show(text, kind: kind, duration: duration)

  // The next notice in the queue has to be able to find this one.
  await next_draw()
}
