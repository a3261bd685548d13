// Hears the pointer and the keys on the map. It keeps the place that's pointed at, and tells the
// press the rest.
import ./game
import ./paint/orientation { Orientation, cell_at }
import ./press { Pixel }
import ./rules/grid { Cell, columns, rows }

const cells_a_key = 2
const cells_with_shift = 10

// The cell that the player is pointing at.
pub var cursor: Cell? = none

pub var is_using_keys = false

fn cell_under(event: PointerEvent) -> Cell { cell_at(event.x, event.y, event.width, event.height) }
fn pixel_of(event: PointerEvent) -> Pixel { Pixel { x: event.client_x, y: event.client_y } }

pub fn put_down(event: PointerEvent) {
  put_keys_away()
  if event.button != 0 { return }
  if press.put_down(event.id, pixel_of(event), cell_under(event)) { @cursor = cell_under(event) }
}

pub fn move(event: PointerEvent) {
  if not press.follows(event.id) { return }
  @is_using_keys = false
  @cursor = cell_under(event)
  press.move(event.id, pixel_of(event), cell_under(event))
}

pub fn lift(event: PointerEvent) { press.lift(event.id, pixel_of(event)) }
pub fn cancel(event: PointerEvent) { press.cancel(event.id) }

// A finger can't hover, so the place that it last touched goes on being read out.
pub fn leave(event: PointerEvent) {
  if press.stroke is none and not event.touch and not @is_using_keys { @cursor = none }
}

pub fn press_key(event: KeyEvent, orientation: Orientation) {
  if press.is_by_pointer or event.alt or event.ctrl or event.meta { return }
  step = if event.shift { cells_with_shift } else { cells_a_key }
  match event.key {
    "ArrowLeft" => nudge(-step, 0, orientation)
    "ArrowRight" => nudge(step, 0, orientation)
    "ArrowUp" => nudge(0, -step, orientation)
    "ArrowDown" => nudge(0, step, orientation)
    " " | "Enter" => if not event.repeat { mark() }
    else => return
  }

  @is_using_keys = true
  event.prevent_default()
}

fn nudge(right: Int, down: Int, orientation: Orientation) {
  (along, across) = orientation.move_on_map(right, down)
  from = @cursor else game.course.end()
  to = Cell { x: (from.x + along).clamp(0, columns - 1), y: (from.y + across).clamp(0, rows - 1) }
  @cursor = to
  press.stretch_to(to)
}

fn mark() {
  cell = @cursor else game.course.end()
  @cursor = cell
  press.mark(cell)
}

pub fn put_keys_away() {
  if @is_using_keys { press.drop() }
  @is_using_keys = false
}
