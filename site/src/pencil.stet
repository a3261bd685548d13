// Turns what the pointer does on the map into strokes.
import ./game
import ./rules/grid { Cell, columns, rows }

// The cell that the player is pointing at.
pub var cursor: Cell? = none

// Only the pointer that began a stroke can go on with it, so a second finger does no harm.
var held_by: Int? = none

// A map that's taller than it's wide has been turned a quarter turn clockwise.
fn cell_under(event: PointerEvent) -> Cell {
  (right, down) = (event.x / event.width, event.y / event.height)
  (along, across) = if event.height > event.width { (down, 1.0 - right) } else { (right, down) }
  Cell {
    x: (along * F64(columns)).to_int_clamped(0, columns - 1),
    y: (across * F64(rows)).to_int_clamped(0, rows - 1),
  }
}

fn is_from_another_pointer(event: PointerEvent) -> Bool {
  game.stroke is not none and @held_by != event.id
}

pub fn press(event: PointerEvent) {
  if event.button != 0 or is_from_another_pointer(event) { return }
  @held_by = event.id
  @cursor = cell_under(event)
  game.begin_stroke(cell_under(event))
}

pub fn move(event: PointerEvent) {
  if is_from_another_pointer(event) { return }
  @cursor = cell_under(event)
  game.pull_stroke(cell_under(event))
}

pub fn lift(event: PointerEvent) {
  if @held_by != event.id { return }
  @held_by = none
  game.finish_stroke()
}

pub fn cancel(event: PointerEvent) {
  if @held_by != event.id { return }
  @held_by = none
  game.cancel_stroke()
}

pub fn leave() {
  if game.stroke is none { @cursor = none }
}
