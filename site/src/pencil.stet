// Turns what the pointer and the keys do on the map into strokes.
import ./career
import ./game
import ./paint/orientation { Orientation, cell_at }
import ./rules/grid { Cell, berth, columns, rows }
import ./strokes

const cells_a_key = 2
const cells_with_shift = 10

// A press is a tap if it never gets further than this from where it went down.
const tap_pixels = 10.0

// The cell that the player is pointing at.
pub var cursor: Cell? = none

// Of the pointers that are down on the map, only one that came down alone can draw.
var pointers_down = Set<Int>()
var held_by: Int? = none
var pressed_at = (0.0, 0.0)
var may_be_a_tap = false

pub var is_using_keys = false

// Where the rowboat's path starts, while it's being drawn with the keys.
var anchor = berth

fn cell_under(event: PointerEvent) -> Cell { cell_at(event.x, event.y, event.width, event.height) }

fn is_from_another_pointer(event: PointerEvent) -> Bool {
  (game.stroke is not none or not @pointers_down.is_empty()) and @held_by != event.id
}

fn is_too_far_for_a_tap(event: PointerEvent) -> Bool {
  (right, down) = (event.client_x - @pressed_at.0, event.client_y - @pressed_at.1)
  right * right + down * down > tap_pixels * tap_pixels
}

pub fn press(event: PointerEvent) {
  put_keys_away()
  if event.button != 0 { return }
  @pointers_down.add(event.id)
  if @pointers_down.size > 1 {
    // This is a pinch, unless the first finger is dragging already.
    if @may_be_a_tap { game.cancel_stroke() }
    return
  }

  @held_by = event.id
  @pressed_at = (event.client_x, event.client_y)
  @may_be_a_tap = true
  @cursor = cell_under(event)
  if game.phase == :plotting and not game.is_course_finished {
    return strokes.begin(cell_under(event))
  }

  // Any other tap only reads the chart, so nothing is drawn until this is known to be a drag.
  game.cancel_stroke()
  game.hold_back(cell_under(event))
}

pub fn move(event: PointerEvent) {
  if is_from_another_pointer(event) { return }
  @is_using_keys = false
  @cursor = cell_under(event)
  if is_too_far_for_a_tap(event) { @may_be_a_tap = false }
  if game.held_back.is_empty() { return strokes.pull(cell_under(event)) }
  game.hold_back(cell_under(event))
  if not @may_be_a_tap { strokes.draw_held_back() }
}

pub fn lift(event: PointerEvent) {
  _ = @pointers_down.swap_remove(event.id)
  if @held_by != event.id { return }
  @held_by = none
  if is_too_far_for_a_tap(event) { strokes.draw_held_back() }
  if not game.held_back.is_empty() and needs_a_hint() { game.show_how_to_row() }
  game.finish_stroke()
}

// Once there's something on the chart to read, a notice could cover the reading.
fn needs_a_hint() -> Bool {
  game.phase == :sounding and career.season.soundings.is_empty() and not game.is_course_finished
}

pub fn cancel(event: PointerEvent) {
  _ = @pointers_down.swap_remove(event.id)
  if @held_by != event.id { return }
  @held_by = none
  game.cancel_stroke()
}

// A finger can't hover, so the place that it last touched goes on being read out.
pub fn leave(event: PointerEvent) {
  if game.stroke is none and not event.touch and not @is_using_keys { @cursor = none }
}

pub fn press_key(event: KeyEvent, orientation: Orientation) {
  if @held_by is not none or event.alt or event.ctrl or event.meta { return }
  step = if event.shift { cells_with_shift } else { cells_a_key }
  match event.key {
    "ArrowLeft" => nudge(-step, 0, orientation)
    "ArrowRight" => nudge(step, 0, orientation)
    "ArrowUp" => nudge(0, -step, orientation)
    "ArrowDown" => nudge(0, step, orientation)
    " " | "Enter" => if not event.repeat { mark() }
    else => return
  }

  @is_using_keys = true
  event.prevent_default()
}

fn nudge(right: Int, down: Int, orientation: Orientation) {
  (along, across) = orientation.move_on_map(right, down)
  from = @cursor else game.course.end()
  to = Cell { x: (from.x + along).clamp(0, columns - 1), y: (from.y + across).clamp(0, rows - 1) }
  @cursor = to

  // The path is drawn afresh, so that it's one straight line and not a staircase.
  if game.stroke is not none {
    strokes.begin(@anchor)
    strokes.pull(to)
  }
}

// A rowboat's path takes a mark at each end, and a leg of the course takes just one.
fn mark() {
  if game.stroke is not none { return game.finish_stroke() }
  @anchor = @cursor else game.course.end()
  @cursor = @anchor
  strokes.begin(@anchor)
  if game.phase == :plotting { game.finish_stroke() }
}

pub fn put_keys_away() {
  if @is_using_keys { game.cancel_stroke() }
  @is_using_keys = false
}
