// The press on the map: every state that it can be in, and how it gets from one to the next.
import ./career
import ./game
import ./notices
import ./plotting
import ./rules/drawing
import ./rules/grid { Cell }
import ./rules/steamer { is_whole_course }
import ./rules/track { Track }
import ./strokes

// A press is a tap if it never gets further than this from where it went down.
const tap_pixels = 10.0

pub data Pixel { x: F64, y: F64 }

type Press =
  | idle
  // The keys have marked the start of the rowboat's path, and have yet to mark its end.
  | by_keys(path: Track)
  // A mouse or a finger came down alone, and holds the pencil until it lifts.
  | by_pointer(holder: Int, gesture: Gesture)

type Gesture =
  // So far it's a tap that only reads the chart. If it becomes a drag, it draws through `visited`.
  | tap_to_read(down_at: Pixel, visited: List<Cell>)
  // So far it's a tap on an unfinished course, whose leg is drawn whether or not it becomes a drag.
  | tap_to_steer(down_at: Pixel, stroke: Track)
  // One that holds a finished course by its end is drawn afresh from `loose_end` at each move,
  // until it has left the buoys. Otherwise its first move among them would finish the course again.
  | drag(stroke: Track, loose_end: Track?)
  // A second finger landed while it was still a tap, so it draws nothing.
  | pinch
  // It was refused or given up, so it draws nothing.
  | dropped

var press = Press.idle

// These include the fingers that came late. No new press begins until they've all lifted.
var pointers_down = Set<Int>()

// The line that's being drawn, which is the rowboat's path or the whole course.
pub live stroke: Track? = match @press {
  :idle => none
  :by_keys(path) => path
  :by_pointer(_, gesture) => gesture.stroke()
}

pub live is_by_pointer = @press is :by_pointer(_, _)

fn Gesture.stroke(self) -> Track? {
  match self {
    :tap_to_steer(_, stroke) | :drag(stroke, _) => stroke
    :tap_to_read(_, _) | :pinch | :dropped => none
  }
}

// A pointer moves the pencil if it holds it, or hovers while nothing else is going on.
pub fn follows(pointer: Int) -> Bool {
  match @press {
    :idle => @pointers_down.is_empty()
    :by_keys(_) => false
    :by_pointer(holder, _) => holder == pointer
  }
}

fn gesture_of(pointer: Int) -> Gesture? {
  if @press is :by_pointer(holder, gesture) and holder == pointer { gesture } else { none }
}

// Returns false if the pointer didn't come down alone.
pub fn put_down(pointer: Int, at: Pixel, cell: Cell) -> Bool {
  @pointers_down.add(pointer)
  if @pointers_down.size == 1 {
    @press = :by_pointer(pointer, begin_tap(at, cell))
    return true
  }

  if @press is :by_pointer(holder, :tap_to_read(_, _) | :tap_to_steer(_, _)) {
    @press = :by_pointer(holder, :pinch)
  }

  false
}

pub fn move(pointer: Int, at: Pixel, cell: Cell) {
  gesture = gesture_of(pointer) else return
  @press = :by_pointer(pointer, tap_or_drag(pull(gesture, cell), at))
}

pub fn lift(pointer: Int, at: Pixel) {
  gesture = tap_or_drag(let_go(pointer) else return, at)
  if gesture is :tap_to_read(_, _) and needs_a_hint() { show_how_to_row() }
  if gesture.stroke() is some(track) { finish(track) }
}

// The browser has taken the pointer away, so whatever it drew is lost.
pub fn cancel(pointer: Int) { _ = let_go(pointer) }

// This is none unless the pointer held the pencil.
fn let_go(pointer: Int) -> Gesture? {
  _ = @pointers_down.swap_remove(pointer)
  gesture = try gesture_of(pointer)
  @press = :idle
  gesture
}

// A rowboat's path takes a mark of the keys at each end, and a leg of the course takes just one.
pub fn mark(cell: Cell) {
  if @press is :by_keys(path) {
    @press = :idle
    return finish(path)
  }

  begun = strokes.begin(cell) else return
  if game.phase == :plotting { finish(begun) } else { @press = :by_keys(begun) }
}

// The keys' path is drawn afresh, so that it's one straight line and not a staircase.
pub fn stretch_to(cell: Cell) {
  if @press is :by_keys(path) { @press = :by_keys(strokes.pull(Track(path.start()), cell)) }
}

// Gives up whatever is being drawn, or was about to be.
pub fn drop() {
  match @press {
    :idle | :by_pointer(_, :pinch | :dropped) => {}
    :by_keys(_) => @press = :idle
    :by_pointer(holder, _) => @press = :by_pointer(holder, :dropped)
  }
}

fn begin_tap(at: Pixel, cell: Cell) -> Gesture {
  if game.phase != :plotting or game.is_course_finished { return :tap_to_read(at, [cell]) }
  :tap_to_steer(at, strokes.begin(cell) else panic("an unfinished course takes any leg"))
}

fn pull(take gesture: Gesture, cell: Cell) -> Gesture {
  match take gesture {
    :tap_to_read(down_at, visited) => :tap_to_read(down_at, visited + [cell])
    :tap_to_steer(down_at, stroke) => :tap_to_steer(down_at, strokes.pull(stroke, cell))
    :drag(stroke, none) => :drag(strokes.pull(stroke, cell), none)
    :drag(_, some(loose_end)) => {
      pulled = strokes.pull(loose_end, cell)
      is_still_loose = pulled == loose_end or is_whole_course(pulled)
      :drag(pulled, if is_still_loose { loose_end } else { none })
    }
    :pinch => :pinch
    :dropped => :dropped
  }
}

// A tap becomes a drag once the pointer is too far from where it went down.
fn tap_or_drag(take gesture: Gesture, at: Pixel) -> Gesture {
  match gesture {
    :tap_to_read(down_at, visited) if is_too_far(down_at, at) => drag_through(visited)
    :tap_to_steer(down_at, stroke) if is_too_far(down_at, at) => :drag(stroke, none)
    else => gesture
  }
}

fn is_too_far(from: Pixel, to: Pixel) -> Bool {
  (right, down) = (to.x - from.x, to.y - from.y)
  right * right + down * down > tap_pixels * tap_pixels
}

// It draws all that it would have, had it been a drag from the start.
fn drag_through(visited: [Cell]) -> Gesture {
  begun = strokes.begin(visited[0]) else return :dropped
  loose_end = if game.phase == :plotting { drawing.loose_end(game.course, begun) } else { none }
  var gesture = Gesture.drag(begun, loose_end)
  for cell in visited[1..] { gesture = pull(gesture, cell) }
  gesture
}

fn finish(track: Track) {
  if game.phase == :plotting { return plotting.change_course(track) }
  if track.yards == 0 { show_how_to_row() } else { game.row(track) }
}

// Once there's something on the chart to read, a notice could cover the reading.
fn needs_a_hint() -> Bool {
  game.phase == :sounding and career.season.soundings.is_empty() and not game.is_course_finished
}

fn show_how_to_row() { notices.show("Press and drag to draw the rowboat’s path.") }
