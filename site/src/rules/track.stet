import ./banks { Banks }
import ./grid { Cell, port_column }

// The path of a boat. Each cell touches the one before, so no boat can jump over a bar.
pub type Track { pub readonly cells: List<Cell>, pub readonly yards: Int }
  claim @cells.size >= 1
  claim every i in 1..@cells.size { are_neighbors(@cells[i - 1], @cells[i]) }
  claim 5 * (@cells.size - 1) <= @yards <= 7 * (@cells.size - 1)
  claim @yards == yards_along(@cells)

fn are_neighbors(a: Cell, b: Cell) -> Bool {
  claim result == (1 <= a.squared_distance(b) <= 2)

  max((a.x - b.x).abs(), (a.y - b.y).abs()) == 1
}

pub const straight_yards = 5
pub const diagonal_yards = 7

pub fn step_yards(from: Cell, to: Cell) -> Int {
  if from.x == to.x or from.y == to.y { straight_yards } else { diagonal_yards }
}

pub spec fn yards_along(cells: [Cell]) -> Int {
  if cells.size < 2 { return 0 }
  last = cells.size - 1
  yards_along(cells[..last]) + step_yards(cells[last - 1], cells[last])
}

pub fn Track.new(start: Cell) -> Track { Track { cells: [start], yards: 0 } }

// This is none if there are no cells, or if there's a gap between two of them.
pub fn Track.through(cells: [Cell]) -> Track? {
  claim (result is not none)
    == (cells.size >= 1 and every i in 1..cells.size { are_neighbors(cells[i - 1], cells[i]) })
  claim if result is some(track) { track.cells == cells }

  var track = Track(try cells.first())
  for cell in cells[1..] {
    if not are_neighbors(track.end(), cell) { return none }
    track.step_to(cell)
  }

  track
}

// A move is made and saved as its cells alone, which loses nothing.
pub proof fn cells_make_the_same_track(track: Track) { claim Track.through(track.cells) == track }

pub fn Track.start(self) -> Cell { @cells[0] }
pub fn Track.end(self) -> Cell { @cells[@last_step()] }
pub fn Track.last_step(self) -> Int { @cells.size - 1 }

pub fn Track.step_to(edit self, cell: Cell) {
  require are_neighbors(@end(), cell)

  @yards += step_yards(@end(), cell)
  @cells.push(cell)
}

// Whether a cell lies further down the river from another than it does across it, or as far.
pub spec fn is_downstream(cell: Cell, from: Cell) -> Bool {
  (cell.y - from.y).abs() <= cell.x - from.x
}

pub spec fn is_on_the_way(cell: Cell, from: Cell, to: Cell) -> Bool {
  is_downstream(cell, from) and is_downstream(to, cell)
}

// Continues in a straight line to `goal`. It stops short at the shore, at the port, or where one
// more step would make the track longer than `most_yards`.
pub fn Track.extend_toward(edit self, goal: Cell, banks: Banks, most_yards: Int) {
  spec from = old @end()
  spec is_clear = is_downstream(goal, from)
    and goal.x <= port_column
    and diagonal_yards * (old @last_step() + goal.x - from.x) <= most_yards
    and every cell: Cell {
      if is_on_the_way(cell, from, goal) { banks.is_water(cell) }
    }

  // Nothing else stops it on its way downstream.
  claim if is_clear {
    @end() == goal and @last_step() == old @last_step() + goal.x - from.x
  }

  claim if is_clear {
    every i in old @cells.size..@cells.size { is_on_the_way(@cells[i], from, goal) }
  }

  claim @cells[..old @cells.size] == old @cells and @yards <= max(old @yards, most_yards)
  claim every i in old @cells.size..@cells.size {
    banks.is_water(@cells[i]) and @cells[i].x <= port_column
  }

  ahead = line_between(@end(), goal)
  for done, cell in ahead {
    invariant @cells == old @cells + ahead[..done]

    is_too_far = cell.x > port_column or @yards + step_yards(@end(), cell) > most_yards
    if is_too_far or not banks.is_water(cell) { return }
    @step_to(cell)
  }
}

// The track as far as the point that's nearest to `cell`, if it passes within `reach` of it.
pub fn Track.cut_near(self, cell: Cell, reach: Int) -> Track? {
  nearest = try @cells.min_by(other => other.squared_distance(cell))
  if nearest.squared_distance(cell) > reach * reach { return none }
  Track.through(@cells[..=try @cells.find_last_where(other => other == nearest)])
}

// The cells after `from`, up to and including `to`.
fn line_between(from: Cell, to: Cell) -> List<Cell> {
  claim never panics
  claim if from != to { result.last() == to }
  claim if is_downstream(to, from) {
    result.size == to.x - from.x and every cell in result { is_on_the_way(cell, from, to) }
  }

  (dx, dy) = (to.x - from.x, to.y - from.y)
  steps = max(dx.abs(), dy.abs())
  List.filled_by(steps, i => Cell {
    x: from.x + covered(dx, i + 1, steps),
    y: from.y + covered(dy, i + 1, steps),
  })
}

// How much of a distance is behind after some of its equal steps, to the nearest cell.
fn covered(distance: Int, done: Int, steps: Int) -> Int {
  proved require 1 <= done <= steps and distance.abs() <= steps
  claim result.abs() <= done and (distance - result).abs() <= steps - done

  (2 * distance * done + steps).floor_div(2 * steps)
}
