// The changes that the player makes to the course. Each is saved, and can be undone.
import extra/undo
import ./career
import ./game
import ./press
import ./rules/drawing { longest_course_yards }
import ./rules/grid { berth }
import ./rules/track { Track, diagonal_yards }

var history = undo.History<Track>.new()

pub live can_undo = @history.can_undo()
pub live is_out_of_wood = game.course.yards + diagonal_yards > longest_course_yards

pub fn change_course(course: Track) {
  if course != game.course { @history.record(game.course) }
  change_without_history(course)
}

pub fn clear_course() { change_course(Track(berth)) }

pub fn reuse_last_course() {
  if career.season.voyages.last() is some(voyage) { change_course(voyage.course) }
}

pub fn undo_change() {
  var earlier = game.course
  @history.undo(edit earlier)
  change_without_history(earlier)
}

pub fn forget_history() { @history.clear() }

// A stroke that's still being drawn was begun on the old course, so it's dropped.
fn change_without_history(take course: Track) {
  press.drop()
  game.set_course(course)
  career.save_course(game.course)
}
