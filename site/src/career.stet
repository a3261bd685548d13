// The season that's being played. Each move is saved as it's made, so a reload takes nothing back.
import router
import storage
import widgets/dialog
import ./names
import ./notices
import ./rules/banks { RiverNumber, river_count }
import ./rules/logbook { Entry, Logbook, Move, Writing, replay, rivers_kept }
import ./rules/saved_courses { SavedCourses }
import ./rules/season { Season, tally_of }
import ./rules/steamer { Load }
import ./rules/track { Track }

live saved = storage.slot("logbook", Logbook(), on.outside_change: catch_up())

// What's planned for the trip is saved too, but each open tab goes on with a plan of its own. The
// courses keep the key that browsers already hold them under.
live courses = storage.slot("drafts", SavedCourses())
live last_load = storage.slot("load", Load.fair)

pub live best_tally = @saved.value.best_tally

pub var season: Season = saved_season(first_river())
var moves: List<Move> = @saved.value.moves_on(@season.number)

// This goes up whenever the season changes in any way but by this tab's own move.
pub var times_replaced = 0

fn saved_season(number: RiverNumber) -> Season { replay(number, @saved.value.moves_on(number)) }

fn first_river() -> RiverNumber {
  linked_river() else @saved.value.latest_river() else unplayed_river()
}

fn unplayed_river() -> RiverNumber {
  loop {
    number = 1 + Random.below(river_count)
    if @saved.value.moves_on(number).is_empty() { return number }
  }
}

fn linked_river() -> RiverNumber? { RiverNumber.of(try router.query("river")?.to_int()) }

// Returns false if the rules refuse the move, if the player won't make room for it, or if another
// tab has moved first. The season doesn't change until the move is saved. If the move leaves the
// trip's course `unsailed`, that's kept with the season.
pub fn make_move(move: Move, unsailed: Track? = none) -> Bool {
  claim if result { save returned :written(_) }

  var played = copy @season
  if not logbook.play(edit played, move) { return false }
  (moves_made, replaced_before) = (@moves + [move], @times_replaced)
  var writing = save(played, moves_made, none)
  while writing is :full(oldest) {
    if not await agrees_to_forget(oldest) { return false }
    writing = if @times_replaced == replaced_before {
      save(played, moves_made, oldest)
    } else {
      :behind
    }
  }

  :written(forgotten) = writing else {
    catch_up()
    notices.show("Another tab has played on, so that move wasn’t made. The map is up to date now.")
    return false
  }

  @season = played
  @moves = moves_made
  keep_courses_in_step(forgotten, unsailed)
  true
}

// A river's course goes when its season is forgotten, and comes back when a tab that was still open
// on it saves that season again.
fn keep_courses_in_step(forgotten: RiverNumber?, unsailed: Track?) {
  // If the save failed, that season is still in the browser, and so needs its course.
  if forgotten is some(number) and not @saved.has_failed {
    @courses.change(it => it.forget(number))
  }

  if unsailed is some(course) and course.yards > 0 and saved_course().yards == 0 {
    save_course(course)
  }
}

fn agrees_to_forget(oldest: Entry) -> Bool {
  claim if result { dialog.confirm returned true }

  why = "Only {rivers_kept} rivers are kept, and none of yours is finished."
  named = "your season on river no. {oldest.number}, which is on trip {oldest.trip()}"
  await dialog.confirm(
    "Forget a season to make room?",
    detail: "{why} If you play here, {named}, will be forgotten.",
    accept: "Forget it",
    decline: "Keep it",
    is_destructive: true,
  )
}

fn save(played: Season, moves_made: [Move], given_up: Entry?) -> Writing {
  number = played.number
  final_tally = if played.is_over() { tally_of(played.voyages) } else { 0 }
  @saved.change(it => {
    writing = match given_up {
      some(entry) => it.write_in_place_of(entry, number, moves_made)
      none => it.write(number, moves_made)
    }

    if writing is :written(_) { it.note_tally(final_tally) }
    writing
  })
}

pub fn saved_course() -> Track { @courses.value.course_for(@season.number, @season.trip()) }

pub fn save_course(course: Track) {
  (number, trip) = (@season.number, @season.trip())
  @courses.change(it => it.write(number, trip, course))
}

pub fn saved_load() -> Load { @last_load.value }
pub fn save_load(load: Load) { @last_load.set(load) }

pub fn open_new_river() { open(unplayed_river()) }

// A reload comes back to this river, whatever has been played in other tabs since.
task name_the_river {
  restart on @season.number

  if router.query("river") is not none and linked_river() is none {
    opened = "{names.river(@season.number)}, river no. {@season.number}"
    notices.show(
      "There’s no such river. {opened}, was opened instead.",
      kind: :warning,
      duration: 12s,
    )
  }

  router.replace("?river={@season.number}")
}

fn open(number: RiverNumber) {
  @season = saved_season(number)
  @moves = @saved.value.moves_on(number)
  @times_replaced += 1
}

// Another tab has saved something, which matters if it's playing the same river.
fn catch_up() {
  if not @moves.starts_with(@saved.value.moves_on(@season.number)) { open(@season.number) }
}
