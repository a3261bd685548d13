// The season that's being played. Each move is saved as it's made, so a reload takes nothing back.
import router
import storage
import widgets/toasts
import ./rules/banks { RiverNumber, river_count }
import ./rules/drafts { Drafts }
import ./rules/logbook { Logbook, Move, replay }
import ./rules/season { Season }
import ./rules/steamer { Load }
import ./rules/track { Track }

live saved = storage.slot("logbook", Logbook(), on.outside_change: catch_up())

// What's planned for the trip is saved too, but each open tab goes on with a plan of its own.
live drafts = storage.slot("drafts", Drafts())
live last_load = storage.slot("load", Load.fair)

pub live best_tally = @saved.value.best_tally

pub var season: Season = saved_season(first_river())
var moves: List<Move> = @saved.value.moves_on(@season.number)

// This goes up whenever the season changes in any way but by this tab's own move.
pub var times_replaced = 0

fn saved_season(number: RiverNumber) -> Season { replay(number, @saved.value.moves_on(number)) }

fn first_river() -> RiverNumber {
  linked_river() else @saved.value.latest_river() else unplayed_river()
}

fn unplayed_river() -> RiverNumber {
  loop {
    number = 1 + Random.below(river_count)
    if @saved.value.moves_on(number).is_empty() { return number }
  }
}

fn linked_river() -> RiverNumber? { RiverNumber.of(try router.query("river")?.to_int()) }

// Returns false if the rules refuse the move, or if another tab has moved first.
pub fn make_move(move: Move) -> Bool {
  claim if result { save returned true }

  if not logbook.play(edit @season, move) { return false }
  @moves.push(move)
  if save() { return true }
  catch_up()
  toasts.show("Another tab has played on, so that move wasn’t made. The map is up to date now.")
  false
}

// Returns false if that would write over a move which this tab hasn't seen.
fn save() -> Bool {
  (number, moves_made) = (@season.number, @moves)
  final_tally = if @season.is_over() { @season.voyages.sum(it => it.bales_landed()) } else { 0 }
  @saved.change(it => {
    if not it.write(number, moves_made) { return false }
    it.note_tally(final_tally)
    true
  })
}

pub fn saved_course() -> Track { @drafts.value.course_for(@season.number, @season.trip()) }

pub fn save_course(course: Track) {
  (number, trip) = (@season.number, @season.trip())
  @drafts.change(it => it.write(number, trip, course))
}

pub fn saved_load() -> Load { @last_load.value }
pub fn save_load(load: Load) { @last_load.set(load) }

pub fn open_new_river() { open(unplayed_river()) }

// A reload comes back to this river, whatever has been played in other tabs since.
task name_the_river {
  restart on @season.number

  router.replace("?river={@season.number}")
}

fn open(number: RiverNumber) {
  @season = saved_season(number)
  @moves = @saved.value.moves_on(number)
  @times_replaced += 1
}

// Another tab has saved something, which matters if it's playing the same river.
fn catch_up() {
  if not @moves.starts_with(@saved.value.moves_on(@season.number)) { open(@season.number) }
}
