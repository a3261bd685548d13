// What the check finds in the course that's on show, and the mark that "Show me" puts on the map.
import ./career
import ./game
import ./press
import ./rules/check { Check }

pub live check: Check? = match game.course_to_check(press.stroke) {
  some(course) => Check(course, game.chart, career.season.banks)
  none => none
}

pub live stretches = @check?.stretches(game.load) else []
pub live least = @check?.least()

// Whether the place of the least depth is marked on the map.
pub var shows_least = false

pub fn show_least() { @shows_least = true }

task drop_the_mark {
  restart on @least, game.trip

  @shows_least = false
}
