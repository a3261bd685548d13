// The season's trips so far.
import fields
import extra/data_table
import ./game
import ./rules/season { Voyage }

data Line { trip: Int, outcome: Text, loaded: Int, landed: Int }
Line is fields.Fields

fn line_for(voyage: Voyage, trip: Int) -> Line {
  outcome = if voyage.outcome == :arrived { "In port" } else { "Aground" }
  Line { trip, outcome, loaded: voyage.load.bales, landed: voyage.bales_landed() }
}

pub view TripLog() {
  live columns = [
    data_table.column("trip", "Trip", sortable: false),
    data_table.column("outcome", "Outcome", sortable: false),
    data_table.column("loaded", "Loaded", sortable: false, numeric: true),
    data_table.column("landed", "Landed", sortable: false, numeric: true),
  ]
  live lines = List.filled_by(game.logged.size, i => line_for(game.logged[i], i + 1))
  live table = data_table.table(@lines, line => "{line.trip}", @columns)

  <data_table.Table table={@table} label="The season’s log" cards={false} class="log">
    view cell(line, field) {
      <span class.danger={line.landed == 0 and field == "outcome"}>
        {@table.cell_text(line, field)}
      </span>
    }
  </data_table.Table>
}

// This stands in for the log until there's a trip to put in it.
pub view Briefing() {
  <blockquote class="briefing">
    <p>
      "“We’ve six trips to land all the cotton we can. There’s sand under that brown water, and one "
      "deep channel winding through it. Find it, pilot, and go light until you do.”"
    </p>
    <footer>"The captain"</footer>
  </blockquote>
}
