// The season's trips so far.
import fields
import extra/data_table
import ./game
import ./rules/pilot { Hindsight }
import ./rules/season { Voyage }
import ./words

const dash = "–"

data Line {
  trip: Int,
  outcome: Text,
  loaded: Int,
  landed: Int,
  least_water: Text,
  could_carry: Text,
}

Line is fields.Fields

fn line_for(voyage: Voyage, hindsight: Hindsight?, trip: Int) -> Line {
  Line {
    trip,
    outcome: if voyage.outcome == :arrived { "In port" } else { "Aground" },
    loaded: voyage.load.bales,
    landed: voyage.bales_landed(),
    least_water: hindsight.map(it => words.feet(it.least_water)) else dash,
    could_carry: hindsight.map(it => "{it.could_carry}") else dash,
  }
}

pub view TripLog() {
  live columns = [
    data_table.column("trip", "Trip", sortable: false),
    data_table.column("outcome", "Outcome", sortable: false),
    data_table.column("loaded", "Loaded", sortable: false, numeric: true),
    data_table.column("landed", "Landed", sortable: false, numeric: true),
    data_table.column("least_water", "Least water", sortable: false, numeric: true),
    data_table.column("could_carry", "Could carry", sortable: false, numeric: true),
  ]
  live lines =
    List.filled_by(game.logged.size, i => line_for(game.logged[i], game.hindsights.get(i), i + 1))
  live table = data_table.table(@lines, line => "{line.trip}", @columns)
  live could_have_landed = game.hindsights.sum(it => it.could_carry)

  <div class="log">
    <data_table.Table table={@table} label="The season’s log" cards={false} class="trips">
      view cell(line, field) {
        <span class.danger={line.landed == 0 and field == "outcome"}>
          {@table.cell_text(line, field)}
        </span>
      }
    </data_table.Table>
    if game.hindsights.size == @lines.size {
      <p>"These courses could have landed {@could_have_landed.with_commas()} bales."</p>
    }
  </div>
}

// This stands in for the log until there's a trip to put in it.
pub view Briefing() {
  <blockquote class="briefing">
    <p>
      "“We’ve six trips to land all the cotton we can. There’s sand under that brown water, and one "
      "deep channel winding through it. Find it, pilot, and go light until you do.”"
    </p>
    <footer>"The captain"</footer>
  </blockquote>
}
