// The published rounds, and how each one's lunches went.
import fields
import locale
import time
import extra/data_table
import ../../src/access { Outcome }
import ../../src/results { Summary }
import ./layout { Shell }
import ./parts { DistanceBadge, Party }
import ./wording { day_name }

data RoundRow { id: Text, day: time.Date, lunches: Int, met: Int, missed: Int, waiting: Int }
RoundRow is fields.Fields

fn RoundRow.new(summary: Summary) -> RoundRow {
  Summary { id, plan, lunches, met, missed } = summary
  RoundRow { id, day: plan.day, lunches, met, missed, waiting: lunches - met - missed }
}

pub view History(rounds: List<Summary>) {
  live columns = [
    data_table.column("day", "Round"),
    data_table.column("lunches", "Lunches"),
    data_table.column("met", "Met"),
    data_table.column("missed", "Missed"),
    data_table.column("waiting", "Waiting"),
  ]
  live table = data_table.table(rounds.map(it => RoundRow(it)), row => row.id, @columns)

  <div class="card stack history">
    <h2>"Published rounds"</h2>
    <data_table.Table
      table={@table}
      label="Published rounds"
      empty="No round has been published yet."
    >
      view cell(row, field) {
        match field {
          "day" => <a class="row-link" href="/rounds/{row.id}">{locale.date(row.day)}</a>
          else => "{@table.cell_text(row, field)}"
        }
      }
    </data_table.Table>
    if rounds.size > 10 { <data_table.Footer table={@table}/> }
  </div>
}

data LunchRow { position: Int, names: Text, outcome: Outcome }
LunchRow is fields.Fields

view ResultScreen(id: Text) at "/rounds/{id}" in Shell {
  live round = await Server.results.of_round(id)
  live rows = List.filled_by(@round.lunches.size, position => {
    lunch = @round.lunches[position]
    LunchRow { position, names: lunch.guests.map(it => it.name).join(", "), outcome: lunch.outcome }
  })

  live columns = [
    data_table.column("names", "Who", cell_class: "wrap"),
    data_table.column("steps", "Distance when paired", has_data: false),
    data_table.column("outcome", "Outcome", filter: true),
  ]
  live table = data_table.table(@rows, row => "{row.position}", @columns)

  <title>{day_name(@round.plan.day)}</title>
  <header>
    <hgroup><h1>{day_name(@round.plan.day)}</h1><p>{@round.plan.meeting_point}</p></hgroup>
    <a class="button" href="/rounds">"All rounds"</a>
  </header>
  <data_table.DataTable table={@table} label="Lunches">
    view cell(row, field) {
      lunch = @round.lunches[row.position]
      match field {
        "names" => <Party guests={lunch.guests}/>
        "steps" => <DistanceBadge steps={lunch.steps}/>
        else => <OutcomeStatus outcome={row.outcome}/>
      }
    }
  </data_table.DataTable>
}

view OutcomeStatus(outcome: Outcome) {
  match outcome {
    :met => <span class="status success">"Met"</span>
    :missed => <span class="status warning">"Missed"</span>
    :waiting => <span class="status">"Waiting"</span>
  }
}
