// The published rounds, and how each one's lunches went.
import fields
import icons { Icon }
import locale
import time
import extra/data_table
import widgets/dialog
import ../../src/access { Outcome }
import ../../src/drop_outs
import ../../src/reseatings
import ../../src/results { Attendee, Standing, Summary }
import ./layout { Shell }
import ./parts { DistanceBadge, PersonTag }
import ./reseating_panel { ReseatingPanel }
import ./wording { day_name, identify }

data RoundRow {
  id: Text,
  day: time.Date,
  flag: Text?,
  lunches: Int,
  met: Int,
  missed: Int,
  waiting: Int,
  broken_up: Int,
}

RoundRow is fields.Fields

fn RoundRow.new(summary: Summary) -> RoundRow {
  Summary { id, plan, is_called_off, met, missed, waiting, broken_up, stranded } = summary
  flag: Text? = if is_called_off {
    "Called off"
  } else if stranded > 0 {
    "{stranded} stranded"
  } else {
    none
  }

  lunches = met + missed + waiting + broken_up
  RoundRow { id, day: plan.day, flag, lunches, met, missed, waiting, broken_up }
}

pub view History(rounds: List<Summary>) {
  live columns = [
    data_table.column("day", "Round"),
    data_table.column("lunches", "Lunches"),
    data_table.column("met", "Met"),
    data_table.column("missed", "Missed"),
    data_table.column("waiting", "Waiting"),
    data_table.column("broken_up", "Broken up"),
  ]
  live table = data_table.table(rounds.map(it => RoundRow(it)), row => row.id, @columns)

  <div class="card stack history">
    <h2>"Published rounds"</h2>
    <data_table.Table
      table={@table}
      label="Published rounds"
      empty="No round has been published yet."
    >
      view cell(row, field) {
        match field {
          "day" => {
            <a class="row-link" href="/rounds/{row.id}">{locale.date(row.day)}</a>
            if row.flag is some(flag) { " " <span class="badge warning">{flag}</span> }
          }
          else => "{@table.cell_text(row, field)}"
        }
      }
    </data_table.Table>
    if rounds.size > 10 { <data_table.Footer table={@table}/> }
  </div>
}

data LunchRow { position: Int, names: Text, outcome: Outcome }
LunchRow is fields.Fields

view ResultScreen(id: Text) at "/rounds/{id}" in Shell {
  live round = await Server.results.of_round(id)
  live preview = await Server.reseatings.current(id)
  live stranded = @round.lunches.count(lunch => lunch.guests.any(it => it.standing is :stranded))
  live rows = List.filled_by(@round.lunches.size, position => {
    lunch = @round.lunches[position]
    LunchRow {
      position,
      names: lunch.guests.map(it => it.contact.name).join(", "),
      outcome: lunch.outcome,
    }
  })

  live columns = [
    data_table.column("names", "Who", cell_class: "wrap"),
    data_table.column("steps", "Distance when paired", has_data: false),
    data_table.column("outcome", "Outcome", filter: true),
  ]
  live table = data_table.table(@rows, row => "{row.position}", @columns)

  fn call_off() {
    detail = "Everyone will be dropped out, and told by email. This can't be undone."
    if await dialog.confirm(
      "Call this round off?",
      detail: detail,
      accept: "Call it off",
      decline: "Keep it",
      is_destructive: true,
    ) {
      await Server.drop_outs.call_off(id)
    }
  }

  <title>{day_name(@round.plan.day)}</title>
  <header>
    <hgroup><h1>{day_name(@round.plan.day)}</h1><p>{@round.plan.meeting_point}</p></hgroup>
    <div class="row">
      <a class="button" href="/rounds">"All rounds"</a>
      if not @round.is_over and not @round.is_called_off {
        <button class="ghost" on.click={await call_off()}>"Call off round"</button>
      }
    </div>
  </header>
  if @round.is_called_off {
    <p class="alert warning" role="status">"This round was called off."</p>
  }
  if not @round.is_over and (@stranded > 0 or @preview is not none) {
    <ReseatingPanel round_id={id} stranded={@stranded} preview={@preview}/>
  }
  <data_table.DataTable table={@table} label="Lunches">
    view cell(row, field) {
      lunch = @round.lunches[row.position]
      match field {
        "names" => {
          <span class="attendees">
            for guest in lunch.guests key guest.contact.id {
              <AttendeeTag round_id={id} guest={guest} is_over={@round.is_over}/>
            }
          </span>
        }
        "steps" => <DistanceBadge steps={lunch.steps}/>
        else => <OutcomeStatus outcome={row.outcome}/>
      }
    }
  </data_table.DataTable>
}

table label(standing: Standing) -> Str? {
  :seated      => none
  :has_left    => "Has left the office"
  :stranded    => "Stranded"
  :reseated    => "Reseated here"
  :moved_away  => "Reseated elsewhere"
  :dropped_out => "Dropped out"
}

view AttendeeTag(round_id: Text, guest: Attendee, is_over: Bool) {
  live is_gone = guest.standing is :moved_away | :dropped_out

  fn drop_out() {
    detail = "They and their table will be told by email. They can't rejoin this round."
    if await dialog.confirm(
      "Drop {identify(guest.contact)} out?",
      detail: detail,
      accept: "Drop out",
      is_destructive: true,
    ) {
      await Server.drop_outs.drop_guest(round_id, guest.contact.id)
    }
  }

  <span class="attendee">
    <PersonTag person={guest.contact} note={label(guest.standing)} is_gone={@is_gone}/>
    if not @is_gone and not is_over {
      <button
        class="ghost icon small"
        aria-label="Drop {identify(guest.contact)} out"
        data-tip="Drop them out"
        on.click={await drop_out()}
      >
        <Icon name={icons.user_minus}/>
      </button>
    }
  </span>
}

view OutcomeStatus(outcome: Outcome) {
  match outcome {
    :met => <span class="status success">"Met"</span>
    :missed => <span class="status warning">"Missed"</span>
    :waiting => <span class="status">"Waiting"</span>
    :broken_up => <span class="status danger">"Broken up"</span>
  }
}
