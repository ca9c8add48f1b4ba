// The pairs that an organizer looks over before publishing them.
import calls
import fields
import extra/data_table
import widgets/dialog
import widgets/toasts
import ../../src/planning { OpenRound }
import ../../src/previews { Preview }
import ./parts { DistanceBadge, Party }
import ./swap_form { SwapForm }

pub view PreviewPanel(round: OpenRound, preview: Preview?) {
  <div class="card stack">
    if preview is some(made) {
      <Proposal preview={made} is_over={round.is_over}/>
    } else {
      <h2>"Pairs"</h2>
      <p class="muted">
        "Once two people have signed up, you can preview the pairs. Only organizers see them until they're published."
      </p>
      <div class="row">
        <button
          class="primary"
          disabled={round.signed_up.size < 2 or round.is_over}
          on.click={await Server.previews.make(round.notice.id)}
        >
          "Preview pairs"
        </button>
      </div>
    }
  </div>
}

view Proposal(preview: Preview, is_over: Bool) {
  live decision = calls.deciding_on(preview.proposal)
  live is_stale = preview.objection is not none
  live unchained = preview.lunches.count(lunch => lunch.steps is none)

  fn publish() {
    detail = "Everyone will be emailed their partner, and the day and meeting point can't be changed afterward."
    if await dialog.confirm("Publish these pairs?", detail: detail, accept: "Publish") {
      await Server.previews.publish(@decision.seen)
      toasts.show("The round has been published.", kind: :success)
    }
  }

  <div class="row">
    <hgroup>
      <h2>"Preview"</h2>
      <p>
        "{preview.lunches.size.with_noun("lunch", "lunches")}, {@unchained} between people with no chain"
      </p>
    </hgroup>
    <div class="row end">
      <button
        class.primary={@is_stale}
        disabled={is_over}
        on.click={await Server.previews.make(preview.proposal.notice.id)}
      >
        "Preview again"
      </button>
      <button
        class.primary={not @is_stale}
        disabled={@is_stale or is_over}
        on.click={await publish()}
      >
        "Publish round"
      </button>
    </div>
  </div>
  if preview.objection is some(reason) {
    <p class="alert danger" role="alert">"{reason} Preview again to publish."</p>
  } else if preview.lunches.size > 1 and not is_over {
    <SwapForm
      guests={preview.lunches.flat_map(lunch => lunch.guests)}
      on.swap={
        await Server.previews.swap(@decision.seen, value.one_id, value.other_id)
        toasts.show("They've been swapped.", kind: :success)
      }
    />
  }
  <PairTable preview={preview} may_be_swapped={true}/>
}

data PairRow { turn: Int }
PairRow is fields.Fields

pub view PairTable(preview: Preview, may_be_swapped: Bool = false) {
  live columns = [
    data_table.column("turn", "Pair", sortable: false, width: 64),
    data_table.column("guests", "Who", cell_class: "wrap", has_data: false),
    data_table.column("steps", "Distance", has_data: false),
  ]
  live rows = List.filled_by(preview.lunches.size, i => PairRow { turn: i + 1 })
  live table = data_table.table(@rows, row => "{row.turn}", @columns)

  <data_table.Table table={@table} label="Pairs">
    view cell(row, field) {
      lunch = preview.lunches.get(row.turn - 1) else return
      match field {
        "guests" => <Party guests={lunch.guests} withdrawn_ids={preview.withdrawn_ids}/>
        "steps" => <DistanceBadge steps={lunch.steps}/>
        else => "{row.turn}"
      }
    }
  </data_table.Table>
  if @rows.size > 10 { <data_table.Footer table={@table}/> }
  if preview.is_joining {
    <p class="muted">
      "The last person joins the other two. The distance is to the nearer of them."
    </p>
  } else if preview.lunches.any(lunch => lunch.guests.size > 2) {
    <p class="muted">
      "The number is odd, so the last person joins the pair that they're furthest from."
      if may_be_swapped { " A swap can change that." }
    </p>
  }
}
