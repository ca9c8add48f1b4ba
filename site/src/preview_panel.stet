// The pairs that an organizer looks over before publishing them.
import calls
import widgets/dialog
import widgets/toasts
import ../../src/planning { OpenRound }
import ../../src/previews
import ../../src/proposals { ShownPreview }
import ./pair_table { PairTable, about_the_third, has_third }
import ./swap_form { SwapForm }

pub view PreviewPanel(round: OpenRound, preview: ShownPreview?) {
  <div class="card stack">
    if preview is some(made) {
      <RoundPreview preview={made} is_over={round.is_over}/>
    } else {
      <h2>"Pairs"</h2>
      <p class="muted">
        "Once two people have signed up, you can preview the pairs. Only organizers see them until they're published."
      </p>
      <div class="row">
        <button
          class="primary"
          disabled={round.signed_up.size < 2 or round.is_over}
          on.click={await Server.previews.make(round.notice.id)}
        >
          "Preview pairs"
        </button>
      </div>
    }
  </div>
}

view RoundPreview(preview: ShownPreview, is_over: Bool) {
  live decision = calls.deciding_on(preview.proposal)
  live is_stale = preview.objection is not none
  live unchained = preview.lunches.count(lunch => lunch.steps is none)

  fn publish() {
    detail = "Everyone will be emailed their partner, and the day and meeting point can't be changed afterward."
    if await dialog.confirm("Publish these pairs?", detail: detail, accept: "Publish") {
      await Server.previews.publish(@decision.seen)
      toasts.show("The round has been published.", kind: :success)
    }
  }

  <div class="row">
    <hgroup>
      <h2>"Preview"</h2>
      <p>
        "{preview.lunches.size.with_noun("lunch", "lunches")}, {@unchained} between people with no chain"
      </p>
    </hgroup>
    <div class="row end">
      <button
        class.primary={@is_stale}
        disabled={is_over}
        on.click={await Server.previews.make(preview.proposal.notice.id)}
      >
        "Preview again"
      </button>
      <button
        class.primary={not @is_stale}
        disabled={@is_stale or is_over}
        on.click={await publish()}
      >
        "Publish round"
      </button>
    </div>
  </div>
  if preview.objection is some(reason) {
    <p class="alert danger" role="alert">"{reason} Preview again to publish."</p>
  } else if preview.lunches.size > 1 and not is_over {
    <SwapForm
      guests={preview.lunches.flat_map(lunch => lunch.guests)}
      on.swap={
        await Server.previews.swap(@decision.seen, value.one_id, value.other_id)
        toasts.show("They've been swapped.", kind: :success)
      }
    />
  }
  <PairTable preview={preview}/>
  if has_third(preview) {
    <p class="muted">"{about_the_third} A swap can change that."</p>
  }
}
