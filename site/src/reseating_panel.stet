// New seats for a round's stranded guests, which an organizer looks over before publishing them.
import calls
import widgets/dialog
import widgets/toasts
import ../../src/proposals { ShownPreview }
import ../../src/reseatings
import ./pair_table { PairTable, about_the_third, has_third }

pub view ReseatingPanel(round_id: Text, stranded: Int, preview: ShownPreview?) {
  live is_ready = preview is some(made) and made.objection is none

  <div class="card stack reseating">
    <div class="row">
      <hgroup>
        <h2>"Reseating"</h2>
        <p>
          "{stranded.with_noun("guest is", "guests are")} stranded. Only organizers see a preview."
        </p>
      </hgroup>
      <div class="row end">
        <button class.primary={not @is_ready} on.click={await Server.reseatings.make(round_id)}>
          {if preview is none { "Preview reseating" } else { "Preview again" }}
        </button>
        if preview is some(made) { <PublishButton preview={made}/> }
      </div>
    </div>
    if preview is some(made) {
      if made.objection is some(reason) {
        <p class="alert danger" role="alert">"{reason} This can't be published."</p>
      }
      <PairTable preview={made}/>
      if made.is_joining {
        <p class="muted">
          "The last person joins the other two. The distance is to the nearer of them."
        </p>
      } else if has_third(made) {
        <p class="muted">{about_the_third}</p>
      }
    }
  </div>
}

view PublishButton(preview: ShownPreview) {
  live decision = calls.deciding_on(preview.proposal)
  live is_stale = preview.objection is not none

  fn publish() {
    detail = "Everyone in it will be emailed. Anyone disabled at a table that loses or gains a guest will be dropped out."
    if await dialog.confirm("Publish this reseating?", detail: detail, accept: "Publish") {
      await Server.reseatings.publish(@decision.seen)
      toasts.show("The reseating has been published.", kind: :success)
    }
  }

  <button class.primary={not @is_stale} disabled={@is_stale} on.click={await publish()}>
    "Publish reseating"
  </button>
}
