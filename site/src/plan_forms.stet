// The forms that open a round and change one.
import editing { Draft }
import locale
import widgets/dialog
import ../../src/planning { Notice, Plan }
import ./layout { Field }

pub view NewRoundForm() {
  var draft = Draft<Plan>.blank()

  <form
    class="card"
    edits={edit @draft}
    key={1}
    on.submit={await Server.planning.open(own_zone(), form)}
  >
    <h2>"Open the next round"</h2>
    <PlanFields plan={edit @draft}/>
    <footer><button class="primary">"Open sign-ups"</button></footer>
  </form>
}

pub view PlanEditor(notice: Notice, on.close) {
  var draft = Draft.of(notice.plan)

  <dialog.Dialog aria-label="Change this round" on.close={on.close()}>
    <form
      edits={edit @draft}
      key={notice.id}
      on.submit={
        await Server.planning.change(notice.id, own_zone(), form)
        on.close()
      }
    >
      <h2>"Change this round"</h2>
      <p class="muted">"Those who have signed up stay in, and are told by email."</p>
      <PlanFields plan={edit @draft}/>
      <footer>
        <button type="button" on.click={on.close()}>"Cancel"</button>
        <button class="primary">"Save"</button>
      </footer>
    </form>
  </dialog.Dialog>
}

view PlanFields(edit plan: Draft<Plan>) {
  <div class="columns panels">
    <Field label="Day" type="date" value={edit @plan.day} required/>
    <Field
      label="When and where to meet"
      value={edit @plan.meeting_point}
      placeholder="12:30 in the lobby"
      required
    />
  </div>
}

fn own_zone() -> Text { locale.zone_name() else "UTC" }
