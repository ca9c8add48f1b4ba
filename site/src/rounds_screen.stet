// Where an organizer runs the rounds. For anyone else its queries are refused.
import calls
import icons { Icon }
import widgets/dialog
import ../../share/contact { Contact }
import ../../src/planning { OpenRound }
import ../../src/previews
import ../../src/results
import ./layout { Shell }
import ./parts { PlanHeading }
import ./plan_forms { NewRoundForm, PlanEditor }
import ./preview_panel { PreviewPanel }
import ./results_screen { History }
import ./wording { identify }

view RoundsScreen() at "/rounds" in Shell {
  live current = await Server.planning.current()
  live preview = await Server.previews.current()
  live history = await Server.results.history()

  <title>"Rounds"</title>
  <header>
    <hgroup><h1>"Rounds"</h1><p>"Open sign-ups, preview the pairs, and publish them."</p></hgroup>
  </header>
  if @current is some(round) {
    <OpenRoundCard round={round} key={round.notice.id}/>
    <PreviewPanel round={round} preview={@preview}/>
  } else {
    <NewRoundForm/>
  }
  <History rounds={@history}/>
}

view OpenRoundCard(round: OpenRound) {
  live decision = calls.deciding_on(round.notice)
  var is_editing = false

  fn cancel() {
    detail = "Those who have signed up will be told by email."
    if await dialog.confirm(
      "Cancel this round?",
      detail: detail,
      accept: "Cancel it",
      decline: "Keep it",
      is_destructive: true,
    ) {
      await Server.planning.cancel(@decision.seen)
    }
  }

  <div class="card stack">
    <div class="row">
      <PlanHeading label="Open round" plan={round.notice.plan}/>
      <div class="row end">
        <button on.click={@is_editing = true}>"Change"</button>
        <button class="ghost" on.click={await cancel()}>"Cancel round"</button>
      </div>
    </div>
    if round.is_over {
      <p class="alert warning">"This day has passed. Change the day, or cancel the round."</p>
    }
    <SignUps round={round}/>
    if @is_editing {
      <PlanEditor notice={round.notice} on.close={@is_editing = false}/>
    }
  </div>
}

view SignUps(round: OpenRound) {
  fn take_off(person: Contact) {
    detail = "They'll be told by email, and only they can sign up again."
    if await dialog.confirm(
      "Take {identify(person)} off this round?",
      detail: detail,
      accept: "Take off",
      is_destructive: true,
    ) {
      await Server.planning.take_off(round.notice.id, person.id)
    }
  }

  <h3>"{round.signed_up.size} of {round.office_size} signed up"</h3>
  <ul class="guests">
    for person in round.signed_up {
      <li>
        <span>
          {person.name}
          if person.email is some(email) { <span class="address">{email}</span> }
        </span>
        <button
          class="ghost icon small"
          aria-label="Take {identify(person)} off"
          on.click={await take_off(person)}
        >
          <Icon name={icons.x}/>
        </button>
      </li>
    }
  </ul>
}
