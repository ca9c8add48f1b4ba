// A published lunch, as one of its guests sees it.
import avatar { Avatar }
import locale
import widgets/dialog
import ../../src/drop_outs
import ../../src/lunches { Answer, MyLunch, Partner, Seat }
import ./parts { PlanHeading }
import ./wording { first_name }

// Whether the user has said "We met" of a partner who is still coming.
pub fn has_met(lunch: MyLunch) -> Bool {
  lunch.partners.any(partner => not partner.has_left and partner.my_answer == :met)
}

table seat_notice(seat: Seat, is_over: Bool) -> Str? {
  :shared      | _     => none
  :stranded    | false => "Nobody else is coming. An organizer may find you another table."
  :stranded    | true  => "Nobody else was left at your table."
  :dropped_out | _     => "You're out of this round."
  :called_off  | _     => "This round was called off."
}

pub view LunchCard(lunch: MyLunch) {
  fn drop_out() {
    detail = "Anyone still coming at your table will be told by email. You can't rejoin this round."
    if await dialog.confirm(
      "Drop out of this lunch?",
      detail: detail,
      accept: "Drop out",
      decline: "Keep my seat",
      is_destructive: true,
    ) {
      await Server.drop_outs.drop_self(lunch.round_id)
    }
  }

  <div class="card stack lunch">
    <PlanHeading
      label={if lunch.partners.size > 1 { "Your lunch for three" } else { "Your lunch" }}
      plan={lunch.plan}
    />
    for partner in lunch.partners key partner.contact.id {
      <div class="partner">
        <Avatar name={partner.contact.name} class="large"/>
        <div class="about">
          <h3>{partner.contact.name}</h3>
          if partner.contact.email is some(email) {
            <p><a class="address" href="mailto:{email}">{email}</a></p>
          }
          <p class="muted">
            if partner.has_left { "Has left the office" } else { {partner.contact.team} }
          </p>
          if not partner.contact.topics.is_blank() {
            <p><span class="muted">"Ask about: "</span>{partner.contact.topics}</p>
          }
        </div>
        if not partner.has_left {
          <a href="/map?person={partner.contact.id}">
            "Find {first_name(partner.contact.name)} on the map"
          </a>
        }
      </div>
      if lunch.is_due {
        <div class="row">
          <AnswerButtons round_id={lunch.round_id} partner={partner}/>
          <p class="standing muted" role="status">{standing(partner)}</p>
        </div>
      }
    }
    // A partner who has left may have done so long after the day.
    if not lunch.is_over or lunch.partners.is_empty() {
      if seat_notice(lunch.seat, lunch.is_over) is some(notice) {
        <p class="alert warning" role="status">{notice}</p>
      } else if not lunch.is_due {
        <p class="muted">"Come back on the day to say whether you met."</p>
      }
    }
    if lunch.seat is :shared | :stranded and not lunch.is_over and not has_met(lunch) {
      <div class="row"><button class="end" on.click={await drop_out()}>"I can't come"</button></div>
    }
  </div>
}

pub view PastLunches(lunches: List<MyLunch>) {
  <div class="card stack">
    <h2>"Earlier lunches"</h2>
    <ul class="list past">
      for lunch in lunches {
        if lunch.partners.is_empty() and seat_notice(lunch.seat, lunch.is_over) is some(notice) {
          <li><div><small>"{locale.date(lunch.plan.day)} · {notice}"</small></div></li>
        }
        for partner in lunch.partners key partner.contact.id {
          <li>
            <Avatar name={partner.contact.name}/>
            <div>
              <strong>{partner.contact.name}</strong>
              <small>"{locale.date(lunch.plan.day)} · {standing(partner)}"</small>
            </div>
            <AnswerButtons round_id={lunch.round_id} partner={partner}/>
          </li>
        }
      }
    </ul>
  </div>
}

view AnswerButtons(round_id: Text, partner: Partner) {
  <span
    class={if partner.my_answer is none { "row" } else { "segmented" }}
    role="group"
    aria-label="Did you meet?"
  >
    for answer in Answer.all {
      label = if answer is :met { "We met" } else { "We didn't" }
      <button
        aria-label="{label}: {partner.contact.name}"
        class.primary={partner.my_answer is none and answer is :met}
        aria-pressed={partner.my_answer == answer}
        on.click={await Server.lunches.mark(round_id, partner.contact.id, answer)}
      >
        {label}
      </button>
    }
  </span>
}

fn standing(partner: Partner) -> Text {
  name = first_name(partner.contact.name)
  match (partner.my_answer, partner.their_answer) {
    (none, some(:met)) => "{name} says you met. Did you?"
    (none, _) => "Did you meet?"
    (some(:missed), _) => "It didn't happen this time."
    (some(:met), none) => "Waiting for {name} to confirm."
    (some(:met), some(:missed)) => "{name} says it didn't happen."
    (some(:met), some(:met)) => "You've both confirmed it."
  }
}
