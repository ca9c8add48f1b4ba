// A published lunch, as one of its guests sees it.
import avatar { Avatar }
import locale
import ../../src/lunches { Answer, MyLunch, Partner }
import ./parts { PlanHeading }
import ./wording { first_name }

pub view LunchCard(lunch: MyLunch) {
  <div class="card stack lunch">
    <PlanHeading
      label={if lunch.partners.size > 1 { "Your lunch for three" } else { "Your lunch" }}
      plan={lunch.plan}
    />
    for partner in lunch.partners key partner.contact.id {
      <div class="partner">
        <Avatar name={partner.contact.name} class="large"/>
        <div class="about">
          <h3>{partner.contact.name}</h3>
          if partner.contact.email is some(email) {
            <p><a class="address" href="mailto:{email}">{email}</a></p>
          }
          <p class="muted">
            if partner.has_left { "Has left the office" } else { {partner.contact.team} }
          </p>
          if not partner.contact.topics.is_blank() {
            <p><span class="muted">"Ask about: "</span>{partner.contact.topics}</p>
          }
        </div>
        if not partner.has_left {
          <a href="/map?person={partner.contact.id}">
            "Find {first_name(partner.contact.name)} on the map"
          </a>
        }
      </div>
      if lunch.is_due {
        <div class="row">
          <AnswerButtons round_id={lunch.round_id} partner={partner}/>
          <p class="standing muted" role="status">{standing(partner)}</p>
        </div>
      }
    }
    if not lunch.is_due {
      <p class="muted">"Come back on the day to say whether you met."</p>
    }
  </div>
}

pub view PastLunches(lunches: List<MyLunch>) {
  <div class="card stack">
    <h2>"Earlier lunches"</h2>
    <ul class="list past">
      for lunch in lunches {
        for partner in lunch.partners key partner.contact.id {
          <li>
            <Avatar name={partner.contact.name}/>
            <div>
              <strong>{partner.contact.name}</strong>
              <small>"{locale.date(lunch.plan.day)} · {standing(partner)}"</small>
            </div>
            <AnswerButtons round_id={lunch.round_id} partner={partner}/>
          </li>
        }
      }
    </ul>
  </div>
}

view AnswerButtons(round_id: Text, partner: Partner) {
  <span
    class={if partner.my_answer is none { "row" } else { "segmented" }}
    role="group"
    aria-label="Did you meet?"
  >
    for answer in Answer.all {
      label = if answer is :met { "We met" } else { "We didn't" }
      <button
        aria-label="{label}: {partner.contact.name}"
        class.primary={partner.my_answer is none and answer is :met}
        aria-pressed={partner.my_answer == answer}
        on.click={await Server.lunches.mark(round_id, partner.contact.id, answer)}
      >
        {label}
      </button>
    }
  </span>
}

fn standing(partner: Partner) -> Text {
  name = first_name(partner.contact.name)
  match (partner.my_answer, partner.their_answer) {
    (none, some(:met)) => "{name} says you met. Did you?"
    (none, _) => "Did you meet?"
    (some(:missed), _) => "It didn't happen this time."
    (some(:met), none) => "Waiting for {name} to confirm."
    (some(:met), some(:missed)) => "{name} says it didn't happen."
    (some(:met), some(:met)) => "You've both confirmed it."
  }
}
