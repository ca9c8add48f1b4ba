// The round that's open, as an employee sees it.
import calls
import ../../src/sign_ups { NextRound }
import ./parts { PlanHeading }

pub view NextRoundCard(round: NextRound) {
  live decision = calls.deciding_on(round.notice)

  <div class="card stack">
    <PlanHeading label="Next round" plan={round.notice.plan}/>
    if round.is_over {
      <p class="alert warning">
        "This day passed with no pairs. An organizer needs to pick a new one."
      </p>
    } else if round.is_signed_up {
      <p class="alert success">
        "You're in! We'll email you your partner when the pairs are published."
      </p>
    }
    <div class="row" style.gap="1rem">
      if not round.is_signed_up and not round.is_over {
        <button class="primary" on.click={await Server.sign_ups.sign_up(@decision.seen)}>
          "Count me in"
        </button>
      }
      <span class="muted">
        "{round.headcount.with_noun("person has", "people have")} signed up"
      </span>

      // This is at the other end, so that a double click doesn't undo itself.
      if round.is_signed_up {
        <button class="end" on.click={await Server.sign_ups.withdraw(round.notice.id)}>
          "Withdraw"
        </button>
      }
    </div>
  </div>
}
