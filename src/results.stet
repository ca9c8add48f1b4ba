// How the published rounds went, for organizers.
import calls
import server/backend { Staff }
import ./access
import ./access { Contact, Outcome }
import ./planning { Plan }
import ./state { State }

pub data Summary { id: Text, plan: Plan, lunches: Int, met: Int, missed: Int }
pub data LunchResult { guests: List<Contact>, steps: Int?, outcome: Outcome }
pub data RoundResult { plan: Plan, lunches: List<LunchResult> }

// The latest come first.
export query history(staff: Staff, db: State) -> List<Summary> {
  db.published_rounds().reversed().map(((id, round)) => {
    outcomes = round.tables.map(lunch => access.outcome(db, staff, id, lunch))
    Summary {
      id,
      plan: round.plan,
      lunches: outcomes.size,
      met: outcomes.count(it => it is :met),
      missed: outcomes.count(it => it is :missed),
    }
  })
}

export query of_round(staff: Staff, db: State, id: Text) -> RoundResult {
  round = access.published_round(db, staff, id)
  lunches = round.tables.map(lunch => LunchResult {
    guests: lunch.guests.map(guest => access.full_contact(db, staff, guest.id)),
    steps: lunch.steps,
    outcome: access.outcome(db, staff, id, lunch),
  })

  RoundResult { plan: round.plan, lunches }
}
