// How the published rounds went, for organizers.
import server/backend { Now, Staff }
import ./access
import ./access { Contact, Outcome }
import ./planning { Plan }
import ./seating
import ./state { State }

pub data Summary {
  id: Text,
  plan: Plan,
  is_called_off: Bool,
  met: Int,
  missed: Int,
  waiting: Int,
  broken_up: Int,
  stranded: Int,  // This is 0 once the day is over.
}

pub type Standing = seated | has_left | stranded | reseated | moved_away | dropped_out
pub data Attendee { contact: Contact, standing: Standing }
pub data LunchResult { guests: List<Attendee>, steps: Int?, outcome: Outcome }
pub data RoundResult { plan: Plan, is_over: Bool, is_called_off: Bool, lunches: List<LunchResult> }

// The latest come first.
export query history(staff: Staff, db: State, now: Now) -> List<Summary> {
  db.published_rounds()
    .map(((id, round)) => {
      outcomes = round.tables.map(table => access.outcome(db, staff, id, table))
      Summary {
        id,
        plan: round.plan,
        is_called_off: round.is_called_off,
        met: outcomes.count(it => it is :met),
        missed: outcomes.count(it => it is :missed),
        waiting: outcomes.count(it => it is :waiting),
        broken_up: outcomes.count(it => it is :broken_up),
        stranded: if now < round.day_ends { seating.stranded(db, round.tables).size } else { 0 },
      }
    })
    .reversed()
}

export query of_round(staff: Staff, db: State, now: Now, id: Text) -> RoundResult {
  round = access.published_round(db, staff, id)
  (is_over, moved) = (now >= round.day_ends, Set.of(round.tables.flat_map(it => it.moved_ids)))
  lunches = round.tables.map(table => {
    outcome = access.outcome(db, staff, id, table)

    // A partner who leaves some time after they met hasn't stranded anyone.
    is_alone = seating.coming(db, table).size == 1 and not (is_over and outcome is :met)
    standings = table.guests.map(
      it => (it.id, standing(db.is_here(it.id), is_alone, moved.has(it.id)))
    )
      + table.moved_ids.map(it => (it, Standing.moved_away))
      + table.dropped_ids.map(it => (it, Standing.dropped_out))
    guests = standings.map(it => Attendee {
      contact: access.full_contact(db, staff, it.0),
      standing: it.1,
    })

    LunchResult { guests, steps: table.steps, outcome }
  })

  RoundResult { plan: round.plan, is_over, is_called_off: round.is_called_off, lunches }
}

table standing(is_here: Bool, is_alone: Bool, was_moved: Bool) -> Standing {
  false | _    | _    => :has_left
  _     | true | _    => :stranded
  _     | _    | true => :reseated
  _     | _    | _    => :seated
}
