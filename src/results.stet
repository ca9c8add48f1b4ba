// How the published rounds went, for organizers.
import server/backend { Now, Staff }
import ../share/contact { Contact }
import ./access
import ./access { Outcome }
import ./planning { Plan }
import ./seating
import ./state { LunchTable, State }

pub data Summary {
  id: Text,
  plan: Plan,
  is_called_off: Bool,
  met: Int,
  missed: Int,
  waiting: Int,
  broken_up: Int,
  stranded: Int,  // This is 0 once the day is over.
}

pub type Standing = seated | has_left | stranded | reseated | moved_away | dropped_out
pub data Attendee { contact: Contact, standing: Standing }
pub data TableResult { guests: List<Attendee>, steps: Int?, outcome: Outcome }

// The page lists the round's tables, as they are now, under the word "lunches".
pub data RoundResult { plan: Plan, is_over: Bool, is_called_off: Bool, lunches: List<TableResult> }

// The latest come first.
export query history(staff: Staff, db: State, now: Now) -> List<Summary> {
  db.published_rounds()
    .map(((id, round)) => {
      outcomes = round.tables.map(table => access.outcome(db, staff, id, table))
      Summary {
        id,
        plan: round.plan,
        is_called_off: round.is_called_off,
        met: outcomes.count(it => it is :met),
        missed: outcomes.count(it => it is :missed),
        waiting: outcomes.count(it => it is :waiting),
        broken_up: outcomes.count(it => it is :broken_up),
        stranded: if now < round.day_ends { seating.stranded(db, round.tables).size } else { 0 },
      }
    })
    .reversed()
}

export query of_round(staff: Staff, db: State, now: Now, id: Text) -> RoundResult {
  round = access.published_round(db, staff, id)
  is_over = now >= round.day_ends
  moved_ids = Set.of(round.tables.flat_map(table => table.moved_ids))
  tables = round.tables.map(table => {
    outcome = access.outcome(db, staff, id, table)
    stranded_id = shown_as_stranded(db, table, outcome, is_over)
    guests = attendees(db, staff, table, stranded_id, moved_ids)
    TableResult { guests, steps: table.steps, outcome }
  })

  RoundResult { plan: round.plan, is_over, is_called_off: round.is_called_off, lunches: tables }
}

// Seats only matter until the day is over, but results are read long afterward. A partner who
// leaves some time after they met hasn't stranded anyone.
fn shown_as_stranded(db: State, table: LunchTable, outcome: Outcome, is_over: Bool) -> Text? {
  if is_over and outcome is :met { return none }
  seating.lone_guest(db, table)?.id
}

// Everyone who has a seat at this table, and then those who had one. `moved_ids` are those who were
// reseated from any table of the round.
fn attendees(
  db: State,
  staff: Staff,
  table: LunchTable,
  stranded_id: Text?,
  moved_ids: Set<Text>,
) -> List<Attendee> {
  seated = table.guests.map(guest => {
    id = guest.id
    attendee(db, staff, id, standing_of(db.is_here(id), stranded_id == id, moved_ids.has(id)))
  })

  moved_away = table.moved_ids.map(id => attendee(db, staff, id, :moved_away))
  dropped_out = table.dropped_ids.map(id => attendee(db, staff, id, :dropped_out))
  seated + moved_away + dropped_out
}

fn attendee(db: State, staff: Staff, id: Str, standing: Standing) -> Attendee {
  Attendee { contact: access.full_contact(db, staff, id), standing }
}

table standing_of(is_here: Bool, is_stranded: Bool, was_moved: Bool) -> Standing {
  false | _    | _    => :has_left
  _     | true | _    => :stranded
  _     | _    | true => :reseated
  _     | _    | _    => :seated
}
