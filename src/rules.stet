// What each of the rules in `State.rules` means. Each says whether a change may be saved.
import server/saved_state { Tx }
import ./matching
import ./roles { Role }
import ./seating
import ./state { LunchTable, Round, State }

fn is_organizer(tx: Tx) -> Bool { tx.role >= Role.organizer.rank() }

// ## People

pub fn own_record(before: State, after: State, tx: Tx) -> Bool {
  is_organizer(tx) or after.employees.all_changes(before.employees, (id, _, _) => id == tx.user_id)
}

// Only the admin from the server's settings adds their own account as an admin, and they're let
// off.
pub fn no_tagged_accounts(before: State, after: State, tx: Tx) -> Bool {
  after.employees.all_changes(before.employees, (id, was, _) => {
    is_first_admin = id == tx.user_id and tx.role >= Role.admin.rank()
    if was is not none or is_first_admin { return true }
    tx.members.get(id)?.name.cut('@').0.has('+') != true
  })
}

pub fn addresses_match_accounts(before: State, after: State, tx: Tx) -> Bool {
  after.addresses.all_changes(before.addresses, (id, _, _) => matches_account(after, tx, id))
    and after.employees.all_changes(before.employees, (id, _, _) => matches_account(after, tx, id))
}

fn matches_account(db: State, tx: Tx, id: Str) -> Bool {
  db.addresses.get(id) == tx.members.get(id)?.name
}

pub fn own_ticks(before: State, after: State, tx: Tx) -> Bool {
  after.ticks.all_changes(before.ticks, (id, _, _) => id == tx.user_id)
}

// ## Sign-ups

// An organizer may take someone off a round, but can't put them on it.
pub fn own_sign_up(before: State, after: State, tx: Tx) -> Bool {
  after.sign_ups.all_changes(before.sign_ups, ((_, person_id), _, ticket) => {
    person_id == tx.user_id or (ticket is none and is_organizer(tx))
  })
}

pub fn signs_up_in_time(before: State, after: State, tx: Tx) -> Bool {
  after.sign_ups.all_changes(before.sign_ups, ((round_id, _), _, ticket) => {
    before.rounds.get(round_id) is some(round)
      and round.is_open()
      and (ticket is none or tx.now < round.day_ends)
  })
}

// Someone who withdraws and signs up again can't get back the ticket that they were previewed with.
pub fn tickets_are_new(before: State, after: State) -> Bool {
  after.sign_ups.all_changes(before.sign_ups, ((round_id, _), _, ticket) => {
    preview = before.previews.get(round_id) else return true
    preview.lunches.all(lunch => lunch.guests.all(guest => ticket != guest.ticket))
  })
}

pub fn leavers_are_off(before: State, after: State) -> Bool {
  (round_id, _) = after.open_round() else return true
  after.sign_ups.all_changes(
    before.sign_ups,
    ((_, id), _, ticket) => ticket is none or after.is_here(id),
  )
    and after.employees.all_changes(before.employees, (id, was, now) => {
      is_leaving = now?.has_left == true and was?.has_left != true
      not (is_leaving and after.sign_ups.has((round_id, id)))
    })
}

// ## Rounds

// A guest may change a published round's tables, as far as the rules for seats allow.
pub fn run_by_organizers(before: State, after: State, tx: Tx) -> Bool {
  if is_organizer(tx) { return true }
  after.rounds.all_changes(before.rounds, (_, was, now) => {
    was is some(round)
      and not round.is_open()
      and now is some(revised)
      and revised == Round { ..round, tables: revised.tables }
  })
    and after.previews.all_changes(before.previews, (_, _, _) => false)
    and after.reseatings.all_changes(before.reseatings, (_, _, _) => false)
}

// ## Publishing

// An organizer agrees to a preview by its id.
pub fn previews_are_new(before: State, after: State) -> Bool {
  after.previews.all_changes(before.previews, (_, was, now) => was?.id != now?.id)
}

// Publishing adds the lunches and nothing else, so it can't move the day to get in on time.
pub fn publishes_preview(before: State, after: State, tx: Tx) -> Bool {
  all_published(before, after, (id, round) => {
    before.previews.get(id) is some(preview)
      and before.rounds.get(id) is some(planned)
      and round == Round {
        ..planned,
        lunches: preview.lunches,
        tables: preview.lunches.map(it => LunchTable(it)),
      }
      and tx.now < round.day_ends
  })
}

pub fn nobody_withdrew(before: State, after: State) -> Bool {
  all_published(before, after, (id, round) => {
    round.lunches.all(
      lunch => lunch.guests.all(guest => after.sign_ups.get((id, guest.id)) == guest.ticket)
    )
  })
}

pub fn seats_everyone(before: State, after: State) -> Bool {
  all_published(before, after, (id, round) => {
    seated = round.lunches.flat_map(lunch => lunch.guests).map(guest => guest.id)
    seated.sorted() == after.sign_ups.all().under(id).map(row => row.key().1).sorted()
  })
}

pub fn furthest_first(before: State, after: State) -> Bool {
  all_published(before, after, (_, round) => matching.is_furthest_first(after, round.lunches))
}

// Tests each round that this change publishes.
fn all_published(before: State, after: State, rule: fn(Text, Round) -> Bool) -> Bool {
  after.rounds.all_changes(before.rounds, (id, was, changed) => {
    round = changed else return true
    round.is_open() or was?.is_open() == false or rule(id, round)
  })
}

// ## Seats

pub fn stays_on_record(before: State, after: State) -> Bool {
  all_revised(before, after, (was, now) => {
    now == Round { ..was, tables: now.tables, is_called_off: now.is_called_off }
  })
}

pub fn seats_change_in_time(before: State, after: State, tx: Tx) -> Bool {
  all_revised(before, after, (was, _) => tx.now < was.day_ends)
}

pub fn own_seat(before: State, after: State, tx: Tx) -> Bool {
  is_organizer(tx)
    or all_revised(
      before,
      after,
      (was, now) => all_missing(was.tables, now.tables, id => id == tx.user_id),
    )
}

// Someone who is stranded has a seat, so this also keeps out whoever dropped out or was never in.
pub fn reseats_only_stranded(before: State, after: State, tx: Tx) -> Bool {
  all_revised(before, after, (was, now) => {
    all_missing(
      now.tables,
      was.tables,
      id => is_organizer(tx) and seating.is_stranded(before, was.tables, id),
    )
  })
}

pub fn one_seat_each(before: State, after: State) -> Bool {
  all_revised(before, after, (_, now) => {
    ids = now.tables.flat_map(table => table.guests.map(guest => guest.id))
    Set.of(ids).size == ids.size
  })
}

// Tests each round that was already published and has changed. It's false if one was removed.
fn all_revised(before: State, after: State, rule: fn(Round, Round) -> Bool) -> Bool {
  after.rounds.all_changes(before.rounds, (_, was, now) => {
    round = was else return true
    round.is_open() or (now is some(revised) and rule(round, revised))
  })
}

// Tests each guest of `tables` who isn't at the same table in `others`.
fn all_missing(tables: [LunchTable], others: [LunchTable], rule: fn(Text) -> Bool) -> Bool {
  for at, table in tables {
    if not table.guests.all(
      guest => (at < others.size and others[at].has(guest.id)) or rule(guest.id)
    ) {
      return false
    }
  }

  true
}

// ## Answers

pub fn own_answers(before: State, after: State, tx: Tx) -> Bool {
  after.answers.all_changes(before.answers, ((round_id, id, partner_id), _, _) => {
    round = before.rounds.get(round_id) else return false
    id == tx.user_id
      and id != partner_id
      and tx.now >= round.day_begins
      and round.tables.any(table => table.has(id) and table.has(partner_id))
  })
}
