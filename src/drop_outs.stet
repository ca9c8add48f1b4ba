// Giving up a seat in a published round.
import calls
import server/backend { Staff, Tx, User }
import ./access
import ./lunch_mail
import ./seating
import ./state { Round, State }

export mutation drop_self(user: User, edit db: State, edit tx: Tx, round_id: Text) {
  claim succeeds == may_drop(old db, round_id, user.id, (old tx).now)
  claim if succeeds { frees_just_their_seat(old db, db, round_id, user.id) }

  drop(edit db, edit tx, round_id, access.own_round(db, user, round_id), user.id)
}

export mutation drop_guest(
  staff: Staff,
  edit db: State,
  edit tx: Tx,
  round_id: Text,
  guest_id: Text,
) {
  claim succeeds == may_drop(old db, round_id, guest_id, (old tx).now)
  claim if succeeds { frees_just_their_seat(old db, db, round_id, guest_id) }

  drop(edit db, edit tx, round_id, access.published_round(db, staff, round_id), guest_id)
}

export mutation call_off(staff: Staff, edit db: State, edit tx: Tx, round_id: Text) {
  claim if succeeds {
    db.rounds.row(round_id) is some(saved)
      and saved.is_called_off
      and every table in saved.tables { table.guests.is_empty() }
  }

  round = access.published_round(db, staff, round_id)
  access.check_in_time(round, tx.now)
  tables = round.tables.map(table => seating.dropping(table, _ => true))
  db.rounds.put(round_id, Round { ..round, tables, is_called_off: true })
  db.reseatings.remove(round_id)
  lunch_mail.tell_of_calling_off(db, edit tx, round_id, round)
}

fn drop(edit db: State, edit tx: Tx, round_id: Str, take round: Round, id: Str) {
  access.check_in_time(round, tx.now)
  at = round.tables.find_where(table => table.has(id)) else {
    if round.has_dropped(id) { return }
    fail calls.not_found("That person isn't in this round.")
  }

  round.tables = round.tables.map(table => seating.dropping(table, it => it == id))
  db.rounds.put(round_id, round)
  lunch_mail.tell_of_drop_out(db, edit tx, round_id, round, round.tables[at], id)
}

// ## What the claims mean

// No answer comes into it.
spec fn may_drop(db: State, round_id: Str, id: Str, now: Moment) -> Bool {
  db.rounds.row(round_id) is some(round)
    and not round.lunches.is_empty()
    and now < round.day_ends
    and any table in round.tables { table.has(id) or table.dropped_ids.has(id) }
}

spec fn frees_just_their_seat(before: State, after: State, round_id: Str, id: Str) -> Bool {
  identical(before.ticks, after.ticks)
    and before.rounds.row(round_id) is some(was)
    and after.rounds.row(round_id) is some(now)
    and now.tables.size == was.tables.size
    and every at, table in now.tables {
      every other: Text {
        table.has(other) == (other != id and was.tables[at].has(other))
      }
    }
}
