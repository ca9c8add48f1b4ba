// Giving up a seat in a published round.
import calls
import server/backend { Staff, Tx, User }
import ./access
import ./lunch_mail
import ./seating
import ./state { Round, State }

export mutation drop_self(user: User, edit db: State, edit tx: Tx, round_id: Text) {
  drop(edit db, edit tx, round_id, access.own_round(db, user, round_id), user.id)
}

export mutation drop_guest(
  staff: Staff,
  edit db: State,
  edit tx: Tx,
  round_id: Text,
  guest_id: Text,
) {
  drop(edit db, edit tx, round_id, access.published_round(db, staff, round_id), guest_id)
}

export mutation call_off(staff: Staff, edit db: State, edit tx: Tx, round_id: Text) {
  round = access.published_round(db, staff, round_id)
  access.check_in_time(round, tx.now)
  tables = round.tables.map(table => seating.dropping(table, _ => true))
  db.rounds.put(round_id, Round { ..round, tables, is_called_off: true })
  db.reseatings.remove(round_id)
  lunch_mail.tell_of_calling_off(db, edit tx, round_id, round)
}

fn drop(edit db: State, edit tx: Tx, round_id: Str, take round: Round, id: Str) {
  access.check_in_time(round, tx.now)
  at = round.tables.find_where(table => table.has(id)) else {
    if round.has_dropped(id) { return }
    fail calls.not_found("That person isn't in this round.")
  }

  round.tables[at] = seating.dropping(round.tables[at], it => it == id)
  db.rounds.put(round_id, round)
  lunch_mail.tell_of_drop_out(db, edit tx, round_id, round, round.tables[at], id)
}
