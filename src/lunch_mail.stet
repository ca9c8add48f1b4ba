// Who is mailed about each change to a round. A letter is queued in the change that it tells of, so
// a crash can't lose it. The folder letters/ has its words, and what happens to it from there.
import server/saved_state { Tx }
import ./access
import ./letters/outbox { discard, queue }
import ./letters/words { Message }
import ./state { Guest, LunchTable, Plan, Round, State }

pub fn tell_partners(db: State, edit tx: Tx, round_id: Str, round: Round) {
  for guest in round.tables.flat_map(table => table.guests) {
    queue(edit tx, round_id, guest.id, words.published(db, round.partners_of(guest.id), round.plan))
  }
}

pub fn tell_of_change(edit tx: Tx, round_id: Str, guests: [Guest], plan: Plan) {
  message = words.moved(plan)
  for guest in guests { queue(edit tx, round_id, guest.id, message) }
}

pub fn tell_of_cancellation(edit tx: Tx, round_id: Str, guests: [Guest], plan: Plan) {
  message = words.canceled(plan)
  for guest in guests { queue(edit tx, round_id, guest.id, message) }
}

pub fn tell_of_taking_off(edit tx: Tx, round_id: Str, person_id: Str, plan: Plan) {
  queue(edit tx, round_id, person_id, words.taken_off(plan))
}

// `round`, and the `table` that they sat at, are already without them.
pub fn tell_of_drop_out(
  db: State,
  edit tx: Tx,
  round_id: Str,
  round: Round,
  table: LunchTable,
  id: Str,
) {
  claim before queue(_, about, told, _) {
    about == round_id and access.works_here(db, told) and (told == id or table.has(told))
  }

  if id == tx.user_id {
    discard(edit tx, round_id, id)
  } else {
    queue_if_here(db, edit tx, round_id, id, words.dropped(round.plan))
  }

  for reader in table.guests {
    message = words.not_coming(db, id, round.partners_of(reader.id), round.plan)
    queue_if_here(db, edit tx, round_id, reader.id, message)
  }
}

// `guests` are those at a new or enlarged table of `round`, whose tables were as in `before`.
pub fn tell_of_reseating(
  db: State,
  edit tx: Tx,
  round_id: Str,
  round: Round,
  before: [LunchTable],
  guests: [Guest],
) {
  for guest in guests {
    queue(edit tx, round_id, guest.id, words.reseated(db, round.partners_of(guest.id), round.plan))
  }

  for guest in before.flat_map(table => table.guests) {
    if not db.is_here(guest.id) and round.has_dropped(guest.id) {
      discard(edit tx, round_id, guest.id)
    }
  }
}

// `round` still has the seats that they're losing.
pub fn tell_of_calling_off(db: State, edit tx: Tx, round_id: Str, round: Round) {
  message = words.called_off(round.plan)
  for guest in round.tables.flat_map(table => table.guests) {
    queue_if_here(db, edit tx, round_id, guest.id, message)
  }
}

// `db` already says that this person has left, or that they're back.
pub fn tell_of_leaving_or_return(db: State, edit tx: Tx, id: Str) {
  // Only the others at one of their tables are told, if they're here and its day isn't over.
  claim before queue(_, about, told, _) {
    told != id
      and access.works_here(db, told)
      and db.rounds.row(about) is some(saved)
      and (old tx).now < saved.day_ends
      and any table in saved.tables { table.has(id) and table.has(told) }
  }

  for (round_id, round) in db.published_rounds() {
    if tx.now >= round.day_ends { continue }
    table = round.tables.first_where(it => it.has(id)) else continue
    for reader in table.guests {
      if reader.id == id { continue }
      message = words.left_or_returned(db, id, round.partners_of(reader.id), round.plan)
      queue_if_here(db, edit tx, round_id, reader.id, message)
    }
  }
}

fn queue_if_here(db: State, edit tx: Tx, round_id: Str, person_id: Str, message: Message) {
  if db.is_here(person_id) {
    queue(edit tx, round_id, person_id, message)
  } else {
    // They may be back in time to get a held-up letter that's no longer true.
    discard(edit tx, round_id, person_id)
  }
}
