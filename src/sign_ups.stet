// An employee signs up for the next round, or withdraws from it.
import calls { Seen }
import server/backend { Now, Tx, User }
import ./access
import ./planning { Notice }
import ./state { State }

pub data NextRound { notice: Notice, headcount: Int, is_signed_up: Bool, is_over: Bool }

export query next_round(user: User, db: State, now: Now) -> NextRound? {
  (id, round) = try db.open_round()
  NextRound {
    notice: Notice { id, plan: round.plan },
    headcount: db.sign_ups.count_under(id),
    is_signed_up: db.sign_ups.has((id, user.id)),
    is_over: now >= round.day_ends,
  }
}

export mutation sign_up(user: User, edit db: State, edit tx: Tx, seen: Seen<Notice>) {
  spec key = (seen.value.id, user.id)
  claim if succeeds { db.sign_ups.row(key) is not none }
  claim db.sign_ups.differs_only_at(old db.sign_ups, key)

  // A second press isn't a withdrawal.
  claim if (old db).sign_ups.row(key) is some(ticket) { db.sign_ups.row(key) == ticket }

  id = seen.value.id
  seen.check_unchanged(Notice { id, plan: access.upcoming_round(db, id, tx.now).plan })
  if not db.is_here(user.id) { fail calls.forbidden("Your account has been disabled.") }
  if not db.sign_ups.has((id, user.id)) { db.sign_ups.insert((id, user.id), tx.new_id()) }
}

export mutation withdraw(user: User, edit db: State, id: Text) {
  claim succeeds == access.is_unpublished(old db, id)
  claim if succeeds { db.sign_ups.row((id, user.id)) is none }
  claim db.sign_ups.differs_only_at(old db.sign_ups, (id, user.id))

  _ = access.open_round(db, id)
  db.sign_ups.remove((id, user.id))
}
