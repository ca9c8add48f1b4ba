// An organizer previews a round's pairs, may swap people between them, and then publishes them.
part proofs/previews

import calls { Seen }
import server/backend { Staff, Tx }
import ./access
import ./lunch_mail
import ./matching
import ./proposals { Proposal, ShownPreview, who_has }
import ./state { Guest, Lunch, LunchTable, Plan, Preview, State }
import ./swapping

export query current(staff: Staff, db: State) -> ShownPreview? {
  (id, round) = try db.open_round()
  saved = try access.preview(db, staff, id)
  out_ids = withdrawn(db, id, saved.lunches).map(guest => guest.id)
  reason = objection(db, staff, id, saved.lunches)
  proposals.show(db, staff, Proposal(id, round.plan, saved.id), saved.lunches, out_ids, reason)
}

export mutation make(staff: Staff, edit db: State, edit tx: Tx, id: Text) {
  claim if succeeds {
    db.previews.row(id) is some(saved)
      and is_publishable(old db, id, saved.lunches)
      and matching.seats_nobody_twice(saved.lunches)
  }

  _ = access.upcoming_round(db, id, tx.now)
  guests = access.signed_up(db, staff, id)
  if guests.size < 2 {
    fail calls.invalid("At least two people have to sign up first.")
  }

  db.previews.put(id, Preview { id: tx.new_id(), lunches: matching.lunches_for(db, guests) })
}

export mutation swap(
  staff: Staff,
  edit db: State,
  edit tx: Tx,
  seen: Seen<Proposal>,
  one_id: Text,
  other_id: Text,
) {
  claim if succeeds { swaps(old db, db, seen.value, one_id, other_id) }
  claim if succeeds {
    db.rounds.row(seen.value.notice.id) is some(saved)
      and saved.is_open()
      and (old tx).now < saved.day_ends
  }

  claim identical(db, State { ..old db, previews: db.previews })
  claim if fails { identical(db, old db) }

  id = seen.value.notice.id
  round = access.upcoming_round(db, id, tx.now)
  before = lunches_seen(db, staff, round.plan, seen)
  lunches = swapping.swapped(db, before, one_id, other_id)
  proof same_guests_leave_nobody_out(db, id, before, lunches)
  db.previews.put(id, Preview { id: tx.new_id(), lunches })
}

export mutation publish(staff: Staff, edit db: State, edit tx: Tx, seen: Seen<Proposal>) {
  claim if succeeds { publishes(old db, db, seen.value) }

  id = seen.value.notice.id
  var round = access.upcoming_round(db, id, tx.now)
  round.lunches = lunches_seen(db, staff, round.plan, seen)
  round.tables = round.lunches.map(it => LunchTable(it))
  db.rounds.put(id, round)
  db.previews.remove(id)
  lunch_mail.tell_partners(db, edit tx, id, round)
}

// The saved preview's lunches, if it's the one that the organizer saw, and can still be published.
fn lunches_seen(db: State, staff: Staff, plan: Plan, seen: Seen<Proposal>) -> List<Lunch> {
  id = seen.value.notice.id
  saved = access.preview(db, staff, id) else fail calls.invalid("Preview the pairs first.")
  seen.check_unchanged(Proposal(id, plan, saved.id))
  if objection(db, staff, id, saved.lunches) is some(reason) {
    fail calls.invalid("{reason} Preview the pairs again.")
  }

  saved.lunches
}

fn objection(db: State, staff: Staff, round_id: Str, lunches: [Lunch]) -> Text? {
  claim (result is none) == is_publishable(db, round_id, lunches)

  gone = withdrawn(db, round_id, lunches)
  if not gone.is_empty() { return "{who_has(db, gone)} withdrawn since this preview." }

  late = access.signed_up(db, staff, round_id)
    .filter(guest => not lunches.any(lunch => lunch.has(guest.id)))
  if not late.is_empty() { return "{who_has(db, late)} signed up since this preview." }

  if matching.is_furthest_first(db, lunches) { return none }
  "The map has changed since this preview, and these pairs no longer fit it."
}

fn withdrawn(db: State, round_id: Str, lunches: [Lunch]) -> List<Guest> {
  claim result.is_empty() == are_all_still_in(db, round_id, lunches)

  lunches
    .flat_map(lunch => lunch.guests)
    .filter(guest => db.sign_ups.get((round_id, guest.id)) != guest.ticket)
}

// ## What the claims mean

// The round now has the plan and the lunches that the organizer was looking at.
spec fn publishes(before: State, after: State, proposal: Proposal) -> Bool {
  id = proposal.notice.id
  before.previews.row(id) is some(saved)
    and saved.id == proposal.preview_id
    and is_publishable(before, id, saved.lunches)
    and after.rounds.row(id) is some(round)
    and round.plan == proposal.notice.plan
    and round.lunches == saved.lunches
}

// It's the preview that the organizer was looking at, and it can be published both before and
// after.
spec fn swaps(before: State, after: State, proposal: Proposal, one_id: Str, other_id: Str) -> Bool {
  id = proposal.notice.id
  before.previews.row(id) is some(was)
    and was.id == proposal.preview_id
    and is_publishable(before, id, was.lunches)
    and after.previews.row(id) is some(now)
    and is_publishable(before, id, now.lunches)
    and swapping.has_same_guests(was.lunches, now.lunches)
    and if matching.seats_nobody_twice(was.lunches) {
      matching.seats_nobody_twice(now.lunches)
        and swapping.trades_seats(was.lunches, now.lunches, one_id, other_id)
    }
}

spec fn is_publishable(db: State, round_id: Text, lunches: [Lunch]) -> Bool {
  are_all_still_in(db, round_id, lunches)
    and leaves_nobody_out(db, round_id, lunches)
    and matching.fits_map(db, lunches)
}

spec fn are_all_still_in(db: State, round_id: Text, lunches: [Lunch]) -> Bool {
  every lunch in lunches {
    every guest in lunch.guests { db.sign_ups.row((round_id, guest.id)) == guest.ticket }
  }
}

spec fn leaves_nobody_out(db: State, round_id: Text, lunches: [Lunch]) -> Bool {
  every id: Text {
    if db.sign_ups.row((round_id, id)) is not none {
      any lunch in lunches {
        any guest in lunch.guests { guest.id == id }
      }
    }
  }
}
