// An organizer previews new seats for a round's stranded guests, and then publishes them.
import calls { Seen }
import server/backend { Staff, Tx }
import ./access
import ./lunch_mail
import ./matching
import ./pairing { rank }
import ./proposals { Proposal, ShownPreview, who_has }
import ./seating
import ./state { Guest, Joining, LunchTable, NewSeats, Reseating, Round, State }

export query current(staff: Staff, db: State, id: Text) -> ShownPreview? {
  round = access.published_round(db, staff, id)
  saved = try access.reseating(db, staff, id)
  out_ids = dropped(round, saved.seats).map(guest => guest.id) + saved.disabled_ids
  reason = objection(db, staff, id, round, saved)
  (proposal, is_joining) = (Proposal(id, round.plan, saved.id), saved.seats is :joining(_))
  proposals.show(db, staff, proposal, saved.seats.lunches(), out_ids, reason, is_joining)
}

export mutation make(staff: Staff, edit db: State, edit tx: Tx, id: Text) {
  round = round_to_reseat(db, staff, id, tx.now)
  db.reseatings.put(id, Reseating { id: tx.new_id(), seats: new_seats(db, staff, id, round) })
}

export mutation publish(staff: Staff, edit db: State, edit tx: Tx, seen: Seen<Proposal>) {
  claim if succeeds { publishes(old db, db, staff, seen.value) }

  id = seen.value.notice.id
  var round = round_to_reseat(db, staff, id, tx.now)
  saved = access.reseating(db, staff, id) else fail calls.invalid("Preview the reseating first.")
  seen.check_unchanged(Proposal(id, round.plan, saved.id))
  if objection(db, staff, id, round, saved) is some(reason) {
    fail calls.invalid("{reason} Preview the reseating again.")
  }

  before = copy round.tables
  round.tables = seating.reseated(db, before, saved.seats)
  db.rounds.put(id, round)
  db.reseatings.remove(id)
  lunch_mail.tell_of_reseating(db, edit tx, id, round, before, everyone_in(saved.seats))
}

// Being enabled again doesn't undo this.
pub fn note_disabled(edit db: State, id: Str) {
  for round_id in db.reseatings.all().keys() {
    var saved = db.reseatings.get(round_id) else panic("it was just listed")
    if saved.seats.lunches().any(lunch => lunch.has(id)) and not saved.disabled_ids.has(id) {
      saved.disabled_ids.push(id)
      db.reseatings.put(round_id, saved)
    }
  }
}

fn round_to_reseat(db: State, staff: Staff, id: Str, now: Moment) -> Round {
  round = access.published_round(db, staff, id)
  access.check_in_time(round, now)
  if round.is_called_off { fail calls.invalid("This round was called off.") }
  round
}

fn new_seats(db: State, staff: Staff, id: Str, round: Round) -> NewSeats {
  stranded = seating.stranded(db, round.tables)
  if stranded.size >= 2 { return :together(matching.lunches_for(db, stranded)) }
  guest = stranded.first() else fail calls.invalid("Nobody is stranded.")
  if best_joinings(db, staff, id, round, guest).first() is some(best) { return :joining(best) }

  needs = "It takes one where exactly two are still coming, and whose lunch is still waiting."
  fail calls.invalid("No table has room for {access.profile(db, guest.id).name}. {needs}")
}

// Of the tables that have room, those whose nearer guest is furthest, as they're listed.
fn best_joinings(db: State, staff: Staff, id: Str, round: Round, guest: Guest) -> List<Joining> {
  claim every joining in result {
    joining.guest == guest and fits(db, round, :joining(joining))
  }

  claim every joining in result { is_furthest(db, staff, id, round, joining) }

  choices = joinings(db, staff, id, round, guest)
  widest = choices.map(it => rank(it.steps)).max()
  choices.filter(it => rank(it.steps) == widest)
}

fn joinings(db: State, staff: Staff, id: Str, round: Round, guest: Guest) -> List<Joining> {
  claim every joining in result {
    joining.guest == guest
      and fits(db, round, :joining(joining))
      and takes_third(db, staff, id, round.tables[joining.position])
  }

  claim every at, table in round.tables {
    if takes_third(db, staff, id, table) {
      any joining in result { joining.position == at }
    }
  }

  positions = List
    .filled_by(round.tables.size, at => at)
    .filter(at => takes_third(db, staff, id, round.tables[at]))
  pairs = positions.map(at => {
    party = seating.coming(db, round.tables[at])
    [party[0], party[1]]
  })

  gaps = matching.steps_to_nearer(db, guest.id, pairs)
  List.filled_by(pairs.size, i => Joining {
    guest,
    position: positions[i],
    hosts: pairs[i],
    steps: gaps[i],
  })
}

fn takes_third(db: State, staff: Staff, id: Str, table: LunchTable) -> Bool {
  claim result
    == (table.guests.count(it => access.works_here(db, it.id)) == 2
      and access.outcome(db, staff, id, table) is :waiting)

  seating.coming(db, table).size == 2 and access.outcome(db, staff, id, table) is :waiting
}

fn objection(db: State, staff: Staff, id: Str, round: Round, saved: Reseating) -> Text? {
  claim if result is none { is_publishable(db, staff, id, round, saved) }

  out = dropped(round, saved.seats)
  if not out.is_empty() { return "{who_has(db, out)} dropped out since this preview." }

  disabled = everyone_in(saved.seats).filter(guest => saved.disabled_ids.has(guest.id))
  if not disabled.is_empty() {
    return "{who_has(db, disabled)} been disabled since this preview."
  }

  if not is_for_the_stranded(db, round, saved.seats) { return "Different people are stranded now." }

  match saved.seats {
    :together(lunches) => {
      if matching.is_furthest_first(db, lunches) and matching.suits_odd_one(db, lunches) {
        return none
      }

      "The map has changed since this preview, and these seats no longer fit it."
    }
    :joining(joining) => {
      if best_joinings(db, staff, id, round, joining.guest).has(joining) { return none }
      "The tables or the map have changed since this preview, and this seat no longer fits them."
    }
  }
}

fn is_for_the_stranded(db: State, round: Round, seats: NewSeats) -> Bool {
  claim if result { seating.moves_just_stranded(db, round.tables, seats) }

  stranded = seating.stranded(db, round.tables)
  movers: List<Guest> = if seats is :joining(it) { [it.guest] } else { everyone_in(seats) }
  movers.all(it => stranded.has(it)) and stranded.all(it => movers.has(it))
}

fn everyone_in(seats: NewSeats) -> List<Guest> {
  claim every guest: Guest { result.has(guest) == is_in(seats, guest) }

  seats.lunches().flat_map(lunch => lunch.guests)
}

fn dropped(round: Round, seats: NewSeats) -> List<Guest> {
  everyone_in(seats).filter(guest => round.has_dropped(guest.id))
}

// ## What the claims mean

// It's the preview that the organizer was looking at, and costs nobody who is here their lunch.
spec fn publishes(before: State, after: State, staff: Staff, proposal: Proposal) -> Bool {
  id = proposal.notice.id
  before.reseatings.row(id) is some(saved)
    and saved.id == proposal.preview_id
    and before.rounds.row(id) is some(was)
    and is_publishable(before, staff, id, was, saved)
    and after.rounds.row(id) is some(now)
    and seating.leaves_nobody_out(before, was.tables, now.tables)
}

spec fn is_publishable(db: State, staff: Staff, id: Str, round: Round, saved: Reseating) -> Bool {
  seating.moves_just_stranded(db, round.tables, saved.seats)
    and fits(db, round, saved.seats)
    and (if saved.seats is :joining(it) { is_furthest(db, staff, id, round, it) })
    and every guest: Guest {
      if is_in(saved.seats, guest) {
        not round.has_dropped(guest.id) and not saved.disabled_ids.has(guest.id)
      }
    }
}

spec fn is_in(seats: NewSeats, guest: Guest) -> Bool {
  seating.moves(seats, guest) or (seats is :joining(it) and it.hosts.has(guest))
}

spec fn fits(db: State, round: Round, seats: NewSeats) -> Bool {
  match seats {
    :together(lunches) => matching.fits_map(db, lunches) and every lunch in lunches {
      every other in lunches { matching.suits_third(db, lunch, other) }
    }
    :joining(it) => seating.has_room(db, round.tables, it)
      and matching.is_nearer_at(db, it.guest.id, it.hosts, it.steps)
  }
}

// At each table that would take them, the nearer guest is no further from them.
spec fn is_furthest(db: State, staff: Staff, id: Str, round: Round, chosen: Joining) -> Bool {
  takes_third(db, staff, id, round.tables[chosen.position]) and every at, table in round.tables {
    if takes_third(db, staff, id, table) {
      any other: Joining {
        other.guest == chosen.guest
          and other.position == at
          and fits(db, round, :joining(other))
          and (chosen.steps is none
            or (other.steps is some(less) and chosen.steps is some(more) and less <= more))
      }
    }
  }
}
