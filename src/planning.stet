// An organizer opens a round, changes or cancels it, and sees who has signed up.
import calls { Edit, Seen }
import time
import tzdata
import server/backend { Now, Staff, Tx }
import ../share/contact { Contact }
import ./access
import ./lunch_mail
import ./state { Round, State }

pub type Plan = state.Plan

pub data Notice { id: Text, plan: Plan }
pub data OpenRound { notice: Notice, is_over: Bool, signed_up: List<Contact>, office_size: Int }

export query current(staff: Staff, db: State, now: Now) -> OpenRound? {
  (id, round) = try db.open_round()
  OpenRound {
    notice: Notice { id, plan: round.plan },
    is_over: now >= round.day_ends,
    signed_up: access.signed_up(db, staff, id).map(guest => access.contact(db, guest.id)),
    office_size: access.office(db).size,
  }
}

// `zone_name` is the organizer's time zone, which says when the office's day begins and ends.
export mutation open(_: Staff, edit db: State, edit tx: Tx, zone_name: Text, plan: Plan) {
  if db.open_round() is not none {
    fail calls.invalid("Another round is already open. Publish or cancel that one first.")
  }

  db.rounds.insert(tx.new_id(), new_round(plan, zone_name, tx.now))
}

export mutation change(
  staff: Staff,
  edit db: State,
  edit tx: Tx,
  id: Text,
  zone_name: Text,
  edited: Edit<Plan>,
) -> Plan {
  old_plan = access.open_round(db, id).plan
  plan = edited.over(old_plan)
  db.rounds.put(id, new_round(plan, zone_name, tx.now))
  if plan != old_plan {
    lunch_mail.tell_of_change(edit tx, id, access.signed_up(db, staff, id), plan)
  }

  plan
}

export mutation cancel(staff: Staff, edit db: State, edit tx: Tx, seen: Seen<Notice>) {
  claim if succeeds {
    every person_id: Text { db.sign_ups.row((seen.value.id, person_id)) is none }
  }

  id = seen.value.id
  plan = access.open_round(db, id).plan
  seen.check_unchanged(Notice { id, plan })
  lunch_mail.tell_of_cancellation(edit tx, id, access.signed_up(db, staff, id), plan)
  db.rounds.remove(id)
  db.previews.remove(id)
  _ = db.sign_ups.remove_range(:under(id))
}

// For someone who can't withdraw by themselves, as when they're off sick.
export mutation take_off(_: Staff, edit db: State, edit tx: Tx, id: Text, person_id: Text) {
  claim succeeds == access.is_unpublished(old db, id)
  claim if succeeds { db.sign_ups.row((id, person_id)) is none }
  claim db.sign_ups.differs_only_at(old db.sign_ups, (id, person_id))

  plan = access.open_round(db, id).plan
  if not db.sign_ups.has((id, person_id)) { return }
  db.sign_ups.remove((id, person_id))
  lunch_mail.tell_of_taking_off(edit tx, id, person_id, plan)
}

fn new_round(plan: Plan, zone_name: Str, now: Moment) -> Round {
  zone = tzdata.load(zone_name)
    else fail calls.invalid("Your device's time zone isn't one that we know.")
  days_ahead = time.days_between(zone.to_local(now).date, plan.day)
  if days_ahead < 0 {
    fail calls.invalid("That day has already passed.", field: "day")
  }

  if days_ahead > 366 {
    fail calls.invalid("Choose a day in the coming year.", field: "day")
  }

  next_day = plan.day.plus_days(1) else panic("the calendar runs to the year 9999")
  Round { plan, day_begins: zone.start_of_day(plan.day), day_ends: zone.start_of_day(next_day) }
}
