// An employee's own lunches, and their word on whether each one happened.
part proofs/lunches

import calls
import server/backend { Now, Tx, User }
import server/private_rows { Private }
import ../share/contact { Contact }
import ./access
import ./planning { Plan }
import ./state { Round, State, Tick }

pub type Answer = state.Answer

pub data Partner { contact: Contact, has_left: Bool, my_answer: Answer?, their_answer: Answer? }
pub type Seat = shared | stranded | dropped_out | called_off

pub data MyLunch {
  key round_id: Text,
  plan: Plan,
  is_due: Bool,
  is_over: Bool,
  seat: Seat,
  partners: List<Partner>,
}

// The latest come first.
export query mine(user: User, db: State, now: Now) -> List<MyLunch> {
  var rounds = db.published_rounds()
  rounds.retain(((_, round)) => round.includes(user.id))
  rounds.reverse()
  rounds.map(((id, round)) => describe_lunch(db, user, now, id, round))
}

fn describe_lunch(db: State, user: User, now: Moment, round_id: Str, round: Round) -> MyLunch {
  partners = round.partners_of(user.id).map(id => describe_partner(db, user, round_id, id))

  // `seating.is_stranded` also asks whether the guest still works here, and looks through every
  // table. A card takes its reader to be here, and goes by just the partners that it shows.
  is_alone = partners.all(it => it.has_left)
  MyLunch {
    round_id,
    plan: round.plan,
    is_due: now >= round.day_begins,
    is_over: now >= round.day_ends,
    seat: seat_of(round.is_called_off, round.has_dropped(user.id), is_alone),
    partners,
  }
}

table seat_of(is_called_off: Bool, has_dropped: Bool, is_alone: Bool) -> Seat {
  true | _    | _    => :called_off
  _    | true | _    => :dropped_out
  _    | _    | true => :stranded
  _    | _    | _    => :shared
}

fn describe_partner(db: State, user: User, round_id: Str, id: Str) -> Partner {
  (my_answer, their_answer) = access.answers_with(db, user, round_id, id)
  Partner { contact: access.contact(db, id), has_left: not db.is_here(id), my_answer, their_answer }
}

// Saying that you met someone ticks them, so the lunch is an acquaintance once you both have.
export mutation mark(
  user: User,
  edit db: State,
  edit tx: Tx,
  round_id: Text,
  partner_id: Text,
  answer: Answer,
) {
  claim if succeeds { access.said(db, round_id, user.id, partner_id) == answer }
  claim if succeeds and answer is :met { access.has_ticked(db, user.id, partner_id) }
  claim access.keeps_other_ticks(old db, db, user.id, partner_id)

  // "We didn't" never makes an acquaintance.
  claim if answer is :missed and access.has_ticked(db, user.id, partner_id) {
    access.has_ticked(old db, user.id, partner_id)
  }

  // It leaves the tick just if that was also given in another way.
  claim if succeeds and answer is :missed {
    access.has_ticked(db, user.id, partner_id)
      == (access.saved_tick(old db, user.id, partner_id) is some(given)
        and (given.by_hand_at is not none or any id in given.round_ids { id != round_id }))
  }

  round = access.round_shared_with(db, user, round_id, partner_id)
  if tx.now < round.day_begins {
    fail calls.invalid("You can say whether you met from the day of the lunch.")
  }

  db.answers.put((round_id, user.id, partner_id), Private(user.id, answer))

  var ticks = access.own_ticks(db, user)
  edit tick = ticks.get_or_insert(partner_id, Tick {})

  // A lunch may be what led to a tick by hand, but not to one from before its day.
  is_older = tick.by_hand_at is some(at) and at < round.day_begins
  if answer is :missed {
    tick.round_ids.retain(id => id != round_id)
  } else if not is_older and not tick.round_ids.has(round_id) {
    tick.round_ids.push(round_id)
  }

  prove if answer is :missed and not tick.round_ids.is_empty() { tick.round_ids[0] != round_id }
  if tick.by_hand_at is none and tick.round_ids.is_empty() { _ = ticks.swap_remove(partner_id) }
  db.ticks.put(user.id, Private(user.id, ticks))
}
