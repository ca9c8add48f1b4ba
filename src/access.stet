// Who may see and do what. Queries and mutations get their rows from these functions.
part proofs/access

import calls
import server/backend { Staff, User }
import server/private_rows
import ../share/contact { Contact }
import ./state { Answer, Guest, LunchTable, Preview, Profile, Reseating, Round, State, Tick, Ticks }

// ## People
// Any employee may see every profile, and the addresses of those who work here now.

// Everyone who works here now.
pub fn office(db: State) -> List<Contact> {
  claim every id: Text {
    works_here(db, id) == any person in result { person.id == id }
  }

  office_ids(db).map(id => contact(db, id))
}

fn office_ids(db: State) -> List<Text> { db.employees.all().keys().filter(id => db.is_here(id)) }

pub fn contact(db: State, id: Str) -> Contact {
  claim result.email == if works_here(db, id) { db.addresses.row(id) } else { none }

  Profile { name, team, topics } = profile(db, id)
  Contact { id, name, email: if db.is_here(id) { address(db, id) } else { none }, team, topics }
}

// Organizers also see the address of someone who has left.
pub fn full_contact(db: State, _: Staff, id: Str) -> Contact {
  Contact { ..contact(db, id), email: address(db, id) }
}

fn address(db: State, id: Str) -> Text {
  db.addresses.get(id) else panic("every account's address has been copied")
}

// This also finds someone who has left, since they may be in an old round.
pub fn profile(db: State, id: Str) -> Profile {
  db.employees.get(id)?.profile else panic("every account has an employee's record")
}

// ## Ticks
// A tick is seen by those two people alone, until it's returned.

pub fn own_ticks(db: State, user: User) -> Ticks { ticks_of(db, user.id) }

pub fn is_ticked_by(db: State, user: User, colleague_id: Str) -> Bool {
  tick_of(db, colleague_id, user.id) is not none
}

// `round_ids` has, for each of its two ticks, the rounds that it came from, if any.
pub data Acquaintance { first: Text, second: Text, round_ids: [List<Text>; 2] }

// Any employee may see these. They go by id, since the order of someone's ticks depends on those
// that are private too.
pub fn acquaintances(db: State) -> List<Acquaintance> {
  claim every found in result {
    found.first < found.second and are_acquainted(db, found.first, found.second)
  }

  claim every id: Text { has_all_of(db, result, id) }
  claim is_in_order(result)

  var confirmed = List<Acquaintance>()
  ids = db.ticks.all().keys()
  for done, first in ids {
    invariant every a in ids[..done] { has_all_of(db, confirmed, a) }
    invariant is_in_order(confirmed) and every found in confirmed { ids[..done].has(found.first) }

    confirmed.append(acquaintances_of(db, first))
  }

  confirmed
}

// Just those with a later id, so that each acquaintance is found once.
fn acquaintances_of(db: State, first: Str) -> List<Acquaintance> {
  claim every found in result {
    found.first == first and first < found.second and are_acquainted(db, first, found.second)
  }

  claim has_all_of(db, result, first) and is_in_order(result)

  var confirmed = List<Acquaintance>()
  ticks = ticks_of(db, first)
  for second, tick in ticks {
    invariant every found in confirmed {
      found.first == first and first < found.second and are_acquainted(db, first, found.second)
    }

    invariant every i, found in confirmed {
      not _rest.has(found.second) and every j in 0..i { confirmed[j].second != found.second }
    }

    invariant every b: Text {
      if first < b and are_acquainted(db, first, b) and not _rest.has(b) {
        any found in confirmed { found.second == b }
      }
    }

    if first >= second or not db.is_here(first) or not db.is_here(second) { continue }
    returned = tick_of(db, second, first) else continue
    round_ids = [tick.round_ids, returned.round_ids]
    confirmed.push(Acquaintance { first, second, round_ids })
  }

  confirmed.sorted_by(found => found.second)
}

fn ticks_of(db: State, id: Str) -> Ticks {
  claim every colleague_id: Text { result.get(colleague_id) == saved_tick(db, id, colleague_id) }

  stored = db.ticks.get(id) else return Ticks()
  stored.read(private_rows.read_as(id)) else panic("a row's key is its owner")
}

fn tick_of(db: State, id: Str, colleague_id: Str) -> Tick? {
  claim (result is not none) == has_ticked(db, id, colleague_id)

  try db.ticks.read(id, stored => {
    ticks = stored.read(private_rows.read_as(id)) else panic("a row's key is its owner")
    copy ticks.get(colleague_id)
  })
}

// ## Rounds

pub fn open_round(db: State, id: Str) -> Round {
  round = db.rounds.get(id) else fail calls.not_found("That round has been canceled.")
  if not round.is_open() {
    fail calls.invalid("It's too late: this round's pairs have been published.")
  }

  round
}

// An open round whose day isn't over.
pub fn upcoming_round(db: State, id: Str, now: Moment) -> Round {
  round = open_round(db, id)
  check_in_time(round, now)
  round
}

pub fn check_in_time(round: Round, now: Moment) {
  if now >= round.day_ends { fail calls.invalid("This round's day has passed.") }
}

// Only organizers see all of its tables.
pub fn published_round(db: State, _: Staff, id: Str) -> Round {
  round = db.rounds.get(id) else fail calls.not_found("There's no such round.")
  if round.is_open() { fail calls.not_found("That round hasn't been published.") }
  round
}

// Only organizers see who has signed up. The earliest come first.
pub fn signed_up(db: State, _: Staff, round_id: Str) -> List<Guest> {
  claim every guest in result { db.sign_ups.row((round_id, guest.id)) == guest.ticket }
  claim every id: Text {
    if db.sign_ups.row((round_id, id)) is not none {
      any guest in result { guest.id == id }
    }
  }

  claim every i in 0..result.size {
    every j in 0..i { result[i].id != result[j].id }
  }

  rows = db.sign_ups.all().under(round_id).to_list()
  state.earliest_first(rows.map(((key, ticket)) => Guest { id: key.1, ticket }))
}

pub fn preview(db: State, _: Staff, round_id: Str) -> Preview? { db.previews.get(round_id) }

pub fn reseating(db: State, _: Staff, round_id: Str) -> Reseating? { db.reseatings.get(round_id) }

// ## Lunches

// A published round in which the user has a seat, or had one.
pub fn own_round(db: State, user: User, round_id: Str) -> Round {
  if db.rounds.get(round_id) is some(round) and not round.is_open() and round.includes(user.id) {
    return round
  }

  fail calls.not_found("That isn't one of your lunches.")
}

pub fn round_shared_with(db: State, user: User, round_id: Str, partner_id: Str) -> Round {
  if db.rounds.get(round_id) is some(round) and round.partners_of(user.id).has(partner_id) {
    return round
  }

  fail calls.not_found("That isn't one of your lunches.")
}

// What the user has said about a lunch with their partner, and what the partner has.
pub fn answers_with(db: State, user: User, round_id: Str, partner_id: Str) -> (Answer?, Answer?) {
  (answer_of(db, round_id, user.id, partner_id), answer_of(db, round_id, partner_id, user.id))
}

fn answer_of(db: State, round_id: Str, id: Str, partner_id: Str) -> Answer? {
  stored = try db.answers.get((round_id, id, partner_id))
  stored.read(private_rows.read_as(id)) else panic("a row's key names its owner")
}

pub type Outcome = met | missed | waiting | broken_up

// Organizers see how lunch went at a table, but not who said what. Three have met if any two have.
pub fn outcome(db: State, _: Staff, round_id: Str, table: LunchTable) -> Outcome {
  claim (result is :met) == any i, a in table.guests {
    any b in table.guests[..i] { have_met(db, round_id, a, b) }
  }

  claim (result is :broken_up) == (table.guests.size < 2)
  claim (result is :missed)
    == (table.guests.size >= 2 and every i, a in table.guests {
      every b in table.guests[..i] { have_missed(db, round_id, a, b) }
    })

  if table.guests.size < 2 { return :broken_up }
  var outcomes = List<Outcome>()
  for i, a in table.guests {
    for b in table.guests[..i] {
      outcomes.push(
        agreed(answer_of(db, round_id, a.id, b.id), answer_of(db, round_id, b.id, a.id))
      )
    }
  }

  if outcomes.has(:met) { :met } else if outcomes.has(:waiting) { :waiting } else { :missed }
}

table agreed(one: Answer?, other: Answer?) -> Outcome {
  some(:met)    | some(:met)    => :met
  some(:missed) | _             => :missed
  _             | some(:missed) => :missed
  _             | _             => :waiting
}

// ## What the claims mean

pub spec fn are_acquainted(db: State, a: Str, b: Str) -> Bool {
  a != b
    and works_here(db, a)
    and works_here(db, b)
    and has_ticked(db, a, b)
    and has_ticked(db, b, a)
}

pub spec fn works_here(db: State, id: Str) -> Bool {
  db.employees.row(id) is some(employee) and not employee.is_invited and not employee.has_left
}

// The addresses of those who don't work here may differ.
pub spec fn have_same_people(one: State, other: State) -> Bool {
  identical(one.employees, other.employees) and every id: Text {
    if works_here(one, id) { one.addresses.row(id) == other.addresses.row(id) }
  }
}

// It has each of `a`'s acquaintances who has a later id.
spec fn has_all_of(db: State, listed: [Acquaintance], a: Str) -> Bool {
  every b: Text {
    if a < b and are_acquainted(db, a, b) {
      any found in listed { found.first == a and found.second == b }
    }
  }
}

// So none is listed twice.
spec fn is_in_order(listed: [Acquaintance]) -> Bool {
  every i, one in listed {
    every j in 0..i {
      listed[j].first < one.first
        or (listed[j].first == one.first and listed[j].second < one.second)
    }
  }
}

pub spec fn has_ticked(db: State, id: Str, colleague_id: Str) -> Bool {
  db.ticks.row(id) is some(stored)
    and stored.read(private_rows.read_as(id)) is some(ticks)
    and ticks.has(colleague_id)
}

pub spec fn saved_tick(db: State, id: Str, colleague_id: Str) -> Tick? {
  (try (try db.ticks.row(id)).read(private_rows.read_as(id))).get(colleague_id)
}

pub spec fn keeps_other_ticks(before: State, after: State, id: Str, colleague_id: Str) -> Bool {
  every a: Text {
    every b: Text {
      (a == id and b == colleague_id) or saved_tick(after, a, b) == saved_tick(before, a, b)
    }
  }
}

pub spec fn said(db: State, round_id: Str, id: Str, partner_id: Str) -> Answer? {
  (try db.answers.row((round_id, id, partner_id))).read(private_rows.read_as(id))
}

spec fn have_met(db: State, round_id: Str, a: Guest, b: Guest) -> Bool {
  said(db, round_id, a.id, b.id) == :met and said(db, round_id, b.id, a.id) == :met
}

spec fn have_missed(db: State, round_id: Str, a: Guest, b: Guest) -> Bool {
  said(db, round_id, a.id, b.id) == :missed or said(db, round_id, b.id, a.id) == :missed
}

pub spec fn is_unpublished(db: State, round_id: Str) -> Bool {
  db.rounds.row(round_id) is some(round) and round.lunches.is_empty()
}
