// Who may see and do what. Queries and mutations get their rows from these functions.
import calls
import server/backend { Staff, User }
import server/private_rows
import ./state { Answer, Guest, Lunch, Preview, Profile, Round, State, Tick, Ticks }

// ## People
// Any employee may see every profile.

pub data Contact { key id: Text, name: Text, team: Text, topics: Text }

// Everyone who works here now.
pub fn office(db: State) -> List<Contact> {
  db.employees.all().keys().filter(id => db.is_here(id)).map(id => contact(db, id))
}

pub fn contact(db: State, id: Str) -> Contact {
  Profile { name, team, topics } = profile(db, id)
  Contact { id, name, team, topics }
}

// This also finds someone who has left, since they may be in an old round.
pub fn profile(db: State, id: Str) -> Profile {
  db.employees.get(id)?.profile else panic("every account has an employee's record")
}

// ## Ticks
// A tick is seen by those two people alone, until it's returned.

pub fn own_ticks(db: State, user: User) -> Ticks { ticks_of(db, user.id) }

pub fn is_ticked_by(db: State, user: User, colleague_id: Str) -> Bool {
  tick_of(db, colleague_id, user.id) is not none
}

// `round_ids` has the rounds that its two ticks came from, if any.
pub data Acquaintance { first: Text, second: Text, round_ids: List<Text> }

// Any employee may see these.
pub fn acquaintances(db: State) -> List<Acquaintance> {
  claim every found in result {
    has_ticked(db, found.first, found.second) and has_ticked(db, found.second, found.first)
  }

  var confirmed = List<Acquaintance>()
  for first in db.ticks.all().keys() {
    for second, tick in ticks_of(db, first) {
      if first >= second or not db.is_here(first) or not db.is_here(second) { continue }
      returned = tick_of(db, second, first) else continue
      round_ids = [tick, returned].filter_map(it => it.round_id)
      confirmed.push(Acquaintance { first, second, round_ids })
    }
  }

  confirmed
}

fn ticks_of(db: State, id: Str) -> Ticks {
  stored = db.ticks.get(id) else return Ticks()
  stored.read(private_rows.read_as(id)) else Ticks()
}

fn tick_of(db: State, id: Str, colleague_id: Str) -> Tick? {
  try db.ticks.read(
    id,
    stored => copy (try stored.read(private_rows.read_as(id))).get(colleague_id),
  )
}

spec fn has_ticked(db: State, id: Str, colleague_id: Str) -> Bool {
  db.ticks.row(id) is some(stored)
    and stored.read(private_rows.read_as(id)) is some(ticks)
    and ticks.has(colleague_id)
}

// ## Rounds

pub fn open_round(db: State, id: Str) -> Round {
  round = db.rounds.get(id) else fail calls.not_found("That round has been canceled.")
  if not round.is_open() {
    fail calls.invalid("It's too late: this round's pairs have been published.")
  }

  round
}

// An open round whose day isn't over.
pub fn upcoming_round(db: State, id: Str, now: Moment) -> Round {
  round = open_round(db, id)
  if now >= round.day_ends { fail calls.invalid("This round's day has passed.") }
  round
}

// Only organizers see who has signed up. The earliest come first.
pub fn signed_up(db: State, _: Staff, round_id: Str) -> List<Guest> {
  guests =
    db.sign_ups.all().under(round_id).map(row => Guest { id: row.key().1, ticket: row.value() })
  guests.sorted_by(guest => guest.ticket)
}

pub fn preview(db: State, _: Staff, round_id: Str) -> Preview? { db.previews.get(round_id) }

// ## Lunches

pub fn round_shared_with(db: State, user: User, round_id: Str, partner_id: Str) -> Round {
  if db.rounds.get(round_id) is some(round) and round.partners_of(user.id).has(partner_id) {
    return round
  }

  fail calls.not_found("That isn't one of your lunches.")
}

// What the user has said about a lunch with their partner, and what the partner has.
pub fn answers_with(db: State, user: User, round_id: Str, partner_id: Str) -> (Answer?, Answer?) {
  (answer_of(db, round_id, user.id, partner_id), answer_of(db, round_id, partner_id, user.id))
}

fn answer_of(db: State, round_id: Str, id: Str, partner_id: Str) -> Answer? {
  stored = try db.answers.get((round_id, id, partner_id))
  stored.read(private_rows.read_as(id))
}

pub type Outcome = met | missed | waiting

// Organizers see how a lunch went, but not who said what. A table of three has met if any two have.
pub fn outcome(db: State, _: Staff, round_id: Str, lunch: Lunch) -> Outcome {
  var outcomes = List<Outcome>()
  for i, a in lunch.guests {
    for b in lunch.guests[..i] {
      outcomes.push(
        agreed(answer_of(db, round_id, a.id, b.id), answer_of(db, round_id, b.id, a.id))
      )
    }
  }

  if outcomes.has(:met) { :met } else if outcomes.has(:waiting) { :waiting } else { :missed }
}

table agreed(one: Answer?, other: Answer?) -> Outcome {
  some(:met)    | some(:met)    => :met
  some(:missed) | _             => :missed
  _             | some(:missed) => :missed
  _             | _             => :waiting
}
