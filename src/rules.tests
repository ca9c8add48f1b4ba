// These tests break each rule on purpose. The mutations never do, so nothing else
// would notice if a rule were weakened or removed.
import server/members
import server/private_rows { Private }
import ./office { lunch_on, start_of }
import ./state {
  database, Answer, Employee, Guest, Lunch, Preview, Profile, Reseating, Tick, Ticks,
}

const midnight = start_of(5)
const noon = midnight + 12h

// Olga is an organizer, and everyone else is an employee.
fn broken_rule(
  before: State,
  user_id: Str,
  now: Moment = noon,
  make_edit: fn(edit State),
) -> Text? {
  role = if user_id == "olga" { Role.organizer } else { Role.employee }
  var after = copy before, tx = saved_state.fake_tx(user_id, now, role.rank())
  make_edit(edit after)
  saved_state.run_rules(before, after, edit tx)
  tx.broken_rule.map(rule => "{rule.text()}")
}

test "only an organizer can change someone else's record" {
  ann = Employee { profile: Profile { name: "Ann" } }
  expect broken_rule(State {}, each("ann", "olga"), db => db.employees.put("ann", ann)) is none
  expect broken_rule(State {}, "bo", db => db.employees.put("ann", ann))
    == "only an organizer can change someone else's record"
}

// Olga adds an account with no check of its address, and `make_edit` is given its id.
fn broken_by_adding(address: Str, make_edit: fn(edit State, Str)) -> Text? {
  var db = State {}, tx = saved_state.fake_tx("olga", noon, each(Role.organizer, Role.admin).rank())
  member = members.add_account(edit tx, address, members.no_password(), database)
  db.put_employee(member.id, address, Employee { profile: Profile { name: "Ann" } })
  make_edit(edit db, member.id)
  saved_state.run_rules(State {}, db, edit tx)
  tx.broken_rule.map(rule => "{rule.text()}")
}

test "not even an admin can add someone whose address has a tag" {
  expect broken_by_adding("ann@example.com", (_, _) => {}) is none
  expect broken_by_adding("ann+2@example.com", (_, _) => {}) == "a new account's address has no tag"
}

test "an address can't be wrong, be missing, or belong to no account" {
  for broken in [
    broken_by_adding("cy@example.com", (db, id) => db.addresses.put(id, "ann@example.com")),
    broken_by_adding("cy@example.com", (db, id) => { db.addresses.remove(id) }),
    broken_by_adding("cy@example.com", (db, _) => db.addresses.put("nobody", "ann@example.com")),
  ] {
    expect broken == "someone's address is the one that they sign in with"
  }
}

test "nobody ticks in someone else's name" {
  anns = Private("ann", Ticks())
  expect broken_rule(State {}, "ann", db => db.ticks.put("ann", anns)) is none
  expect broken_rule(State {}, each("bo", "olga"), db => db.ticks.put("ann", anns))
    == "nobody ticks in someone else's name"
}

fn round_with(lunches: List<Lunch>) -> Round {
  tables = lunches.map(it => LunchTable(it))
  Round { plan: lunch_on(5), day_begins: midnight, day_ends: midnight + 24h, lunches, tables }
}

fn lunch_for(ids: [Str], steps: Int? = none) -> Lunch {
  Lunch { guests: ids.map(id => Guest { id, ticket: "first" }), steps }
}

// Ann and Bo have signed up for round "r", and Cy and Di haven't.
fn signing_up() -> State {
  var db = State {}
  for id in ["ann", "bo", "cy", "di"] {
    db.employees.put(id, Employee { profile: Profile { name: "Someone" } })
  }

  db.rounds.put("r", round_with([]))
  for id in ["ann", "bo"] { db.sign_ups.put(("r", id), "first") }
  db
}

fn published() -> State {
  var db = signing_up()
  db.rounds.put("r", round_with([lunch_for(["ann", "bo"])]))
  db
}

test "only organizers run rounds" {
  expect broken_rule(State {}, "olga", db => db.rounds.put("r", round_with([]))) is none
  expect broken_rule(State {}, "ann", db => db.rounds.put("r", round_with([])))
    == "only organizers run rounds"
  expect broken_rule(signing_up(), "ann", db => db.previews.put("r", Preview {
    id: "p",
    lunches: [],
  })) == "only organizers run rounds"

  reseating = Reseating { id: "p", seats: :together([]) }
  expect broken_rule(published(), "ann", db => db.reseatings.put("r", reseating))
    == "only organizers run rounds"
  expect broken_rule(published(), "ann", db => revise(edit db, it => { it.is_called_off = true }))
    == "only organizers run rounds"
}

test "the table itself allows only one open round" {
  expect signing_up().rounds.has_conflict("s", round_with([]))
  expect not published().rounds.has_conflict("s", round_with([]))
}

fn revise(edit db: State, change: fn(edit Round)) { _ = db.rounds.update("r", change) }

test "a published round's plan and first tables never change" {
  for broken in [
    broken_rule(published(), "olga", db => db.rounds.remove("r")),
    broken_rule(published(), "olga", db => revise(edit db, it => { it.plan = lunch_on(6) })),
    broken_rule(published(), "olga", db => revise(edit db, it => { it.day_ends += 1h })),
    broken_rule(published(), "olga", db => revise(edit db, it => { it.lunches = strangers })),
  ] {
    expect broken == "a published round's plan and first tables never change"
  }
}

// Reads a seating such as "ann bo, cy".
fn tables_of(seating: Str) -> List<LunchTable> {
  seating.split(',').list().map(ids => LunchTable {
    guests: ids.words().list().map(id => Guest { id, ticket: "first" }),
    steps: none,
  })
}

fn broken_by_seating(user_id: Str, from: Str, to: Str, now: Moment = noon) -> Text? {
  var before = published()
  revise(edit before, it => { it.tables = tables_of(from) })
  broken_rule(before, user_id, now, db => revise(edit db, it => { it.tables = tables_of(to) }))
}

test "seats don't change once the day is over" {
  expect broken_by_seating(each("bo", "olga"), "ann bo", "ann", noon + 12h)
    == "seats don't change once the day is over"
}

test "only its guest or an organizer gives up a seat" {
  expect broken_by_seating(each("bo", "olga"), "ann bo", "ann") is none
  expect broken_by_seating("ann", "ann bo, cy", each("ann, cy", "ann bo"))
    == "only its guest or an organizer gives up a seat"
}

test "only the stranded get a new seat, from an organizer" {
  rule = "only the stranded get a new seat, from an organizer"
  expect broken_by_seating("olga", "ann bo, cy", "ann bo cy,") is none
  expect broken_by_seating("cy", "ann bo, cy", "ann bo cy,") == rule
  expect broken_by_seating("olga", "ann bo, cy", each("ann, cy bo", "ann bo, cy di")) == rule
}

test "nobody has two seats in a round" {
  expect broken_by_seating("olga", "ann bo, cy", "ann bo cy, cy")
    == "nobody has two seats in a round"
}

test "people sign up for themselves" {
  rule = "people sign up for themselves"
  expect broken_rule(signing_up(), "cy", db => db.sign_ups.put(("r", "cy"), "new")) is none
  expect broken_rule(signing_up(), "olga", db => db.sign_ups.put(("r", "cy"), "new")) == rule
  expect broken_rule(signing_up(), "olga", db => db.sign_ups.remove(("r", "ann"))) is none
  expect broken_rule(signing_up(), "bo", db => db.sign_ups.remove(("r", "ann"))) == rule
}

test "sign-ups end when a round is published or its day is over" {
  rule = "sign-ups end when a round is published or its day is over"
  expect broken_rule(published(), "cy", db => db.sign_ups.put(("r", "cy"), "new")) == rule
  expect broken_rule(published(), "ann", db => db.sign_ups.remove(("r", "ann"))) == rule
  expect broken_rule(signing_up(), "cy", noon + 12h, db => db.sign_ups.put(("r", "cy"), "new"))
    == rule
}

fn leave(edit db: State, id: Str) {
  _ = db.employees.update(id, it => { it.has_left = true })
}

test "someone who has left isn't in the open round" {
  rule = "someone who has left isn't in the open round"
  expect broken_rule(signing_up(), "olga", db => leave(edit db, "ann")) == rule
  expect broken_rule(signing_up(), "olga", db => leave(edit db, "cy")) is none
  expect broken_rule(published(), "olga", db => leave(edit db, "ann")) is none

  var without_cy = signing_up()
  leave(edit without_cy, "cy")
  expect broken_rule(without_cy, "cy", db => db.sign_ups.put(("r", "cy"), "new")) == rule
}

// Ann, Bo, Cy and Di have signed up, and only Ann and Bo know each other.
fn previewing(lunches: List<Lunch>) -> State {
  var db = signing_up()
  for id in ["ann", "bo", "cy", "di"] { db.sign_ups.put(("r", id), "first") }

  for (id, other) in [("ann", "bo"), ("bo", "ann")] {
    var ticks = Ticks()
    ticks[other] = Tick {}
    db.ticks.put(id, Private(id, ticks))
  }

  db.previews.put("r", Preview { id: "p", lunches })
  db
}

fn broken_by_publishing(before: State, lunches: List<Lunch>, now: Moment = noon) -> Text? {
  broken_rule(before, "olga", now, db => db.rounds.put("r", round_with(lunches)))
}

const strangers: List<Lunch> = [lunch_for(["ann", "cy"]), lunch_for(["bo", "di"])]

test "only a preview is published, before its day is over" {
  rule = "only a preview is published, before its day is over"
  expect broken_by_publishing(previewing(strangers), strangers) is none
  expect broken_by_publishing(previewing(strangers), strangers.reversed()) == rule
  expect broken_by_publishing(previewing(strangers), strangers, noon + 12h) == rule

  extended = Round { ..round_with(strangers), day_ends: noon + 24h }
  expect broken_rule(previewing(strangers), "olga", noon + 12h, db => db.rounds.put("r", extended))
    == rule
}

test "a new preview gets a new id" {
  for (id, broken) in [("q", none), ("p", some("a new preview gets a new id"))] {
    preview = Preview { id, lunches: strangers.reversed() }
    expect broken_rule(previewing(strangers), "olga", db => db.previews.put("r", preview)) == broken
  }
}

test "nobody who has withdrawn is given a lunch" {
  var db = previewing(strangers)
  if each(true, false) {
    db.sign_ups.remove(("r", "di"))
  } else {
    db.sign_ups.put(("r", "di"), "second")
  }

  expect broken_by_publishing(db, strangers) == "nobody who has withdrawn is given a lunch"
}

test "a new sign-up gets a new ticket" {
  var without_di = previewing(strangers)
  without_di.sign_ups.remove(("r", "di"))
  expect broken_rule(without_di, "di", db => db.sign_ups.put(("r", "di"), "second")) is none
  expect broken_rule(without_di, "di", db => db.sign_ups.put(("r", "di"), "first"))
    == "a new sign-up gets a new ticket"
}

test "everyone who signed up gets one lunch" {
  var lunches = strangers
  if each(true, false) { _ = lunches.pop() } else { lunches.push(lunch_for(["ann", "di"])) }
  expect broken_by_publishing(previewing(lunches), lunches)
    == "everyone who signed up gets one lunch"
}

test "the furthest apart are paired first" {
  lunches: List<Lunch> = [lunch_for(["ann", "bo"], each(some(1), none)), lunch_for(["cy", "di"])]
  expect broken_by_publishing(previewing(lunches), lunches) == "the furthest apart are paired first"
}

fn broken_by_answering(user_id: Str, id: Str, partner_id: Str, now: Moment = noon) -> Text? {
  broken_rule(
    published(),
    user_id,
    now,
    db => db.answers.put(("r", id, partner_id), Private(id, Answer.met)),
  )
}

test "people answer for their own lunches, from the day" {
  rule = "people answer for their own lunches, from the day"
  expect broken_by_answering("ann", "ann", "bo", midnight) is none
  expect broken_by_answering("ann", "ann", "bo", midnight - 1s) == rule
  expect broken_by_answering(each("bo", "olga"), "ann", "bo") == rule
  expect broken_by_answering("ann", "ann", each("ann", "cy")) == rule
}
