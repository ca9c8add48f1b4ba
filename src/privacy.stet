// Proves that what's hidden from someone makes no difference to what they're sent. Nothing calls
// these functions. Each one changes a secret, and compares the replies from before and after.
import server/backend { Now, Staff, User }
import server/private_rows { Private }
import ./access
import ./account
import ./colleagues
import ./lunches
import ./office_map
import ./sign_ups
import ./state { Answer, Preview, Reseating, State, Ticket }

// Every query that an employee may make. Add a case for each new one.
pub type Query = me | colleagues | lunches | map | next_round

type Shown =
  | me(account.Me)
  | colleagues(List<colleagues.Colleague>)
  | lunches(List<lunches.MyLunch>)
  | map(office_map.OfficeMap)
  | next_round(sign_ups.NextRound?)

fn ask(user: User, db: State, now: Now, query: Query) -> Shown {
  match query {
    :me => :me(account.me(user, db))
    :colleagues => :colleagues(colleagues.list(user, db))
    :lunches => :lunches(lunches.mine(user, db, now))
    :map => :map(office_map.whole(user, db, now))
    :next_round => :next_round(sign_ups.next_round(user, db, now))
  }
}

// A refusal could give a secret away too.
type Reply<T, E> = sent(T) | refused(E)

fn reply<T, E>(query: fn() -> T fails E) -> Reply<T, E> {
  :sent(query() catch refusal { return :refused(refusal) })
}

// An employee is told how many have signed up, so this puts one colleague in another's place.
pub fn hides_who_signed_up(
  edit db: State,
  user: User,
  now: Now,
  query: Query,
  round_id: Text,
  one: Text,
  other: Text,
  ticket: Ticket,
) -> ProofOnly<Bool> fails nothing {
  claim result

  if user.id == one or user.id == other { return proof_only(true) }
  if not db.sign_ups.has((round_id, one)) or db.sign_ups.has((round_id, other)) {
    return proof_only(true)
  }

  before = reply(() => ask(user, db, now, query))
  db.sign_ups.remove((round_id, one))
  db.sign_ups.put((round_id, other), ticket)
  after = reply(() => ask(user, db, now, query))
  proof_only(identical(before, after))
}

// The user may be the third at their table.
pub fn hides_others_answers(
  edit db: State,
  user: User,
  now: Now,
  query: Query,
  round_id: Text,
  id: Text,
  partner_id: Text,
  answer: Answer,
) -> ProofOnly<Bool> fails nothing {
  claim result

  if user.id == id or user.id == partner_id { return proof_only(true) }

  before = reply(() => ask(user, db, now, query))
  db.answers.put((round_id, id, partner_id), Private(id, answer))
  proof lunches.shows_only_own_answers(user, old db, db, now)
  after = reply(() => ask(user, db, now, query))
  proof_only(identical(before, after))
}

pub fn hides_preview(
  edit db: State,
  user: User,
  now: Now,
  query: Query,
  round_id: Text,
  preview: Preview?,
  reseating: Reseating?,
) -> ProofOnly<Bool> fails nothing {
  claim result

  before = reply(() => ask(user, db, now, query))
  if preview is some(made) { db.previews.put(round_id, made) }
  if reseating is some(made) { db.reseatings.put(round_id, made) }
  after = reply(() => ask(user, db, now, query))
  proof_only(identical(before, after))
}

// That's someone who is only invited, or who has left.
pub fn hides_outsiders_address(
  edit db: State,
  user: User,
  now: Now,
  query: Query,
  id: Text,
  address: Text,
) -> ProofOnly<Bool> fails nothing {
  claim result

  employee = db.employees.get(id) else return proof_only(true)
  if not (employee.is_invited or employee.has_left) { return proof_only(true) }

  before = reply(() => ask(user, db, now, query))
  db.addresses.put(id, address)
  proof access.shows_same_office(old db, db)
  proof lunches.shows_only_own_answers(user, old db, db, now)
  after = reply(() => ask(user, db, now, query))
  proof_only(identical(before, after))
}
