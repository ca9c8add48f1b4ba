// Who may see and do what. Queries and mutations get their rows from these functions.
import server/backend { User }
import server/private_rows
import ./state { Profile, State, Tick, Ticks }

// ## People
// Any employee may see every profile.

// Everyone who works here now, with their id.
pub fn office(db: State) -> List<(Text, Profile)> {
  db.employees.all().keys().filter(id => db.is_here(id)).map(id => (id, profile(db, id)))
}

// This also finds someone who has left, since they may be in an old round.
pub fn profile(db: State, id: Str) -> Profile {
  db.employees.get(id)?.profile else panic("every account has an employee's record")
}

// ## Ticks
// A tick is seen by those two people alone, until it's returned.

pub fn own_ticks(db: State, user: User) -> Ticks { ticks_of(db, user.id) }

pub fn is_ticked_by(db: State, user: User, colleague_id: Str) -> Bool {
  ticks_of(db, colleague_id).has(user.id)
}

pub data Acquaintance { first: Text, second: Text }

// Any employee may see these.
pub fn acquaintances(db: State) -> List<Acquaintance> {
  claim every found in result {
    has_ticked(db, found.first, found.second) and has_ticked(db, found.second, found.first)
  }

  var confirmed = List<Acquaintance>()
  for first in db.ticks.all().keys() {
    for second, _ in ticks_of(db, first) {
      if first >= second or not db.is_here(first) or not db.is_here(second) { continue }
      if ticks_of(db, second).has(first) { confirmed.push(Acquaintance { first, second }) }
    }
  }

  confirmed
}

fn ticks_of(db: State, id: Str) -> Ticks {
  stored = db.ticks.get(id) else return Ticks()
  stored.read(private_rows.read_as(id)) else Ticks()
}

spec fn has_ticked(db: State, id: Str, colleague_id: Str) -> Bool {
  db.ticks.row(id) is some(stored)
    and stored.read(private_rows.read_as(id)) is some(ticks)
    and ticks.has(colleague_id)
}
