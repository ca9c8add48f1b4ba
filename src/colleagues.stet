// The office's directory, in which each person ticks those that they know.
import calls
import server/backend { Now, User }
import server/private_rows { Private }
import ./access
import ./state { State, Tick }

pub data Colleague {
  key id: Text,
  name: Text,
  email: Text,
  team: Text,
  is_ticked: Bool,
  has_ticked_me: Bool,
}

// Everyone in the office but the user.
export query list(user: User, db: State) -> List<Colleague> {
  claim if succeeds {
    every other in result { db.addresses.row(other.id) == other.email }
  }

  ticks = access.own_ticks(db, user)
  others = access.office(db).filter(contact => contact.id != user.id)
  others.map(other => Colleague {
    id: other.id,
    name: other.name,
    email: other.email else panic("someone in the office shows their address"),
    team: other.team,
    is_ticked: ticks.has(other.id),
    has_ticked_me: access.is_ticked_by(db, user, other.id),
  })
}

export mutation set_known(
  user: User,
  edit db: State,
  now: Now,
  colleague_id: Text,
  is_known: Bool,
) {
  claim succeeds == (colleague_id != user.id and access.works_here(old db, colleague_id))
  claim if succeeds { access.has_ticked(db, user.id, colleague_id) == is_known }
  claim access.keeps_other_ticks(old db, db, user.id, colleague_id)

  if colleague_id == user.id { fail calls.invalid("You can't tick yourself.") }
  if not db.is_here(colleague_id) { fail calls.not_found("That person isn't in the office now.") }

  var ticks = access.own_ticks(db, user)
  if is_known {
    edit tick = ticks.get_or_insert(colleague_id, Tick {})
    if tick.by_hand_at is none { tick.by_hand_at = now }
  } else {
    _ = ticks.swap_remove(colleague_id)
  }

  db.ticks.put(user.id, Private(user.id, ticks))
}
