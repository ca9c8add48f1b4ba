// The map of who knows whom, with the round that made each acquaintance.
import time
import server/backend { Now, User }
import ../share/contact { Contact }
import ./access
import ./access { Acquaintance }
import ./matching { numbered }
import ./state { Round, State }

// `first` and `second` are positions in the map's `people`. `round` counts the replayed rounds from
// 1, and is 0 for an acquaintance that didn't come from a lunch.
pub data Link { first: Int, second: Int, round: Int }

pub data OfficeMap {
  people: List<Contact>,
  me: Int,
  links: List<Link>,
  round_days: List<time.Date>,  // of the replayed rounds
}

export query whole(user: User, db: State, now: Now) -> OfficeMap {
  claim succeeds and result.people.get(result.me)?.id == user.id
  claim succeeds and every id: Text {
    access.works_here(db, id) == any person in result.people { person.id == id }
  }

  claim succeeds and every a: Text {
    every b: Text {
      result.joins(a, b) == (a < b and access.are_acquainted(db, a, b))
    }
  }

  people = access.office(db)
  positions = numbered(people.map(it => it.id))
  acquaintances = access.acquaintances(db)

  var rounds = db.published_rounds()
  rounds.retain(((_, round)) => now >= round.day_begins)

  // Links are dated before any round is skipped, since a tick may date from one that is.
  origins = origins_of(acquaintances, rounds.map(((id, _)) => id))
  linked_ids = Set.of(origins.filter_map(id => id))
  rounds.retain(((id, round)) => is_replayed(round, linked_ids.has(id)))

  in_replay = numbered(rounds.map(((id, _)) => id))
  links = List.filled_by(acquaintances.size, i => Link {
    first: positions[acquaintances[i].first],
    second: positions[acquaintances[i].second],
    round: if origins[i] is some(id) { in_replay[id] + 1 } else { 0 },
  })

  OfficeMap {
    people,
    me: positions[user.id],
    links,
    round_days: rounds.map(((_, round)) => round.plan.day),
  }
}

// Once its day has begun, a round is replayed, unless it was called off and no link belongs to it.
fn is_replayed(round: Round, has_link: Bool) -> Bool { has_link or not round.is_called_off }

// For each acquaintance, the id of the round that it belongs to, if any. Each tick dates from the
// earliest of its rounds, and the acquaintance from the later tick. `round_ids` are in order.
fn origins_of(acquaintances: [Acquaintance], round_ids: [Text]) -> List<Text?> {
  order = numbered(round_ids)
  acquaintances.map(found => {
    ticked = found.round_ids.filter_map(ids => ids.filter_map(id => order.get(id)).min())
    ticked.max().map(latest => round_ids[latest])
  })
}

spec fn OfficeMap.joins(self, a: Str, b: Str) -> Bool {
  any link in @links {
    @people.get(link.first)?.id == a and @people.get(link.second)?.id == b
  }
}
