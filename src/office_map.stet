// The map of who knows whom, with the round that made each acquaintance.
import time
import server/backend { Now, User }
import ./access
import ./access { Acquaintance, Contact }
import ./matching { numbered }
import ./state { State }

// `first` and `second` are positions in the map's `people`. `round` counts from 1, and is 0 for an
// acquaintance that didn't come from a lunch.
pub data Link { first: Int, second: Int, round: Int }

pub data OfficeMap {
  people: List<Contact>,
  me: Int,
  links: List<Link>,
  round_days: List<time.Date>,
}

export query whole(user: User, db: State, now: Now) -> OfficeMap {
  claim succeeds and result.people.get(result.me)?.id == user.id
  claim succeeds and every id: Text {
    access.works_here(db, id) == any person in result.people { person.id == id }
  }

  claim succeeds and every a: Text {
    every b: Text {
      result.joins(a, b) == (a < b and access.are_acquainted(db, a, b))
    }
  }

  people = access.office(db)
  positions = numbered(people.map(it => it.id))
  acquaintances = access.acquaintances(db)

  // Links are dated before any round is skipped, since a tick may date from one that is.
  begun = db.published_rounds().filter(((_, round)) => now >= round.day_begins)
  begun_positions = numbered(begun.map(it => it.0))
  linked = Set.of(acquaintances.filter_map(found => round_of(found, begun_positions)))
  rounds = begun.filter(((id, round)) => not round.is_called_off or linked.has(begun_positions[id]))
  shown = rounds.map(((id, _)) => begun_positions[id])

  links = acquaintances.map(found => Link {
    first: positions[found.first],
    second: positions[found.second],
    round: if round_of(found, begun_positions) is some(at) {
      shown.count(it => it <= at)
    } else {
      0
    },
  })

  OfficeMap {
    people,
    me: positions[user.id],
    links,
    round_days: rounds.map(((_, round)) => round.plan.day),
  }
}

// Each tick dates from the earliest of its rounds, and the acquaintance from the later tick.
fn round_of(acquaintance: Acquaintance, positions: Map<Text, Int>) -> Int? {
  earliest = acquaintance.round_ids.filter_map(ids => ids.filter_map(id => positions.get(id)).min())
  earliest.max()
}

spec fn OfficeMap.joins(self, a: Str, b: Str) -> Bool {
  any link in @links {
    @people.get(link.first)?.id == a and @people.get(link.second)?.id == b
  }
}
