// Applies the pairing to the office as it's saved.
part proofs/matching

import ../share/network { Length, Network, Steps }
import ./access
import ./access { are_acquainted }
import ./pairing { Distances, Pair, rank }
import ./state { Guest, Lunch, State }

pub fn lunches_for(db: State, guests: [Guest]) -> List<Lunch> {
  require guests.size >= 2
  claim result.size == guests.size / 2
  claim fits_map(db, result)
  claim every lunch in result {
    every other in result { suits_third(db, lunch, other) }
  }

  // Every guest has a lunch, with the ticket that they came with, and nobody else has one.
  claim every guest in guests {
    any lunch in result { lunch.guests.has(guest) }
  }

  claim every lunch in result {
    every guest in lunch.guests { guests.has(guest) }
  }

  claim if every i in 0..guests.size {
    every j in 0..i { guests[i].id != guests[j].id }
  } {
    seats_nobody_twice(result)
  }

  ids = guests.map(guest => guest.id)
  distances = distances_among(db, ids)
  tables = pairing.seat(distances, repeats_among(db, ids))
  lunches = tables.map(seats => Lunch {
    guests: seats.map(seat => guests[seat]),
    steps: distances.between(seats[0], seats[1]),
  })

  prove every at, seats in tables {
    lunches[at].guests.size == seats.size
      and every i, seat in seats { lunches[at].guests[i] == guests[seat] }
  }

  proof tables_fit_map(db, ids, distances, tables, lunches)
  prove every t, lunch in lunches {
    every u, other in lunches { suits_third(db, lunch, other) }
  } by {
    table_suits_third(db, ids, distances, tables, lunches, t, u)
  }

  lunches
}

// Whether, on the map as it is now, each pair's steps are right, and no two people who were still
// unpaired at its turn are further apart.
pub fn is_furthest_first(db: State, lunches: [Lunch]) -> Bool {
  claim result == fits_map(db, lunches)

  if lunches.count(lunch => lunch.guests.size == 3) > 1 { return false }
  ids = in_pairing_order(lunches)
  distances = distances_among(db, ids)
  proof turns_fit_map(db, lunches, ids, distances)
  has_furthest_turns(distances, lunches)
}

// A pair is only compared with the next pair, and with its own two's other choices, since the next
// pair's turn covers the rest.
fn has_furthest_turns(distances: Distances, lunches: [Lunch]) -> Bool {
  proved require distances.size() >= 2 * lunches.size
  claim result == every turn in 0..lunches.size { passes_turn(distances, lunches, turn) }

  for turn, lunch in lunches {
    invariant every done in 0..turn { passes_turn(distances, lunches, done) }

    (first, second) = (2 * turn, 2 * turn + 1)
    if distances.between(first, second) != lunch.steps { return false }
    length = lunch.steps else continue
    for later in second + 1..distances.size() {
      for paired in [first, second] {
        other_length = distances.between(paired, later) else return false
        if other_length > length { return false }
      }
    }

    if lunches.get(turn + 1) is some(next) and not (next.steps is some(steps) and steps <= length) {
      return false
    }
  }

  true
}

// The guests' ids in the order that they were paired, so an odd one out is last.
fn in_pairing_order(lunches: [Lunch]) -> List<Text> {
  claim is_pairing_order(lunches, result)
  claim result.size == 2 * lunches.size + lunches.count(lunch => lunch.guests.size == 3)

  paired = List.filled_by(2 * lunches.size, at => lunches[at / 2].guests[at % 2].id)
  thirds = lunches.filter(lunch => lunch.guests.size == 3).map(lunch => lunch.guests[2].id)
  paired + thirds
}

// Whether the odd one out, if any, is with a pair whose nearer guest is furthest from them.
pub fn suits_odd_one(db: State, lunches: [Lunch]) -> Bool {
  claim if result and lunches.count(lunch => lunch.guests.size == 3) <= 1 {
    every lunch in lunches {
      every other in lunches { suits_third(db, lunch, other) }
    }
  }

  at = lunches.find_where(lunch => lunch.guests.size == 3) else return true
  gaps =
    steps_to_nearer(db, lunches[at].guests[2].id, lunches.map(it => [it.guests[0], it.guests[1]]))
  gaps.all(gap => rank(gap) <= rank(gaps[at]))
}

// How far someone is from the nearer guest of each pair.
pub fn steps_to_nearer(db: State, id: Text, pairs: [[Guest; 2]]) -> List<Steps> {
  claim result.size == pairs.size
  claim every at, pair in pairs { is_nearer_at(db, id, pair, result[at]) }

  steps = steps_from(db, id)
  pairs.map(pair => {
    (a, b) = (steps[pair[0].id], steps[pair[1].id])
    nearer = if rank(a) < rank(b) { a } else { b }
    proof nearer_is_least(db, id, pair, a, b, nearer)
    nearer
  })
}

pub fn steps_between(db: State, from: Text, to: Text) -> Steps { steps_from(db, from)[to] }

fn steps_from(db: State, from: Text) -> Map<Text, Steps> {
  claim every to, steps in result { is_apart(db, from, to, steps) }

  everyone = db.employees.all().keys()
  (office, start) = (network_among(db, everyone), numbered(everyone)[from])
  var found = Map<Text, Steps>()
  for person, steps in office.steps_from(start) {
    invariant every to, known in found { is_apart(db, from, to, known) }

    proof apart_alike(db, everyone, office, start, person, steps)
    found[everyone[person]] = steps
  }

  found
}

fn distances_among(db: State, ids: [Text]) -> Distances {
  claim measures(db, ids, result)

  everyone = db.employees.all().keys()
  (office, numbers) = (network_among(db, everyone), numbered(everyone))
  people = ids.map(id => numbers[id])
  distances = Distances(office, people)
  prove every a, from in ids {
    every b, to in ids { is_apart(db, from, to, distances.between(a, b)) }
  } by {
    apart_alike(db, everyone, office, people[a], people[b], distances.between(a, b))
  }

  distances
}

fn network_among(db: State, everyone: [Text]) -> Network {
  proved require is_roll(db, everyone)
  claim depicts(db, everyone, result)

  numbers = numbered(everyone)
  var office = Network(everyone.size)
  links = access.acquaintances(db)
  for done, link in links {
    invariant office.size == everyone.size
    invariant every a, from in everyone {
      every b, to in everyone {
        office.knows(a, b) == any found in links[..done] {
          (found.first == from and found.second == to)
            or (found.first == to and found.second == from)
        }
      }
    }

    office.link(numbers[link.first], numbers[link.second])
  }

  office
}

// Those who have shared a table in an earlier round, whether or not they met, unless one dropped
// out.
fn repeats_among(db: State, ids: [Text]) -> Set<Pair> {
  numbers = numbered(ids)
  var repeats = Set<Pair>()
  for table in db.rounds.all().values().flat_map(round => round.tables) {
    seats = table.guests.filter_map(guest => numbers.get(guest.id))
    for first in seats {
      for second in seats { repeats.add(Pair { first, second }) }
    }
  }

  repeats
}

pub fn numbered(ids: [Text]) -> Map<Text, Int> {
  claim every id in ids { result.has(id) }
  claim every id, number in result { ids.get(number) == id }

  var numbers = Map<Text, Int>()
  for number, id in ids { numbers[id] = number }
  numbers
}

// ## What the claims mean

// Each pair's steps are right, and no two people who were still unpaired at its turn are further
// apart. So if a pair has a chain, every two who were left had one. At most one person is left
// over.
pub spec fn fits_map(db: State, lunches: [Lunch]) -> Bool {
  lunches.count(lunch => lunch.guests.size == 3) <= 1 and every turn, lunch in lunches {
    is_apart(db, lunch.guests[0].id, lunch.guests[1].id, lunch.steps)
      and if lunch.steps is some(count) { are_all_within(db, lunches, turn, count) }
  }
}

spec fn are_all_within(db: State, lunches: [Lunch], turn: Int, count: Int) -> Bool {
  every a: Text {
    every b: Text {
      if is_unpaired(lunches, turn, a) and is_unpaired(lunches, turn, b) {
        is_within(db, a, b, count)
      }
    }
  }
}

// They're in this pair or a later one, or they're the odd one out.
spec fn is_unpaired(lunches: [Lunch], turn: Int, id: Str) -> Bool {
  any at, lunch in lunches {
    any seat, guest in lunch.guests { guest.id == id and (at >= turn or seat == 2) }
  }
}

// However near a third guest is to either of their pair, someone in the other pair is as near.
pub spec fn suits_third(db: State, lunch: Lunch, other: Lunch) -> Bool {
  third = lunch.guests.get(2) else return true
  every count: Int {
    if is_near_pair(db, third.id, lunch, count) { is_near_pair(db, third.id, other, count) }
  }
}

// The nearer of the pair is just that far from them.
pub spec fn is_nearer_at(db: State, id: Str, pair: [Guest; 2], steps: Steps) -> Bool {
  every count: Int {
    (is_within(db, id, pair[0].id, count) or is_within(db, id, pair[1].id, count))
      == (steps is some(least) and least <= count)
  }
}

spec fn is_near_pair(db: State, id: Str, lunch: Lunch, count: Int) -> Bool {
  is_within(db, id, lunch.guests[0].id, count) or is_within(db, id, lunch.guests[1].id, count)
}

pub spec fn seats_nobody_twice(lunches: [Lunch]) -> Bool {
  every t, one in lunches {
    every u, other in lunches {
      every i, a in one.guests {
        every j, b in other.guests { a.id != b.id or (t == u and i == j) }
      }
    }
  }
}

// There's a chain of at most `count` acquaintances.
spec fn is_within(db: State, from: Str, to: Str, count: Int) -> Bool {
  if count <= 0 { return count == 0 and from == to }
  from == to or any via: Text {
    is_within(db, from, via, count - 1) and are_acquainted(db, via, to)
  }
}

spec fn is_apart(db: State, from: Str, to: Str, steps: Steps) -> Bool {
  match steps {
    some(count) => is_within(db, from, to, count) and not is_within(db, from, to, count - 1)
    none => every length: Length { not is_within(db, from, to, length.count) }
  }
}

spec fn measures(db: State, ids: [Text], distances: Distances) -> Bool {
  distances.size() == ids.size and every a, from in ids {
    every b, to in ids { is_apart(db, from, to, distances.between(a, b)) }
  }
}

// It has everyone who works here, and nobody twice.
spec fn is_roll(db: State, ids: [Text]) -> Bool {
  (every id: Text {
    if access.works_here(db, id) { ids.has(id) }
  })
    and every i in 0..ids.size {
      every j in 0..i { ids[i] != ids[j] }
    }
}

// The network has just the office's acquaintances, with each person numbered as in `ids`.
spec fn depicts(db: State, ids: [Text], office: Network) -> Bool {
  office.size == ids.size and every a, from in ids {
    every b, to in ids { office.knows(a, b) == are_acquainted(db, from, to) }
  }
}
