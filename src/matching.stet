// Applies the pairing to the office as it's saved.
import ../share/network { Network }
import ./access
import ./pairing { Distances, Pair }
import ./state { Guest, Lunch, State }

pub fn lunches_for(db: State, guests: [Guest]) -> List<Lunch> {
  require guests.size >= 2

  ids = guests.map(guest => guest.id)
  distances = distances_among(db, ids)
  pairing.seat(distances, repeats_among(db, ids)).map(seats => Lunch {
    guests: seats.map(seat => guests[seat]),
    steps: distances.between(seats[0], seats[1]),
  })
}

// Whether, on the map as it is now, each pair's steps are right, and no two people who were still
// unpaired at its turn are further apart.
pub fn is_furthest_first(db: State, lunches: [Lunch]) -> Bool {
  // The guests go in the order that they were paired, so an odd one out is last.
  guests =
    lunches.flat_map(lunch => lunch.guests[..2]) + lunches.flat_map(lunch => lunch.guests[2..])
  distances = distances_among(db, guests.map(guest => guest.id))
  for turn, lunch in lunches {
    (first, second) = (2 * turn, 2 * turn + 1)
    if distances.between(first, second) != lunch.steps { return false }
    length = lunch.steps else continue
    for later in second + 1..guests.size {
      for paired in [first, second] {
        other_length = distances.between(paired, later) else return false
        if other_length > length { return false }
      }
    }

    if lunches.get(turn + 1) is some(next) and not (next.steps is some(steps) and steps <= length) {
      return false
    }
  }

  true
}

fn distances_among(db: State, ids: [Text]) -> Distances {
  numbers = numbered(db.employees.all().keys())
  var office = Network(numbers.size)
  for link in access.acquaintances(db) { office.link(numbers[link.first], numbers[link.second]) }
  Distances(office, ids.map(id => numbers[id]))
}

// Those who have shared a table in an earlier round, whether or not they met.
fn repeats_among(db: State, ids: [Text]) -> Set<Pair> {
  numbers = numbered(ids)
  var repeats = Set<Pair>()
  for lunch in db.rounds.all().values().flat_map(round => round.lunches) {
    seats = lunch.guests.filter_map(guest => numbers.get(guest.id))
    for first in seats {
      for second in seats { repeats.add(Pair { first, second }) }
    }
  }

  repeats
}

pub fn numbered(ids: [Text]) -> Map<Text, Int> {
  var numbers = Map<Text, Int>()
  for number, id in ids { numbers[id] = number }
  numbers
}
