import ../share/network { Person, network_of, office_size }

fn tables_for(links: [(Person, Person)], people: [Int], repeats: [Pair] = []) -> List<List<Int>> {
  both_ways = repeats.flat_map(pair => [pair, Pair { first: pair.second, second: pair.first }])
  seat(Distances(network_of(links), people), Set.of(both_ways))
    .map(guests => guests.map(guest => people[guest]))
}

const line: List<(Person, Person)> = [(0, 1), (1, 2), (2, 3), (3, 4), (4, 5)]

test "the ends of a line are paired first, and then the next ones in" {
  expect tables_for(line, [0, 1, 2, 3, 4, 5]) == [[0, 5], [1, 4], [2, 3]]
}

test "a chain passes through people who haven't signed up" {
  expect tables_for(line, [0, 2, 3, 5]) == [[0, 5], [2, 3]]
}

test "no chain comes ahead of the longest chain" {
  expect tables_for(line, [0, 1, 5, 8]) == [[0, 8], [1, 5]]
}

test "two newcomers are shared out, and aren't paired with each other" {
  expect tables_for([(2, 3)], [0, 1, 2, 3]) == [[2, 0], [1, 3]]
}

test "a tie goes to a new pair, but a longer chain is repeated" {
  expect tables_for([], [0, 1, 2, 3], [Pair { first: 0, second: 1 }]) == [[0, 2], [1, 3]]
  expect tables_for(line, [0, 1, 2, 3], [Pair { first: 0, second: 3 }]) == [[0, 3], [1, 2]]
}

test "the odd one out joins the pair that they're furthest from" {
  expect tables_for(line, [0, 1, 2, 3, 4]) == [[0, 4, 2], [1, 3]]
  expect tables_for([(0, 4)], [0, 1, 2, 3, 4]) == [[0, 1], [2, 3, 4]]
}

test "everyone is seated once, and as many pairs as possible have no chain" (
  links: List<(Person, Person)>,
  last: Person,
) {
  people = List.filled_by(max(2, last + 1), person => person)
  distances = Distances(network_of(links[..min(links.size, 7)]), people)
  tables = seat(distances, Set<Pair>())
  expect tables.flat_map(guests => guests).sorted() == people

  // Each such pair needs someone from outside the largest cluster.
  outside = people.map(a => people.count(b => distances.between(a, b) is none)).min() else 0
  expect tables.count(guests => distances.between(guests[0], guests[1]) is none)
    == min(people.size / 2, outside)
}

test "ties go to the largest cluster, then to a new pair, and then to the earliest" (
  links: List<(Person, Person)>,
  shared_tables: List<(Person, Person)>,
) {
  var waiting = List.filled_by(office_size, person => person)
  sparse = links[..min(links.size, office_size)]
  repeats = shared_tables.map(((first, second)) => Pair { first, second })
  for guests in tables_for(sparse, copy waiting, repeats) {
    choices = waiting.flat_map(a => waiting.filter(b => b != a).map(b => (a, b)))
    best = choices.max_by(((a, b)) => {
      steps = network_of(sparse).steps_from(a)
      is_new = not repeats.any(it => [it.first, it.second].sorted() == [a, b].sorted())
      (steps[b] else 99, waiting.count(other => steps[other] is not none), is_new, -a, -b)
    })

    expect best == (guests[0], guests[1])
    waiting.retain(person => not guests[..2].has(person))
  }
}
