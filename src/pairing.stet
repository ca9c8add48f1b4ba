// Pairs people by repeatedly taking the two who are furthest apart. People are numbered from 0.
import ../share/network { Network, Steps }

pub data Pair { first: Int, second: Int }

// How far each person in a round is from each of the others.
pub type Distances { rows: List<List<Steps>> }
  claim every row in @rows { row.size == @rows.size }

// A chain may pass through anyone in the network, whether or not they're one of `people`.
pub fn Distances.new(network: Network, people: [Int]) -> Distances {
  claim result.size() == people.size
  claim every a, from in people {
    every b, to in people { network.is_apart(from, to, result.between(a, b)) }
  }

  rows = people.map(person => {
    steps = network.steps_from(person)
    people.map(other => steps[other])
  })

  Distances { rows }
}

pub fn Distances.size(self) -> Size { @rows.size }

pub fn Distances.between(self, a: Int, b: Int) -> Steps {
  require 0 <= a < @size() and 0 <= b < @size()
  claim never panics

  @rows[a][b]
}

// `repeats` has those who have been paired before, both ways round. It only settles ties.
pub fn pair_up(distances: Distances, repeats: Set<Pair>) -> List<Pair> {
  claim result.size == distances.size() / 2
  claim every turn, pair in result { is_furthest_left(distances, result[..turn], pair) }

  // At most one person is left over.
  claim every a in 0..distances.size() {
    every b in 0..a {
      not (is_left(distances, result, a) and is_left(distances, result, b))
    }
  }

  // Two people who have a chain are never paired ahead of two who have none.
  claim every turn, pair in result {
    if distances.between(pair.first, pair.second) is none {
      every earlier in result[..turn] { distances.between(earlier.first, earlier.second) is none }
    }
  }

  var pairs = List<Pair>(), waiting = List.filled_by(distances.size(), person => person)
  while waiting.size >= 2 {
    invariant every a in 0..waiting.size {
      every b in 0..a { waiting[b] < waiting[a] }
    }

    invariant every person in waiting { is_left(distances, pairs, person) }
    invariant every person in 0..distances.size() {
      if is_left(distances, pairs, person) { waiting.has(person) }
    }

    invariant every turn, pair in pairs { is_furthest_left(distances, pairs[..turn], pair) }

    (i, j) = furthest_two(distances, repeats, waiting)
    pairs.push(Pair { first: waiting[i], second: waiting[j] })
    _ = waiting.remove(max(i, j))
    _ = waiting.remove(min(i, j))
  }

  pairs
}

// Returns two positions in `waiting`.
//
// Of equally distant pairs, it prefers one that takes someone from the cluster with the most people
// waiting, or that cluster would be left to eat with itself. Then it prefers one that's new.
fn furthest_two(distances: Distances, repeats: Set<Pair>, waiting: [Int]) -> (Int, Int) {
  require waiting.size >= 2
  claim 0 <= result.0 < waiting.size and 0 <= result.1 < waiting.size and result.0 != result.1
  claim every i in 0..waiting.size {
    beats(
      distances,
      waiting,
      distances.between(waiting[result.0], waiting[result.1]),
      i,
      waiting.size,
    )
  }

  var best = (0, 1), longest = distances.between(waiting[0], waiting[1]), best_merit = (0, false)
  for i, first in waiting {
    invariant longest == distances.between(waiting[best.0], waiting[best.1])
    invariant every done in 0..i { beats(distances, waiting, longest, done, waiting.size) }

    crowd = waiting.count(other => distances.between(first, other) is not none)
    for j, second in waiting {
      invariant longest == distances.between(waiting[best.0], waiting[best.1])
      invariant every done in 0..i { beats(distances, waiting, longest, done, waiting.size) }
      invariant beats(distances, waiting, longest, i, j)

      steps = distances.between(first, second)
      if i == j or rank(steps) < rank(longest) { continue }
      merit = (crowd, not repeats.has(Pair { first, second }))
      if steps != longest or merit > best_merit {
        (best, longest, best_merit) = ((i, j), steps, merit)
      }
    }
  }

  best
}

// Sorts from near to far, with no chain last.
pub fn rank(steps: Steps) -> (Bool, Int) { (steps is none, steps else 0) }

// Gives each pair a table. An odd one out is the third at the table whose nearer guest is furthest
// from them.
pub fn seat(distances: Distances, repeats: Set<Pair>) -> List<List<Int>> {
  require distances.size() >= 2
  claim result.size == distances.size() / 2
  claim every guests in result { 2 <= guests.size <= 3 }
  claim result.count(guests => guests.size == 3) <= 1

  // Everyone has a seat, nobody has two, and nobody else has one.
  claim every person in 0..distances.size() {
    any guests in result { guests.has(person) }
  }

  claim has_no_repeats(result)
  claim every guests in result {
    every guest in guests { 0 <= guest < distances.size() }
  }

  claim every turn in 0..result.size { is_furthest_at(distances, result, turn) }
  claim every guests in result {
    every others in result { suits_third(distances, guests, others) }
  }

  pairs = pair_up(distances, repeats)
  var tables: List<List<Int>> = pairs.map(pair => [pair.first, pair.second])
  everyone = List.filled_by(distances.size(), person => person)
  odd_one = everyone.first_where(it => pairs.all(pair => pair.first != it and pair.second != it))
  prove every person in 0..distances.size() {
    everyone[person] == person and is_left(distances, pairs, person) == (odd_one == person)
  }

  if odd_one is some(person) {
    chosen = furthest_pair(distances, pairs, person)
    tables[chosen].push(person)
    prove tables[chosen].has(person)
  }

  prove every turn, pair in pairs {
    tables[turn][0] == pair.first and tables[turn][1] == pair.second
  }

  tables
}

// Returns a position in `pairs`. A tie on the nearer of the two is settled by the other.
fn furthest_pair(distances: Distances, pairs: [Pair], person: Int) -> Int {
  require pairs.size > 0 and 0 <= person < distances.size()
  proved require every pair in pairs {
    0 <= pair.first < distances.size() and 0 <= pair.second < distances.size()
  }

  claim 0 <= result < pairs.size
  claim every other in pairs { is_no_nearer(distances, person, pairs[result], other) }

  gaps = pairs.map(pair => {
    (a, b) =
      (rank(distances.between(person, pair.first)), rank(distances.between(person, pair.second)))
    if a < b { (a, b) } else { (b, a) }
  })

  widest = gaps.max()
  gaps.find_where(gap => gap == widest) else panic("there's a pair")
}

// ## What the claims mean

spec fn is_furthest_left(distances: Distances, earlier: [Pair], pair: Pair) -> Bool {
  pair.first != pair.second
    and is_left(distances, earlier, pair.first)
    and is_left(distances, earlier, pair.second)
    and every a in 0..distances.size() {
      every b in 0..distances.size() {
        if a != b and is_left(distances, earlier, a) and is_left(distances, earlier, b) {
          is_at_least(distances.between(pair.first, pair.second), distances.between(a, b))
        }
      }
    }
}

spec fn is_left(distances: Distances, earlier: [Pair], person: Int) -> Bool {
  0 <= person < distances.size()
    and every pair in earlier { pair.first != person and pair.second != person }
}

// The pair at this table is as far apart as any two who weren't in an earlier pair.
pub spec fn is_furthest_at(distances: Distances, tables: [List<Int>], turn: Int) -> Bool {
  every a in 0..distances.size() {
    every b in 0..distances.size() {
      if a != b and is_unpaired(tables, turn, a) and is_unpaired(tables, turn, b) {
        is_at_least(distances.between(tables[turn][0], tables[turn][1]), distances.between(a, b))
      }
    }
  }
}

pub spec fn is_unpaired(tables: [List<Int>], turn: Int, person: Int) -> Bool {
  every at, guests in tables {
    at >= turn or (guests.get(0) != person and guests.get(1) != person)
  }
}

pub spec fn has_no_repeats(tables: [List<Int>]) -> Bool {
  every t, guests in tables {
    every u, others in tables {
      every i, guest in guests {
        every j, other in others { guest != other or (t == u and i == j) }
      }
    }
  }
}

pub spec fn suits_third(distances: Distances, guests: [Int], others: [Int]) -> Bool {
  if guests.size == 3 {
    is_no_nearer(
      distances,
      guests[2],
      Pair { first: guests[0], second: guests[1] },
      Pair { first: others[0], second: others[1] },
    )
  }
}

// Each of `chosen` is at least as far from `person` as the nearer of `other` is.
spec fn is_no_nearer(distances: Distances, person: Int, chosen: Pair, other: Pair) -> Bool {
  every guest in [chosen.first, chosen.second] {
    is_at_least(distances.between(person, guest), distances.between(person, other.first))
      or is_at_least(distances.between(person, guest), distances.between(person, other.second))
  }
}

// Whether `steps` is at least as far as it is from `waiting[i]` to each of the first `count`
// others.
spec fn beats(distances: Distances, waiting: [Int], steps: Steps, i: Int, count: Int) -> Bool {
  every j in 0..count {
    i == j or is_at_least(steps, distances.between(waiting[i], waiting[j]))
  }
}

// No chain at all counts as longer than any chain.
spec fn is_at_least(chosen: Steps, other: Steps) -> Bool {
  if chosen is some(length) { other is some(other_length) and other_length <= length }
}
