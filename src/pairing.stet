// Pairs people by repeatedly taking the two who are furthest apart. People are numbered from 0.
import ../share/network { Network, Steps }

pub data Pair { first: Int, second: Int }

// How far each person in a round is from each of the others.
pub type Distances { rows: List<List<Steps>> }

// A chain may pass through anyone in the network, whether or not they're one of `people`.
pub fn Distances.new(network: Network, people: [Int]) -> Distances {
  rows = people.map(person => {
    steps = network.steps_from(person)
    people.map(other => steps[other])
  })

  Distances { rows }
}

pub fn Distances.size(self) -> Size { @rows.size }
pub fn Distances.between(self, a: Int, b: Int) -> Steps { @rows[a][b] }

// `repeats` has those who have been paired before, both ways round. It only settles ties.
pub fn pair_up(distances: Distances, repeats: Set<Pair>) -> List<Pair> {
  claim result.size == distances.size() / 2
  claim every turn, pair in result { is_furthest_left(distances, result[..turn], pair) }

  // Two people who have a chain are never paired ahead of two who have none.
  claim every turn, pair in result {
    if distances.between(pair.first, pair.second) is none {
      every earlier in result[..turn] { distances.between(earlier.first, earlier.second) is none }
    }
  }

  var pairs = List<Pair>(), waiting = List.filled_by(distances.size(), person => person)
  while waiting.size >= 2 {
    invariant every a in 0..waiting.size {
      every b in 0..a { waiting[b] < waiting[a] }
    }

    invariant every person in waiting { is_left(distances, pairs, person) }
    invariant every person in 0..distances.size() {
      if is_left(distances, pairs, person) { waiting.has(person) }
    }

    invariant every turn, pair in pairs { is_furthest_left(distances, pairs[..turn], pair) }

    (i, j) = furthest_two(distances, repeats, waiting)
    pairs.push(Pair { first: waiting[i], second: waiting[j] })
    _ = waiting.remove(max(i, j))
    _ = waiting.remove(min(i, j))
  }

  pairs
}

// Returns two positions in `waiting`.
//
// Of equally distant pairs, it prefers one that takes someone from the cluster with the most people
// waiting, or that cluster would be left to eat with itself. Then it prefers one that's new.
fn furthest_two(distances: Distances, repeats: Set<Pair>, waiting: [Int]) -> (Int, Int) {
  require waiting.size >= 2
  claim 0 <= result.0 < waiting.size and 0 <= result.1 < waiting.size and result.0 != result.1
  claim every i in 0..waiting.size {
    beats(
      distances,
      waiting,
      distances.between(waiting[result.0], waiting[result.1]),
      i,
      waiting.size,
    )
  }

  var best = (0, 1), longest = distances.between(waiting[0], waiting[1]), best_merit = (0, false)
  for i, first in waiting {
    invariant longest == distances.between(waiting[best.0], waiting[best.1])
    invariant every done in 0..i { beats(distances, waiting, longest, done, waiting.size) }

    crowd = waiting.count(other => distances.between(first, other) is not none)
    for j, second in waiting {
      invariant longest == distances.between(waiting[best.0], waiting[best.1])
      invariant every done in 0..i { beats(distances, waiting, longest, done, waiting.size) }
      invariant beats(distances, waiting, longest, i, j)

      steps = distances.between(first, second)
      if i == j or rank(steps) < rank(longest) { continue }
      merit = (crowd, not repeats.has(Pair { first, second }))
      if steps != longest or merit > best_merit {
        (best, longest, best_merit) = ((i, j), steps, merit)
      }
    }
  }

  best
}

// Sorts from near to far, with no chain last.
pub fn rank(steps: Steps) -> (Bool, Int) { (steps is none, steps else 0) }

// Gives each pair a table. An odd one out is the third at the table whose nearer guest is furthest
// from them.
pub fn seat(distances: Distances, repeats: Set<Pair>) -> List<List<Int>> {
  require distances.size() >= 2

  var tables: List<List<Int>> = pair_up(distances, repeats).map(pair => [pair.first, pair.second])
  for person in 0..distances.size() {
    if tables.any(guests => guests.has(person)) { continue }
    gaps =
      tables.map(guests => guests.map(guest => rank(distances.between(person, guest))).sorted())
    widest = gaps.find_where(gap => gap == gaps.max()) else panic("two people make a pair")
    tables[widest].push(person)
  }

  tables
}

// ## What the claims mean

spec fn is_furthest_left(distances: Distances, earlier: [Pair], pair: Pair) -> Bool {
  pair.first != pair.second
    and is_left(distances, earlier, pair.first)
    and is_left(distances, earlier, pair.second)
    and every a in 0..distances.size() {
      every b in 0..distances.size() {
        if a != b and is_left(distances, earlier, a) and is_left(distances, earlier, b) {
          is_at_least(distances.between(pair.first, pair.second), distances.between(a, b))
        }
      }
    }
}

spec fn is_left(distances: Distances, earlier: [Pair], person: Int) -> Bool {
  0 <= person < distances.size()
    and every pair in earlier { pair.first != person and pair.second != person }
}

// Whether `steps` is at least as far as it is from `waiting[i]` to each of the first `count`
// others.
spec fn beats(distances: Distances, waiting: [Int], steps: Steps, i: Int, count: Int) -> Bool {
  every j in 0..count {
    i == j or is_at_least(steps, distances.between(waiting[i], waiting[j]))
  }
}

// No chain at all counts as longer than any chain.
spec fn is_at_least(chosen: Steps, other: Steps) -> Bool {
  if chosen is some(length) { other is some(other_length) and other_length <= length }
}
