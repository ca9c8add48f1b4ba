// Who knows whom, and how many steps apart that puts them. People are numbered from 0.

// The length of the shortest chain of acquaintances between two people, or none if there's no
// chain.
pub type Steps = Int?

// An acquaintance, in one direction.
data Hop { from: Int, to: Int }

pub type Network { pub readonly size: Size, hops: List<Hop> = [] }
  claim every hop in @hops { 0 <= hop.from < @size and 0 <= hop.to < @size }
  claim every hop in @hops {
    any back in @hops { back.from == hop.to and back.to == hop.from }
  }

pub spec fn Network.knows(self, a: Int, b: Int) -> Bool {
  any hop in @hops { hop.from == a and hop.to == b }
}

pub fn Network.new(size: Size) -> Network {
  claim result.size == size
  claim every a: Int {
    every b: Int { not result.knows(a, b) }
  }

  Network { size }
}

pub fn Network.link(edit self, a: Int, b: Int) {
  require 0 <= a < @size and 0 <= b < @size
  claim @size == old @size

  // These two now know each other, and no other acquaintance begins or ends.
  claim every x: Int {
    every y: Int {
      @knows(x, y) == ((old self).knows(x, y) or (x == a and y == b) or (x == b and y == a))
    }
  }

  @hops.push(Hop { from: a, to: b })
  @hops.push(Hop { from: b, to: a })
}

// How far everyone is from `start`. It spreads outward, one ring of acquaintances at a time.
pub fn Network.steps_from(self, start: Int) -> List<Steps> {
  require 0 <= start < @size
  claim result.size == @size and result[start] == 0

  // No chain is overlooked, and none is shorter than the answer says.
  claim every hop in @hops { is_within_a_step(result[hop.from], result[hop.to]) }

  // No chain is made up, since whoever is reached knows someone who is one step nearer.
  claim every person in 0..@size { person == start or @has_way_back(result, person) }

  var steps = List<Steps>.filled(@size, none), ring = 0
  steps[start] = 0
  loop {
    invariant every found in steps {
      if found is some(count) { count <= ring }
    }

    invariant every hop in @hops {
      steps[hop.from] == ring or is_within_a_step(steps[hop.from], steps[hop.to])
    }

    var has_spread = false
    for done, hop in @hops {
      invariant every found in steps {
        if found is some(count) { count <= ring or (has_spread and count == ring + 1) }
      }

      invariant every i, other in @hops {
        steps[other.from] == ring + 1
          or (i >= done and steps[other.from] == ring)
          or is_within_a_step(steps[other.from], steps[other.to])
      }

      if steps[hop.from] == ring and steps[hop.to] is none {
        steps[hop.to] = ring + 1
        has_spread = true
      }
    }

    if not has_spread { return steps }
    ring += 1
  }
}

spec fn is_within_a_step(near: Steps, far: Steps) -> Bool {
  if near is some(here) { far is some(there) and there <= here + 1 }
}

spec fn Network.has_way_back(self, steps: [Steps], person: Int) -> Bool {
  if steps.get(person) is some(some(count)) {
    count > 0 and any hop in @hops {
      hop.to == person and steps.get(hop.from) == some(some(count - 1))
    }
  }
}

// One of the shortest chains between two people, with both of them in it. It's empty if there's
// none.
pub fn Network.chain(self, from: Int, to: Int) -> List<Int> {
  steps = @steps_from(to)
  length = steps[from] else return []
  var chain: List<Int> = [from], here = from
  for left in reverse 0..length {
    next = @hops.first_where(hop => hop.from == here and steps[hop.to] == left)
    here = next?.to else panic("steps_from claims that there's a way back")
    chain.push(here)
  }

  chain
}

// The groups of people who have chains to each other, largest first.
pub fn Network.clusters(self) -> List<List<Int>> {
  var clusters = List<List<Int>>(), is_placed = List.filled(@size, false)
  for person in 0..@size {
    if is_placed[person] { continue }
    var cluster = List<Int>()
    for other, steps in @steps_from(person) {
      if steps is none { continue }
      is_placed[other] = true
      cluster.push(other)
    }

    clusters.push(cluster)
  }

  clusters.sorted_by(cluster => -cluster.size)
}
