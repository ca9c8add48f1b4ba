// Who knows whom, and how many steps apart that puts them. People are numbered from 0.
part proofs/network

// The length of the shortest chain of acquaintances between two people, or none if there's no
// chain.
pub type Steps = Int?

// An acquaintance, in one direction.
data Hop { from: Int, to: Int }

pub type Network { pub readonly size: Size, hops: List<Hop> = [] }
  claim every hop in @hops { 0 <= hop.from < @size and 0 <= hop.to < @size }
  claim every hop in @hops {
    any back in @hops { back.from == hop.to and back.to == hop.from }
  }

pub fn Network.new(size: Size) -> Network {
  claim result.size == size
  claim every a: Int {
    every b: Int { not result.knows(a, b) }
  }

  Network { size }
}

pub fn Network.link(edit self, a: Int, b: Int) {
  require 0 <= a < @size and 0 <= b < @size
  claim @size == old @size

  // These two now know each other, and no other acquaintance begins or ends.
  claim every x: Int {
    every y: Int {
      @knows(x, y) == ((old self).knows(x, y) or (x == a and y == b) or (x == b and y == a))
    }
  }

  @hops.push(Hop { from: a, to: b })
  @hops.push(Hop { from: b, to: a })
}

// How far everyone is from `start`. It spreads outward, one ring of acquaintances at a time.
pub fn Network.steps_from(self, start: Int) -> List<Steps> {
  require 0 <= start < @size
  claim result.size == @size
  claim every person, steps in result { @is_apart(start, person, steps) }

  var steps = List<Steps>.filled(@size, none), ring = 0
  steps[start] = 0
  loop {
    // No chain is made up, since whoever is reached knows someone who is one step nearer.
    invariant every person in 0..@size { person == start or @has_way_back(steps, person) }

    // No chain is overlooked, except beyond the outermost ring.
    invariant every hop in @hops {
      steps[hop.from] == ring or is_within_a_step(steps[hop.from], steps[hop.to])
    }

    var has_spread = false
    for done, hop in @hops {
      invariant every found in steps {
        if found is some(count) { count <= ring or (has_spread and count == ring + 1) }
      }

      invariant every i, other in @hops {
        steps[other.from] == ring + 1
          or (i >= done and steps[other.from] == ring)
          or is_within_a_step(steps[other.from], steps[other.to])
      }

      if steps[hop.from] == ring and steps[hop.to] is none {
        steps[hop.to] = ring + 1
        has_spread = true
      }
    }

    if not has_spread {
      proof settled_is_shortest(self, start, steps)
      return steps
    }

    ring += 1
  }
}

// One of the shortest chains between two people, with both of them in it. It's empty if there's
// none.
pub fn Network.chain(self, from: Int, to: Int) -> List<Int> {
  require 0 <= from < @size and 0 <= to < @size
  claim @is_apart(from, to, if result.is_empty() { none } else { result.size - 1 })
  claim result.is_empty() or (result.first() == from and result.last() == to)
  claim every i in 1..result.size { @knows(result[i - 1], result[i]) }

  steps = @steps_from(to)
  proof apart_both_ways(self, to, from, steps[from])
  length = steps[from] else return []
  var chain: List<Int> = [from], here = from
  for left in reverse 0..length {
    invariant chain.size == length - left + 1 and chain[0] == from and chain[chain.size - 1] == here
    invariant 0 <= here < @size and steps[here] == left

    next = @hops.first_where(hop => hop.from == here and steps[hop.to] == left)
    here = next?.to else panic("steps_from claims that there's a way back")
    chain.push(here)
  }

  chain
}

// The groups of people who have chains to each other, largest first.
pub fn Network.clusters(self) -> List<List<Int>> {
  claim every a in 0..@size {
    every b in 0..@size {
      @has_chain(a, b) == any cluster in result { cluster.has(a) and cluster.has(b) }
    }
  }

  // Everyone is listed once, so the clusters and their people can be counted.
  claim every person in 0..@size { result.count(cluster => cluster.has(person)) == 1 }
  claim every cluster in result { @is_cluster(cluster) }
  claim every i in 1..result.size { result[i - 1].size >= result[i].size }

  var clusters = List<List<Int>>(), is_placed = List.filled(@size, false)
  for person in 0..@size {
    invariant is_placed.size == @size and every done in 0..person { is_placed[done] }
    invariant every cluster in clusters { @is_cluster(cluster) }
    invariant every other in 0..@size {
      clusters.count(cluster => cluster.has(other)) == if is_placed[other] { 1 } else { 0 }
    }

    if is_placed[person] { continue }
    cluster = @cluster_of(person)
    prove every other in cluster {
      every earlier in clusters { not earlier.has(other) }
    }

    spec was_placed = is_placed
    for at, other in cluster {
      invariant every one in 0..@size {
        is_placed[one] == (was_placed[one] or cluster[..at].has(one))
      }

      is_placed[other] = true
    }

    clusters.push(cluster)
  }

  clusters.sorted_by(cluster => -cluster.size)
}

fn Network.cluster_of(self, person: Int) -> List<Int> {
  require 0 <= person < @size
  claim result.has(person) and @is_cluster(result)

  var cluster = List<Int>()
  for other, steps in @steps_from(person) {
    invariant every one in cluster { 0 <= one < other }
    invariant every i in 1..cluster.size { cluster[i - 1] < cluster[i] }

    if steps is not none { cluster.push(other) }
  }

  proof reached_is_cluster(self, person, cluster)
  cluster
}

// ## What the claims mean

pub spec fn Network.knows(self, a: Int, b: Int) -> Bool {
  any hop in @hops { hop.from == a and hop.to == b }
}

// There's a chain of at most `count` steps.
pub spec fn Network.is_within(self, from: Int, to: Int, count: Int) -> Bool {
  if count <= 0 { return count == 0 and from == to }
  from == to or any via in 0..@size { @is_within(from, via, count - 1) and @knows(via, to) }
}

// Unlike an Int, this has no upper limit.
pub spec data Length { count: Int }

pub spec fn Network.has_chain(self, from: Int, to: Int) -> Bool {
  any length: Length { @is_within(from, to, length.count) }
}

pub spec fn Network.is_apart(self, from: Int, to: Int, steps: Steps) -> Bool {
  match steps {
    some(count) => @is_within(from, to, count) and not @is_within(from, to, count - 1)
    none => not @has_chain(from, to)
  }
}

// It has someone and all those that they have a chain to, in order, and nobody else.
spec fn Network.is_cluster(self, people: [Int]) -> Bool {
  people.size > 0
    and (every i in 1..people.size { people[i - 1] < people[i] })
    and every a in people {
      0 <= a < @size and every b in 0..@size { people.has(b) == @has_chain(a, b) }
    }
}
