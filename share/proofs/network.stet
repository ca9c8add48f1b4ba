// The lemmas behind network.stet's claims.
part of network

spec fn is_within_a_step(near: Steps, far: Steps) -> Bool {
  if near is some(here) { far is some(there) and there <= here + 1 }
}

spec fn Network.has_way_back(self, steps: [Steps], person: Int) -> Bool {
  if steps.get(person) is some(some(count)) {
    count > 0 and any hop in @hops {
      hop.to == person and steps.get(hop.from) == some(some(count - 1))
    }
  }
}

// No chain is overlooked, and whoever is reached knows someone who is one step nearer.
spec fn Network.is_settled(self, start: Int, steps: [Steps]) -> Bool {
  0 <= start < @size
    and steps.size == @size
    and steps[start] == 0
    and (every hop in @hops { is_within_a_step(steps[hop.from], steps[hop.to]) })
    and every person in 0..@size { person == start or @has_way_back(steps, person) }
}

proof fn settled_is_shortest(network: Network, start: Int, steps: [Steps]) {
  require network.is_settled(start, steps)
  claim every person, found in steps { network.is_apart(start, person, found) } by {
    if found is some(count) {
      settled_is_within(network, start, steps, person, count)
    } else {
      prove every length: Length { not network.is_within(start, person, length.count) } by {
        settled_is_within(network, start, steps, person, length.count)
      }
    }
  }
}

proof fn settled_is_within(network: Network, start: Int, steps: [Steps], person: Int, count: Int) {
  require network.is_settled(start, steps) and 0 <= person < network.size
  decreases count
  claim network.is_within(start, person, count) == (steps[person] is some(found) and found <= count)

  if count > 0 {
    prove every via in 0..network.size {
      network.is_within(start, via, count - 1) == (steps[via] is some(found) and found < count)
    } by {
      settled_is_within(network, start, steps, via, count - 1)
    }
  }
}

// ## Chains

pub proof fn within_more(network: Network, from: Int, to: Int, count: Int, more: Int) {
  require network.is_within(from, to, count) and count <= more
  decreases count
  claim network.is_within(from, to, more)

  if count > 0 {
    prove every via in 0..network.size {
      if network.is_within(from, via, count - 1) { network.is_within(from, via, more - 1) }
    } by {
      within_more(network, from, via, count - 1, more - 1)
    }
  }
}

proof fn chains_join(network: Network, from: Int, middle: Int, to: Int, first: Int, second: Int) {
  require network.is_within(from, middle, first) and network.is_within(middle, to, second)
  decreases second
  claim network.is_within(from, to, first + second)

  within_more(network, from, middle, first, first + second)
  if second > 0 {
    prove every via in 0..network.size {
      if network.is_within(middle, via, second - 1) {
        network.is_within(from, via, first + second - 1)
      }
    } by {
      chains_join(network, from, middle, via, first, second - 1)
    }
  }
}

proof fn chain_reverses(network: Network, from: Int, to: Int, count: Int) {
  require network.is_within(from, to, count)
  decreases count
  claim network.is_within(to, from, count)

  if count > 0 {
    prove every via in 0..network.size {
      if network.is_within(from, via, count - 1) and network.knows(via, to) {
        network.is_within(to, from, count)
      }
    } by {
      chain_reverses(network, from, via, count - 1)
      chains_join(network, to, via, from, 1, count - 1)
    }
  }
}

pub proof fn apart_both_ways(network: Network, from: Int, to: Int, steps: Steps) {
  require network.is_apart(from, to, steps)
  claim network.is_apart(to, from, steps)

  if steps is some(count) { chain_reverses(network, from, to, count) }
}

// ## Clusters

proof fn chains_meet(network: Network, middle: Int, a: Int, b: Int) {
  require network.has_chain(middle, a) and network.has_chain(middle, b)
  claim network.has_chain(a, b)

  prove every first: Length {
    every second: Length {
      if network.is_within(middle, a, first.count) and network.is_within(middle, b, second.count) {
        network.has_chain(a, b)
      }
    }
  } by {
    chain_reverses(network, middle, a, first.count)
    chains_join(network, a, middle, b, first.count, second.count)
  }
}

proof fn reached_is_cluster(network: Network, start: Int, people: [Int]) {
  require 0 <= start < network.size
  require every a in people { 0 <= a < network.size }
  require every a in 0..network.size { people.has(a) == network.has_chain(start, a) }
  claim people.has(start)
  claim every a in people {
    every b in 0..network.size { people.has(b) == network.has_chain(a, b) }
  } by {
    chains_meet(network, start, a, start)
  }
}

pub proof fn chains_connect(network: Network) {
  claim every a: Int { network.has_chain(a, a) } by {
    prove network.is_within(a, a, Length { count: 0 }.count)
  }

  claim every a in 0..network.size {
    every b: Int {
      if network.knows(a, b) { network.has_chain(a, b) }
    }
  } by {
    prove if network.knows(a, b) { network.is_within(a, b, Length { count: 1 }.count) }
  }

  claim every middle: Int {
    every a: Int {
      every b: Int {
        if network.has_chain(middle, a) and network.has_chain(middle, b) { network.has_chain(a, b) }
      }
    }
  } by {
    chains_meet(network, middle, a, b)
  }
}
