// The lemmas behind coloring.stet's claims.
part of coloring

spec fn are_leaders(leaders: [Int]) -> Bool {
  every leader in leaders { 0 <= leader < leaders.size and leaders[leader] == leader }
}

// Everyone has a chain to their leader.
spec fn follows_chains(network: Network, leaders: [Int]) -> Bool {
  leaders.size == network.size
    and are_leaders(leaders)
    and every person, leader in leaders { network.has_chain(leader, person) }
}

spec fn leads_clusters(network: Network, leaders: [Int]) -> Bool {
  follows_chains(network, leaders) and every a, one in leaders {
    every b, other in leaders { network.has_chain(a, b) == (one == other) }
  }
}

spec fn is_shared(leaders: [Int], a: Int) -> Bool {
  any b, leader in leaders { b != a and leaders.get(a) == leader }
}

spec fn is_crowded_by(leaders: [Int]) -> Bool {
  any people: List<Int> {
    people.size > color_count and every i, a in people {
      leaders.get(a) == a and is_shared(leaders, a) and every j in 0..i { people[j] != a }
    }
  }
}

spec fn has_links(network: Network, office: OfficeMap, round: Int) -> Bool {
  network.size == office.people.size
    and every link in office.links { link.round > round or network.knows(link.first, link.second) }
}

// Everyone has a chain to their leader, by the end of that round.
spec fn has_chains(office: OfficeMap, round: Int, leaders: [Int]) -> Bool {
  leaders.size == office.people.size and are_leaders(leaders) and every network: Network {
    if has_links(network, office, round) { follows_chains(network, leaders) }
  }
}

spec fn are_joined(links: [Link], round: Int, leaders: [Int]) -> Bool {
  every link in links {
    link.round > round
      or (leaders.get(link.first) is some(leader) and leaders.get(link.second) == leader)
  }
}

// Only this leader's people had the leader's color.
spec fn is_kept(before: [Int], leaders: [Int], leader: Int) -> Bool {
  before.get(leader) is some(own)
    and own != gray
    and every b, color in before { color != own or leaders.get(b) == leader }
}

spec fn is_repainted(before: [Int], leaders: [Int], after: [Int]) -> Bool {
  before.size == leaders.size
    and after.size == leaders.size
    and are_leaders(leaders)
    and (every a, color in after {
      0 <= color <= color_count and (color != gray) == is_shared(leaders, a)
    })
    and (every a, leader in leaders { after[a] == after[leader] })
    and (every a, leader in leaders {
      if is_shared(leaders, a) and is_kept(before, leaders, leader) { after[a] == before[leader] }
    })
    and (is_crowded_by(leaders) or every a, color in after {
      every b, other in after {
        if color == other and color != gray { leaders[a] == leaders[b] }
      }
    })
}

proof fn all_start_alone(office: OfficeMap, leaders: [Int]) {
  require leaders.size == office.people.size
    and every person, leader in leaders { leader == person }
  claim has_chains(office, 0, leaders)

  prove every network: Network {
    if has_links(network, office, 0) { follows_chains(network, leaders) }
  } by {
    chains_connect(network)
  }
}

proof fn link_joins(
  office: OfficeMap,
  round: Int,
  link: Link,
  before: [Int],
  after: [Int],
  kept: Int,
  lost: Int,
) {
  require has_chains(office, round, before) and office.links.has(link) and link.round <= round
  require (before.get(link.first) == kept and before.get(link.second) == lost)
    or (before.get(link.first) == lost and before.get(link.second) == kept)
  require after.size == before.size and every person, leader in before {
    after[person] == if leader == lost { kept } else { leader }
  }

  claim has_chains(office, round, after)

  prove every network: Network {
    if has_links(network, office, round) { follows_chains(network, after) }
  } by {
    chains_connect(network)
  }
}

proof fn round_is_right(
  office: OfficeMap,
  round: Int,
  leaders: [Int],
  before: [Int],
  after: [Int],
) {
  require has_chains(office, round, leaders) and are_joined(office.links, round, leaders)
  require is_repainted(before, leaders, after)
  claim has_chains(office, round + 1, leaders) and shows_round(office, round, after)
  claim if shows_round(office, round - 1, before) { carries_over(office, round, before, after) }

  prove every network: Network {
    if is_network_after(network, office, round) { leads_clusters(network, leaders) }
  } by {
    leaders_are_settled(network, leaders)
  }

  prove shows_round(office, round, after)
  prove every earlier: Network {
    every later: Network {
      if shows_clusters(earlier, before) and leads_clusters(later, leaders) {
        keeps_colors(earlier, before, later, after)
      }
    }
  } by {
    colors_are_kept(earlier, before, later, leaders, after)
  }
}

proof fn colors_are_kept(
  earlier: Network,
  before: [Int],
  later: Network,
  leaders: [Int],
  after: [Int],
) {
  require shows_clusters(earlier, before)
    and leads_clusters(later, leaders)
    and is_repainted(before, leaders, after)
  claim keeps_colors(earlier, before, later, after)

  chains_connect(earlier)
}

proof fn used_once(colors: [Int]) {
  claim every i, color in colors {
    every j in 0..i {
      if colors[j] == color { colors.count(it => it == color) > 1 }
    }
  }
}

proof fn leaders_are_settled(network: Network, leaders: [Int]) {
  require follows_chains(network, leaders)
  require every a, one in leaders {
    every b, other in leaders { one == other or not network.knows(a, b) }
  }

  claim leads_clusters(network, leaders)

  chains_connect(network)
  prove every a, one in leaders {
    every b, other in leaders {
      every length: Length {
        if network.is_within(a, b, length.count) { one == other }
      }
    }
  } by {
    chain_has_one_leader(network, leaders, a, b, length.count)
  }
}

proof fn chain_has_one_leader(network: Network, leaders: [Int], from: Int, to: Int, count: Int) {
  require leaders.size == network.size and 0 <= from < leaders.size and 0 <= to < leaders.size
  require every a, one in leaders {
    every b, other in leaders { one == other or not network.knows(a, b) }
  }

  require network.is_within(from, to, count)
  decreases count
  claim leaders[from] == leaders[to]

  if count > 0 {
    prove every via in 0..network.size {
      if network.is_within(from, via, count - 1) { leaders[from] == leaders[via] }
    } by {
      chain_has_one_leader(network, leaders, from, via, count - 1)
    }
  }
}

spec fn is_tally(uses: [Int; color_count + 1], colors: [Int]) -> Bool {
  (every color in colors { 0 <= color <= color_count })
    and uses[1..].sum() == colors.count(it => it != gray)
    and every color in 1..=color_count { uses[color] == colors.count(it => it == color) }
}
