// Decides each person's color on the map, from one round of the replay to the next.
//
// An old office has too many rounds to search each for its clusters afresh. So each cluster has a
// leader, who is one of its people, and `leaders` gives everyone's.
part proofs/coloring

import ../../share/network { Length, Network, chains_connect }
import ../../src/office_map { Link, OfficeMap }
import ./replay { is_network_after }

// The colors are numbered from 1.
pub const color_count = 8
const gray = 0

// Everyone's color before any lunch, and then after each round.
pub fn colors_by_round(office: OfficeMap) -> List<List<Int>> {
  claim result.size == office.round_days.size + 1
  claim every round, colors in result { shows_round(office, round, colors) }
  claim every round in 1..result.size {
    carries_over(office, round, result[round - 1], result[round])
  }

  size = office.people.size
  var leaders = List.filled_by(size, person => person), colors = List.filled(size, gray)
  var by_round = List<List<Int>>()
  proof all_start_alone(office, leaders)
  for round in 0..=office.round_days.size {
    invariant by_round.size == round and colors.size == size
    invariant has_chains(office, round, leaders)
    invariant round == 0
      or (colors == by_round[round - 1] and shows_round(office, round - 1, colors))
    invariant every done, shown in by_round { shows_round(office, done, shown) }
    invariant every done in 1..round {
      carries_over(office, done, by_round[done - 1], by_round[done])
    }

    leaders = joined(leaders, office, round)
    spec before = colors
    colors = repainted(colors, leaders)
    proof round_is_right(office, round, leaders, before, colors)
    by_round.push(colors)
  }

  by_round
}

// Clusters that join keep the leader of the largest, and so its color.
fn joined(take leaders: List<Int>, office: OfficeMap, round: Int) -> List<Int> {
  proved require has_chains(office, round, leaders)
  claim has_chains(office, round, result) and are_joined(office.links, round, result)

  sizes = headcounts(leaders)
  for done, link in office.links {
    invariant has_chains(office, round, leaders)
      and are_joined(office.links[..done], round, leaders)

    if link.round > round { continue }
    (a, b) = (leaders[link.first], leaders[link.second])
    if a == b { continue }
    (kept, lost) = if sizes[a] >= sizes[b] { (a, b) } else { (b, a) }
    spec before = leaders
    leaders = leaders.map(leader => if leader == lost { kept } else { leader })
    proof link_joins(office, round, link, before, leaders, kept, lost)
  }

  leaders
}

// How many people each person leads.
fn headcounts(leaders: [Int]) -> List<Int> {
  claim result.size == leaders.size
  claim every person, count in result { count == leaders.count(it => it == person) }

  var sizes = List.filled(leaders.size, 0)
  for leader in leaders { sizes[leader] += 1 }
  sizes
}

fn repainted(before: [Int], leaders: [Int]) -> List<Int> {
  proved require before.size == leaders.size and are_leaders(leaders)
  claim is_repainted(before, leaders, result)

  sizes = headcounts(leaders)
  largest_first = List
    .filled_by(leaders.size, person => person)
    .filter(person => sizes[person] > 1)
    .sorted_by(person => -sizes[person])
  prove every person in 0..leaders.size {
    largest_first.has(person) == (leaders[person] == person and is_shared(leaders, person))
  }

  prove every i, person in largest_first {
    0 <= person < leaders.size and every j in 0..i { largest_first[j] != person }
  }

  colors = dealt(largest_first.map(leader => before[leader]))
  prove every i, leader in largest_first {
    if is_kept(before, leaders, leader) { colors[i] == before[leader] }
  }

  var by_leader = List.filled(leaders.size, gray)
  for at, leader in largest_first {
    invariant by_leader.size == leaders.size
      and every done in 0..at { by_leader[largest_first[done]] == colors[done] }
    invariant every person, color in by_leader { color == gray or largest_first[..at].has(person) }

    by_leader[leader] = colors[at]
  }

  leaders.map(leader => by_leader[leader])
}

// Each cluster keeps the color that it had, unless that already has its share of them. The rest get
// the least used.
fn dealt(before: [Int]) -> List<Int> {
  claim result.size == before.size and every color in result { 1 <= color <= color_count }
  claim if before.size <= color_count {
    every i, color in result {
      every j in 0..i { result[j] != color }
    }
  }

  claim every i, color in before {
    if color != gray and every j in 0..i { before[j] != color } { result[i] == color }
  }

  share = before.size.ceil_div(color_count)
  var colors = List.filled(before.size, gray), uses = [0; color_count + 1]
  for at, color in before {
    invariant is_tally(uses, colors) and colors.size == before.size
    invariant every used in uses { used <= share }
    invariant every i, kept in colors { kept == gray or (i < at and kept == before[i]) }
    invariant every i in 0..at {
      before[i] == gray or colors[i] == before[i] or any j in 0..i { before[j] == before[i] }
    }

    if color == gray or uses[color] >= share { continue }
    colors[at] = color
    uses[color] += 1
  }

  spec kept = colors
  for at in 0..colors.size {
    invariant is_tally(uses, colors) and colors.size == before.size
    invariant share > 1 or every used in uses { used <= 1 }
    invariant every i, color in colors {
      (i >= at or color != gray) and (kept[i] == gray or color == kept[i])
    }

    if colors[at] != gray { continue }
    color = least_used(uses)
    colors[at] = color
    uses[color] += 1
  }

  proof used_once(colors)
  colors
}

fn least_used(uses: [Int; color_count + 1]) -> Int {
  claim 1 <= result <= color_count
    and every color in 1..=color_count { uses[result] <= uses[color] }

  var least = 1
  for color in 2..=color_count {
    if uses[color] < uses[least] { least = color }
  }

  least
}

// ## What the claims mean

spec fn shows_round(office: OfficeMap, round: Int, colors: [Int]) -> Bool {
  every network: Network {
    if is_network_after(network, office, round) { shows_clusters(network, colors) }
  }
}

spec fn shows_clusters(network: Network, colors: [Int]) -> Bool {
  colors.size == network.size
    and (every a, color in colors {
      0 <= color <= color_count and (color != gray) == has_company(network, a)
    })
    and every a, color in colors {
      every b, other in colors {
        if network.has_chain(a, b) {
          color == other
        } else {
          color != other or color == gray or is_crowded(network)
        }
      }
    }
}

spec fn has_company(network: Network, a: Int) -> Bool {
  any b in 0..network.size { b != a and network.has_chain(a, b) }
}

// There are more clusters of two or more than there are colors.
spec fn is_crowded(network: Network) -> Bool {
  any people: List<Int> {
    people.size > color_count and every i, a in people {
      0 <= a < network.size
        and has_company(network, a)
        and every j in 0..i { not network.has_chain(people[j], a) }
    }
  }
}

spec fn carries_over(office: OfficeMap, round: Int, before: [Int], after: [Int]) -> Bool {
  every earlier: Network {
    every later: Network {
      if is_network_after(earlier, office, round - 1) and is_network_after(later, office, round) {
        keeps_colors(earlier, before, later, after)
      }
    }
  }
}

// A cluster that joins no other keeps its color, unless it was sharing it.
spec fn keeps_colors(earlier: Network, before: [Int], later: Network, after: [Int]) -> Bool {
  before.size == after.size and every a, color in before {
    after[a] == color or any b, other in before {
      earlier.has_chain(a, b) != later.has_chain(a, b)
        or (other == color and color != gray and not earlier.has_chain(a, b))
    }
  }
}
