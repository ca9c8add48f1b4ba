import time
import ../../share/contact { Contact }
import ./replay { network_after }

type Person = Int where 0 <= it < 24
type Round = Int where 0 <= it <= 3

// Twelve pairs each meet in one of the rounds, so that there are often more than eight clusters.
fn office_of(pairs: [Round; 12], others: [(Person, Person, Round)]) -> OfficeMap {
  OfficeMap {
    people: List.filled(24, Contact { id: "", name: "", email: none, team: "", topics: "" }),
    me: 0,
    links: List.filled_by(12, n => Link { first: 2 * n, second: 2 * n + 1, round: pairs[n] })
      + others.map(((first, second, round)) => Link { first, second, round }),
    round_days: List.filled(3, time.Date { year: 2027, month: 3, day: 1 }),
  }
}

test "at every round, colors tell the clusters apart, and stay with those that join no other" (
  pairs: [Round; 12],
  others: List<(Person, Person, Round)>,
) {
  office = office_of(pairs, others)
  by_round = colors_by_round(office)
  for round in 0..=3 {
    (clusters, now) = (network_after(office, round).clusters(), by_round[round])
    for cluster in clusters {
      color = now[cluster[0]]
      expect cluster.all(person => now[person] == color)
      expect if cluster.size == 1 { color == 0 } else { 1 <= color <= 8 }
      if cluster.size == 1 { continue }

      is_unshared = now.count(it => it == color) == cluster.size
      expect is_unshared or clusters.count(it => it.size > 1) > 8
      if round < 3 and is_unshared and network_after(office, round + 1).clusters().has(cluster) {
        expect by_round[round + 1][cluster[0]] == color
      }
    }
  }
}

test "a cluster that takes in people who were alone keeps its color" {
  office = office_of([3, 3, 0, 0, 3, 3, 3, 3, 3, 3, 3, 3], [(0, 1, 1), (1, 2, 1), (2, 6, 1)])
  by_round = colors_by_round(office)
  expect by_round[1][0] == by_round[0][6]
}
