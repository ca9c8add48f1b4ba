pub const office_size = 9
pub type Person = Int where 0 <= it < office_size

pub fn network_of(links: [(Person, Person)]) -> Network {
  var network = Network(office_size)
  for (a, b) in links { network.link(a, b) }
  network
}

test "a chain goes the shortest way, and doesn't cross between clusters" {
  network = network_of([(0, 1), (1, 2), (2, 3), (3, 4), (4, 0), (7, 6)])
  expect network.chain(0, 3) == [0, 4, 3]
  expect network.chain(2, 2) == [2]
  expect network.chain(0, 6).is_empty()
  expect network.clusters() == [[0, 1, 2, 3, 4], [6, 7], [5], [8]]
}

test "the steps are those that Floyd and Warshall's method finds" (links: List<(Person, Person)>) {
  no_chain = 99
  var model = List.filled(office_size, List.filled(office_size, no_chain))
  for (a, b) in links {
    model[a][b] = 1
    model[b][a] = 1
  }

  for via in 0..office_size {
    model[via][via] = 0
    for a in 0..office_size {
      for b in 0..office_size {
        model[a][b] = min(model[a][b], model[a][via] + model[via][b])
      }
    }
  }

  for a in 0..office_size {
    expect network_of(links).steps_from(a).map(steps => steps else no_chain) == model[a]
  }
}
