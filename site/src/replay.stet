// Who knew whom at each round of the map's replay.
import ../../share/network { Network }
import ../../src/office_map { OfficeMap }

// The office with just the acquaintances that it had after `round` rounds.
pub fn network_after(office: OfficeMap, round: Int) -> Network {
  claim is_network_after(result, office, round)

  var then = Network(office.people.size)
  for link in office.links {
    if link.round <= round { then.link(link.first, link.second) }
  }

  then
}

pub spec fn is_network_after(network: Network, office: OfficeMap, round: Int) -> Bool {
  network.size == office.people.size and every a: Int {
    every b: Int {
      network.knows(a, b) == any link in office.links {
        link.round <= round
          and ((link.first, link.second) == (a, b) or (link.first, link.second) == (b, a))
      }
    }
  }
}
