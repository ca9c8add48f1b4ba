import server/private_rows { Private }
import ../share/network { Person, network_of, office_size }
import ./state { Employee, Profile, Tick, Ticks }

pub fn office_with(links: [(Person, Person)]) -> State {
  var db = State {}
  for person in 0..office_size {
    var ticks = Ticks()
    for (a, b) in links {
      if a == person { ticks["{b}"] = Tick {} }
      if b == person { ticks["{a}"] = Tick {} }
    }

    db.employees.put("{person}", Employee { profile: Profile { name: "Someone" } })
    db.ticks.put("{person}", Private("{person}", ticks))
  }

  db
}

pub fn guest_numbered(person: Int) -> Guest { Guest { id: "{person}", ticket: "" } }

test "a fresh preview always fits the map" (links: List<(Person, Person)>, last: Person) {
  db = office_with(links)
  expect is_furthest_first(
    db,
    lunches_for(db, List.filled_by(max(2, last + 1), n => guest_numbered(n))),
  )
}

test "pairs fit the map just if no two who were left are further apart" (
  links: List<(Person, Person)>,
) {
  steps = List.filled_by(5, person => network_of(links).steps_from(person))
  lunches = [
    Lunch { guests: [0, 1, 4].map(guest_numbered), steps: steps[0][1] },
    Lunch { guests: [2, 3].map(guest_numbered), steps: steps[2][3] },
  ]

  var fits = true
  for first in [0, 2] {
    for a in first..5 {
      for b in first..5 {
        if (steps[a][b] else 99) > (steps[first][first + 1] else 99) { fits = false }
      }
    }
  }

  expect is_furthest_first(office_with(links), lunches) == fits
}

test "two people can't both be the odd one out" {
  // 4 and 5 are the only two who don't know each other, so they had to be the first pair.
  var links = List<(Person, Person)>()
  for a in 0..4 {
    for b in a + 1..6 { links.push((a, b)) }
  }

  lunches = [[0, 1, 4], [2, 3, 5]].map(it => Lunch { guests: it.map(guest_numbered), steps: 1 })
  expect not is_furthest_first(office_with(links), lunches)
}
