import ../../share/network { Person, network_of }

fn is_roomy(points: [Point]) -> Bool {
  points.all(point => points.count(other => point.distance(other) < spacing * 0.9) == 1)
}

test "nobody is drawn on top of anyone else" (links: List<(Person, Person)>) {
  expect is_roomy(place(network_of(links)))
  expect is_roomy(place_narrowly(network_of(links)))
}

test "there's room for a crowd, whether they all know each other or just one person" {
  var crowd = Network(40)
  for a in 0..each(1, 40) {
    for b in a + 1..40 { crowd.link(a, b) }
  }

  expect is_roomy(place(crowd)) and is_roomy(place_narrowly(crowd))
}

test "more steps are drawn as a longer way" {
  points = place(network_of([(0, 3), (3, 1), (1, 2)]))
  expect points[0].distance(points[3])
    < points[0].distance(points[1])
    < points[0].distance(points[2])
}

type OneOf15 = Int where 0 <= it < 15

test "however 15 people know each other, they fit a phone's width" (
  links: List<(OneOf15, OneOf15)>,
) {
  var office = Network(15)
  for (a, b) in links { office.link(a, b) }
  points = place_narrowly(office)
  expect is_roomy(points) and frame(points).width <= narrow_width * 1.15
}

test "there's room for 1,001 people on launch day, and it's found within a test's time" {
  var office = Network(1001)
  for b in 0..each(0, 200) {
    for a in b / 5 * 5..b { office.link(a, b) }
  }

  expect is_roomy(place(office))
}

type Headcount = Int where 0 <= it <= 1000
type TeamSize = Int where 1 <= it <= 12

// Those in a team know each other, or else just the one before them.
test "however few of 1,001 people know anyone, their islands are apart, and are found in time" (
  in_teams: Headcount,
  teams: [(TeamSize, Bool); 5],
) {
  var office = Network(1001), first = 0, count = 0
  while first < in_teams {
    (size, is_close) = teams[count % 5]
    for b in first + 1..min(first + size, in_teams) {
      for a in first..b {
        if is_close or a == b - 1 { office.link(a, b) }
      }
    }

    first += size
    count += 1
  }

  points = place(office)
  islands = office.clusters().map(cluster => cluster.map(person => points[person])).map(shape => {
    middle = frame(shape).middle
    (middle, (shape.map(it => it.distance(middle)).max() else 0.0) + shore)
  })

  for i, island in islands {
    (middle, radius) = island
    expect islands[..i].all(((other, reach)) => other.distance(middle) > reach + radius)
  }
}

// How far an island is drawn beyond its people, which is half of its stroke in map_drawing.css.
const shore = 38.0
