// Decides where each person is drawn. Each cluster is an island, on which people are about as far
// apart as they are in steps.
import ../../share/network { Network }

pub data Point { x: F64, y: F64 }

pub fn Point.distance(self, other: Point) -> F64 {
  ((@x - other.x) * (@x - other.x) + (@y - other.y) * (@y - other.y)).sqrt()
}

// The room that one person's dot and name take up.
pub const spacing = 62.0

const origin = Point { x: 0.0, y: 0.0 }
const golden_angle = 2.399963  // in radians

// How many times people are nudged, first toward their distances and then off each other.
const passes = 40

// ## On a wide screen

// The room around an island's outermost people, which is more than its shore is drawn with.
const island_margin = spacing * 0.85

// Islands are tried along a spiral, at points that are about this far apart. It's stretched
// sideways to suit the screen.
const spiral_scale = 8.0
const spiral_stretch = 1.4

// `tries` is how far along the spiral it is.
data Island { middle: Point, radius: F64, tries: Int }

pub fn place(network: Network) -> List<Point> {
  var points = List.filled(network.size, origin), islands = List<Island>()
  for cluster in network.clusters() {
    shape = centered(separated(relaxed(network, cluster)))
    reach = shape.map(point => point.distance(origin)).max() else 0.0
    island = free_spot(islands, reach + island_margin)
    for i, person in cluster {
      points[person] = Point { x: island.middle.x + shape[i].x, y: island.middle.y + shape[i].y }
    }

    islands.push(island)
  }

  points
}

// The first place with room along the spiral.
fn free_spot(taken: [Island], radius: F64) -> Island {
  // Wherever an island didn't fit, one that's at least as large won't either.
  var tries = taken.filter(it => it.radius <= radius).map(it => it.tries).max() else 0
  loop {
    spot = seed(tries, spiral_scale)
    middle = Point { x: spot.x * spiral_stretch, y: spot.y }
    if taken.all(other => middle.distance(other.middle) >= radius + other.radius) {
      return Island { middle, radius, tries }
    }

    tries += 1
  }
}

// ## On a phone

// The points of an office of up to about 40 are this close from side to side.
pub const narrow_width = 280.0

// A larger office is this wide for each of the people along one side of a square of them all.
// That's less than `spacing`, so it comes out taller than it's wide.
const width_per_column = 44.0

const shores = 90.0  // the room between two islands

// Names are larger on a phone, so people who are side by side get this much more room.
const widening = 1.35

// An island is tried at this many angles, about 15 degrees apart. That makes half a turn, after
// which its widths repeat.
const turn_count = 12
const turn_angle = 0.26  // in radians

// Separating a crowd widens it again, so it's squeezed up to this many times, until it's at most 5%
// too wide.
const most_squeezes = 6
const width_tolerance = 1.05

// A phone has little width but can scroll down. The islands go in rows.
pub fn place_narrowly(network: Network) -> List<Point> {
  width = max(narrow_width, width_per_column * F64(network.size).sqrt())
  var points = List.filled(network.size, origin), left = 0.0, top = 0.0, bottom = 0.0
  for cluster in network.clusters() {
    shape = narrowed(relaxed(network, cluster), width)
    box = frame(shape)
    if left > 0.0 and left + box.width > width { (left, top) = (0.0, bottom + shores) }
    for i, person in cluster {
      points[person] = Point {
        x: left + box.width / 2.0 + shape[i].x,
        y: top + box.height / 2.0 + shape[i].y,
      }
    }

    left += box.width + shores
    bottom = max(bottom, top + box.height)
  }

  points
}

// Stands an island on end, and squeezes it if it's still too wide.
fn narrowed(points: [Point], width: F64) -> List<Point> {
  turns = List.filled_by(turn_count, n => turned(points, F64(n) * turn_angle))
  var shape = turns.min_by(it => frame(it).width.to_int() else 0) else panic("there are several")
  for _ in 0..most_squeezes {
    squeeze = max(1.0, frame(shape).width * widening / width)
    shape = separated(scaled(shape, 1.0 / squeeze, squeeze))
    if frame(shape).width * widening <= width * width_tolerance { break }
  }

  centered(scaled(shape, widening, 1.0))
}

fn turned(points: [Point], angle: F64) -> List<Point> {
  (cos, sin) = (angle.cos(), angle.sin())
  points.map(it => Point { x: it.x * cos - it.y * sin, y: it.x * sin + it.y * cos })
}

fn scaled(points: [Point], across: F64, down: F64) -> List<Point> {
  points.map(it => Point { x: it.x * across, y: it.y * down })
}

// ## An island's shape

// A step is at least this many times `spacing`, so that acquaintances don't crowd each other.
const least_step = 1.1

// Two people in a round crowd are, on average, about this many spacings apart for each person along
// one side of a square of them all.
const crowd_spread = 0.6

// At first, people up to four steps apart are moved all the way to their distance. Each pass keeps
// this share of the last one's strength, so the last few barely move anyone.
const first_strength = 16.0
const cooling = 0.82

// Those who are too close are pushed a little further than they need, so that they stay apart.
const clearance = spacing * 1.02

const least_distance = 0.01  // so that two people on one spot don't cause a division by zero

// The nth seed of a sunflower, whose seeds are evenly spread however many it has.
fn seed(n: Int, scale: F64) -> Point {
  (radius, angle) = (scale * F64(n).sqrt(), golden_angle * F64(n))
  Point { x: radius * angle.cos(), y: radius * angle.sin() }
}

// Nudges every two people toward their proper distance, more gently with each pass.
fn relaxed(network: Network, cluster: [Int]) -> List<Point> {
  steps = cluster.map(person => {
    all = network.steps_from(person)
    cluster.map(other => F64(all[other] else panic("they're in one cluster")))
  })

  // In a close-knit cluster a step has to be longer, for everyone to fit.
  count = F64(cluster.size)
  mean_steps = max(1.0, steps.sum(row => row.sum()) / (count * count))
  step_length = spacing * max(least_step, crowd_spread * count.sqrt() / mean_steps)

  var points = List.filled_by(cluster.size, n => seed(n, spacing)), strength = first_strength
  for _ in 0..passes {
    for a in 0..points.size {
      for b in 0..a {
        apart = steps[a][b]
        nudge(edit points, a, b, apart * step_length, min(1.0, strength / (apart * apart)))
      }
    }

    strength *= cooling
  }

  points
}

fn separated(take points: List<Point>) -> List<Point> {
  for _ in 0..passes {
    for a in 0..points.size {
      for b in 0..a {
        if points[a].distance(points[b]) < spacing { nudge(edit points, a, b, clearance, 1.0) }
      }
    }
  }

  points
}

// Moves two points along the line between them, `share` of the way to being `wanted` apart.
fn nudge(edit points: List<Point>, a: Int, b: Int, wanted: F64, share: F64) {
  actual = max(points[a].distance(points[b]), least_distance)
  pull = share * (actual - wanted) / actual / 2.0
  (dx, dy) = ((points[b].x - points[a].x) * pull, (points[b].y - points[a].y) * pull)
  points[a] = Point { x: points[a].x + dx, y: points[a].y + dy }
  points[b] = Point { x: points[b].x - dx, y: points[b].y - dy }
}

fn centered(points: [Point]) -> List<Point> {
  middle = frame(points).middle
  points.map(point => Point { x: point.x - middle.x, y: point.y - middle.y })
}

pub data Frame { middle: Point, width: F64, height: F64 }

// The smallest rectangle that has all the points in it.
pub fn frame(points: [Point]) -> Frame {
  (xs, ys) = (points.map(point => point.x), points.map(point => point.y))
  (left, right, top, bottom) =
    (xs.min() else 0.0, xs.max() else 0.0, ys.min() else 0.0, ys.max() else 0.0)
  Frame {
    middle: Point { x: (left + right) / 2.0, y: (top + bottom) / 2.0 },
    width: right - left,
    height: bottom - top,
  }
}
