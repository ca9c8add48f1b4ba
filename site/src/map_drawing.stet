// The diagram. Those who knew each other without any lunch share an island, and each lunch is a
// bridge. People stay where they are from round to round, and clusters that join take one color.
import viewport
import extra/zoomable { Zoomable }
import ../../src/office_map { Link, OfficeMap }
import ./coloring
import ./placement { Point }
import ./replay { network_after }
import ./wording { first_name }

// A screen that's narrower than this many pixels is a phone's. It's the 40rem in map_drawing.css.
const phone_limit = 640

// The other sizes are in the drawing's own units, which are scaled to fit the screen.
const dot_radius = 10
const name_offset = 25  // from a dot's middle down to the foot of its name

// The room around the outermost people, for their names and shores. Half of it is on each side.
const margin = 110.0

// A small office gets more sea around it, and not giant dots. On a wide screen, its drawing is this
// wide before the margin is added. On any screen, it's this tall afterward.
const least_width = 410.0
const least_height = 320.0

// A bridge bends aside, so that it's told from a straight tie. Its length is this many times the
// distance from its middle to the point that it bends toward.
const bridge_flatness = 7.0

pub view MapDrawing(
  office: OfficeMap,
  round: Int,
  clusters: List<List<Int>>,
  picked: Int?,
  chain: List<Int>,
  on.pick: Text,
) {
  live before_lunches = network_after(office, 0)
  live islands = @before_lunches.clusters()
  live is_narrow = viewport.width < phone_limit
  live points = if @is_narrow {
    placement.place_narrowly(@before_lunches)
  } else {
    placement.place(@before_lunches)
  }

  live colors_by_round = coloring.colors_by_round(office)
  live color_of = @colors_by_round[round]
  live frame = placement.frame(@points)
  live width =
    max(@frame.width, if @is_narrow { placement.narrow_width } else { least_width }) + margin
  live height = max(@frame.height + margin, least_height)

  <Zoomable label="Map of the office" class="sea">
    <svg
      class="map"
      class.tracing={picked is not none}
      viewBox="{@frame.middle.x - @width / 2.0} {@frame.middle.y - @height / 2.0} {@width} {@height}"
      role="img"
      aria-label="{office.people.size.with_noun("person", "people")} in {clusters.size.with_noun("cluster", "clusters")}"
    >
      for i, island in @islands key i {
        <path class="island color-{@color_of[island[0]]}" d={outline(office, @points, island)}/>
      }
      for link in office.links key (link.first, link.second) {
        if link.round == 0 {
          <path class="tie color-{@color_of[link.first]}" d={course(@points, link)}/>
        } else if link.round <= round {
          <path
            class="bridge"
            class.fresh={link.round == round}
            d={course(@points, link)}
            pathLength="1"
          />
        }
      }
      // A shortest chain has no shortcuts, so every link between its people is part of it.
      for link in office.links.filter(
        it => it.round <= round and chain.has(it.first) and chain.has(it.second)
      )
          key (link.first, link.second) {
        <path class="route" d={course(@points, link)}/>
      }
      // With a keyboard, people are picked in the field beside the map.
      for i, person in office.people {
        <g
          class="dot color-{@color_of[i]}"
          class.me={i == office.me}
          role="presentation"
          data-tip={person.name}
          class.picked={picked == i or chain.has(i)}
          on.click={on.pick(person.id)}
          transform="translate({at(@points[i])})"
        >
          <circle r={dot_radius}/>
          <text y={name_offset}>
            {if i == office.me { "You" } else { first_name(person.name) }}
          </text>
        </g>
      }
    </svg>
  </Zoomable>
}

// A very wide stroke along an island's links makes its shore.
fn outline(office: OfficeMap, points: [Point], island: [Int]) -> Text {
  members = Set.of(island)
  inner = office.links.filter(link => link.round == 0 and members.has(link.first))
  if inner.is_empty() { return line(points[island[0]], points[island[0]]) }
  inner.map(link => course(points, link)).join(" ")
}

fn course(points: [Point], link: Link) -> Text {
  (from, to) = (points[link.first], points[link.second])
  if link.round == 0 { line(from, to) } else { arc(from, to) }
}

fn line(from: Point, to: Point) -> Text { "M{at(from)} L{at(to)}" }

fn arc(from: Point, to: Point) -> Text {
  bend = Point {
    x: (from.x + to.x) / 2.0 + (to.y - from.y) / bridge_flatness,
    y: (from.y + to.y) / 2.0 - (to.x - from.x) / bridge_flatness,
  }

  "M{at(from)} Q{at(bend)} {at(to)}"
}

fn at(point: Point) -> Text { "{point.x.to_fixed(0)},{point.y.to_fixed(0)}" }
