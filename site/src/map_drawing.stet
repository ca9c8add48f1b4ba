// The diagram. Those who knew each other without any lunch share an island, and each lunch is a
// bridge. People stay where they are from round to round, and clusters that join take one color.
import viewport
import extra/zoomable { Zoomable }
import ../../src/office_map { Link, OfficeMap }
import ./coloring
import ./placement { Point }
import ./replay { network_after }
import ./wording { first_name }

pub view MapDrawing(
  office: OfficeMap,
  round: Int,
  clusters: List<List<Int>>,
  picked: Int?,
  chain: List<Int>,
  on.pick: Text,
) {
  live before_lunches = network_after(office, 0)
  live islands = @before_lunches.clusters()
  live is_narrow = viewport.width < 640
  live points = if @is_narrow {
    placement.place_narrowly(@before_lunches)
  } else {
    placement.place(@before_lunches)
  }

  live colors_by_round = coloring.colors_by_round(office)
  live color_of = @colors_by_round[round]
  live frame = placement.frame(@points)
  live width = max(@frame.width, if @is_narrow { placement.narrow_width } else { 410.0 }) + 110.0
  live height = max(@frame.height + 110.0, 320.0)

  <Zoomable label="Map of the office" class="sea">
    <svg
      class="map"
      class.tracing={picked is not none}
      viewBox="{@frame.middle.x - @width / 2.0} {@frame.middle.y - @height / 2.0} {@width} {@height}"
      role="img"
      aria-label="{office.people.size.with_noun("person", "people")} in {clusters.size.with_noun("cluster", "clusters")}"
    >
      for i, island in @islands key i {
        <path class="island color-{@color_of[island[0]]}" d={outline(office, @points, island)}/>
      }
      for link in office.links key (link.first, link.second) {
        if link.round == 0 {
          <path class="tie color-{@color_of[link.first]}" d={course(@points, link)}/>
        } else if link.round <= round {
          <path
            class="bridge"
            class.fresh={link.round == round}
            d={course(@points, link)}
            pathLength="1"
          />
        }
      }
      // A shortest chain has no shortcuts, so every link between its people is part of it.
      for link in office.links.filter(
        it => it.round <= round and chain.has(it.first) and chain.has(it.second)
      )
          key (link.first, link.second) {
        <path class="route" d={course(@points, link)}/>
      }
      // With a keyboard, people are picked in the field beside the map.
      for i, person in office.people {
        <g
          class="dot color-{@color_of[i]}"
          class.me={i == office.me}
          role="presentation"
          data-tip={person.name}
          class.picked={picked == i or chain.has(i)}
          on.click={on.pick(person.id)}
          transform="translate({at(@points[i])})"
        >
          <circle r="10"/>
          <text y="25">
            {if i == office.me { "You" } else { first_name(person.name) }}
          </text>
        </g>
      }
    </svg>
  </Zoomable>
}

// A very wide stroke along an island's links makes its shore.
fn outline(office: OfficeMap, points: [Point], island: [Int]) -> Text {
  members = Set.of(island)
  inner = office.links.filter(link => link.round == 0 and members.has(link.first))
  if inner.is_empty() { return line(points[island[0]], points[island[0]]) }
  inner.map(link => course(points, link)).join(" ")
}

fn course(points: [Point], link: Link) -> Text {
  (from, to) = (points[link.first], points[link.second])
  if link.round == 0 { line(from, to) } else { arc(from, to) }
}

fn line(from: Point, to: Point) -> Text { "M{at(from)} L{at(to)}" }

fn arc(from: Point, to: Point) -> Text {
  bend = Point {
    x: (from.x + to.x) / 2.0 + (to.y - from.y) / 7.0,
    y: (from.y + to.y) / 2.0 - (to.x - from.x) / 7.0,
  }

  "M{at(from)} Q{at(bend)} {at(to)}"
}

fn at(point: Point) -> Text { "{point.x.to_fixed(0)},{point.y.to_fixed(0)}" }
