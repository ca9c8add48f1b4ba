// How many colleagues are at each distance from the user.
import ../../src/office_map { OfficeMap }
import ./replay { network_after }

table Ring | label: Str {
  known    | "You know"
  near     | "2 steps away"
  far      | "Further"
  unlinked | "No chain yet"
}

table ring_of(steps: Int?) -> Ring? {
  some(0) => none
  some(1) => :known
  some(2) => :near
  some(_) => :far
  none    => :unlinked
}

pub view ReachCard(office: OfficeMap) {
  live network = network_after(office, office.round_days.size)
  live rings = @network.steps_from(office.me).filter_map(ring_of)
  live counts = Ring.all.map(ring => @rings.count(it => it == ring))
  live longest = max(1, @counts.max() else 0)

  <div class="card stack">
    <h2>"The office, from your desk"</h2>
    <dl class="reach">
      for ring in Ring.all {
        count = @counts[Int(ring)]
        <dt>{ring.label}</dt>
        <dd>
          <span class="bar {ring.name}" style.width="{count * 75 / @longest}%"></span>
          "{count}"
        </dd>
      }
    </dl>
    <a href="/map">"Open the map"</a>
  </div>
}
