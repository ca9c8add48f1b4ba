// The map of the office, which can be wound back to before any lunch and played forward.
import icons { Icon }
import locale
import ../../src/office_map { OfficeMap }
import ./chain_finder { ChainFinder }
import ./coloring { color_count }
import ./layout { Shell }
import ./map_drawing { MapDrawing }
import ./replay { network_after }

view MapScreen(edit person: Text = "") at "/map" in Shell {
  live office = await Server.office_map.whole()

  // Except while it's wound back, the map follows the latest round.
  var chosen_round: Int? = none
  live last = @office.round_days.size
  live round = min(@chosen_round else @last, @last)  // Rounds that are called off may leave it.
  live network = network_after(@office, @round)
  live clusters = @network.clusters()
  live others_id = if @person == @office.people[@office.me].id { "" } else { @person }
  live picked = @office.people.find_where(it => it.id == @others_id)
  live chain = if @picked is some(goal) { @network.chain(@office.me, goal) } else { [] }

  <title>"Office map"</title>
  <header>
    <hgroup>
      <h1>"Office map"</h1>
      // These are about as long as each other, so that the slider stays put during a replay.
      if @clusters.count(it => it.size > 1) > color_count {
        <p>"A cluster is people who can reach each other. There are so many that colors repeat."</p>
      } else {
        <p>"Each color is a cluster: people who can reach each other through those they know."</p>
      }
    </hgroup>
  </header>
  <Figures office={@office} round={@round} clusters={@clusters}/>
  <div class="atlas">
    <div class="card stack">
      <Timeline
        office={@office}
        round={@round}
        on.move={@chosen_round = if value < @last { value } else { none }}
      />
      <MapDrawing
        office={@office}
        round={@round}
        clusters={@clusters}
        picked={@picked}
        chain={@chain}
        on.pick={@person = value}
      />
      <p class="row legend">
        <span class="known">"Know each other"</span>
        <span class="fresh">"Met in this round"</span>
        <span class="older">"Met in an earlier one"</span>
      </p>
    </div>
    <div class="stack">
      <ChainFinder office={@office} picked={@picked} chain={@chain} on.pick={@person = value}/>
      <ClusterList office={@office} clusters={@clusters}/>
    </div>
  </div>
}

view Figures(office: OfficeMap, round: Int, clusters: List<List<Int>>) {
  live links = office.links.filter(link => link.round <= round)
  live islands = network_after(office, 0).clusters()

  <dl class="stats">
    <div><dt>"Separate clusters"</dt><dd>"{clusters.size}"</dd></div>
    <div><dt>"Clusters at the start"</dt><dd>"{@islands.size}"</dd></div>
    <div><dt>"Acquaintances"</dt><dd>"{@links.size}"</dd></div>
    <div><dt>"Made over lunch"</dt><dd>"{@links.count(link => link.round > 0)}"</dd></div>
  </dl>
}

view Timeline(office: OfficeMap, round: Int, on.move: Int) {
  live last = office.round_days.size
  live caption = match office.round_days.get(round - 1) {
    some(day) => "After round {round}, {locale.date(day, :month_and_day)}"
    none => "Before any lunch"
  }

  action replay() {
    restart if running

    for step in 0..=@last {
      await on.move(step)
      if step < @last { await sleep(1800ms) }
    }
  }

  if @last == 0 {
    <p class="muted">"After the first lunches, you can watch the clusters join up here."</p>
  } else {
    <div class="row timeline">
      <button on.click={if replay.running { replay.stop() } else { replay() }}>
        if replay.running {
          <Icon name={icons.pause}/> "Stop"
        } else {
          <Icon name={icons.play}/> "Replay"
        }
      </button>
      <input
        type="range"
        aria-label="Round"
        aria-valuetext={@caption}
        min="0"
        max={@last}
        value={round}
        on.input={
          replay.stop()
          on.move(value)
        }
      />
      <strong>{@caption}</strong>
    </div>
  }
}

view ClusterList(office: OfficeMap, clusters: List<List<Int>>) {
  live alone = clusters.filter(cluster => cluster.size == 1).map(cluster => cluster[0])

  <div class="card stack clusters">
    <h2>"Clusters"</h2>
    <div>
      for cluster in clusters.filter(it => it.size > 1) key cluster[0] {
        <details>
          <summary>
            "{cluster.size} people" if cluster.has(office.me) { ", including you" }
          </summary>
          <p class="muted">{names(office, cluster)}</p>
        </details>
      }
      if not @alone.is_empty() {
        <details>
          <summary>"{@alone.size} on their own"</summary>
          <p class="muted">{names(office, @alone)}</p>
        </details>
      }
    </div>
  </div>
}

fn names(office: OfficeMap, people: [Int]) -> Text {
  people.map(person => office.people[person].name).sorted().join(", ")
}
