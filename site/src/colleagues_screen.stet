// The office's directory, team by team, in which the user ticks those that they know.
import avatar { Avatar }
import locale
import text_search
import ../../src/colleagues { Colleague }
import ./layout { Shell }

data Team { key name: Text, members: List<Colleague> = [] }

view ColleaguesScreen(edit search: Text = "") at "/colleagues" in Shell {
  live everyone = await Server.colleagues.list()
  live found =
    @everyone.filter(it => text_search.contains("{it.name} {it.team} {it.email}", @search.trim()))
  live confirmed = @everyone.count(it => it.is_ticked and it.has_ticked_me)
  live unreturned = @everyone.count(it => it.is_ticked and not it.has_ticked_me)
  live to_confirm = @everyone.count(it => it.has_ticked_me and not it.is_ticked)

  <title>"Colleagues"</title>
  <header>
    <hgroup>
      <h1>"Who do you know?"</h1>
      <p>
        "Tick anyone you'd stop to chat with. It counts once they've ticked you too, and until then only the two of you can see it."
      </p>
    </hgroup>
  </header>
  <div class="row">
    <input
      type="search"
      class="search"
      aria-label="Search"
      placeholder="Search by name, team or email"
      value={edit @search}
    />
    <div class="row end tally">
      <span class="status success">"{@confirmed} confirmed"</span>
      <span class="status">"{@unreturned} waiting for them"</span>
      <span class="status primary">"{@to_confirm} waiting for you"</span>
    </div>
  </div>
  if @everyone.is_empty() {
    <p class="empty">"You're the first one here. Your colleagues will appear as they join."</p>
  } else if @found.is_empty() {
    <p class="empty">"Nobody matches “{@search}”."</p>
  }
  for team in by_team(@found) {
    <div class="stack team">
      <h2>{team.name}</h2>
      <div class="tiles">
        for colleague in team.members { <ColleagueTile colleague={colleague}/> }
      </div>
    </div>
  }
}

view ColleagueTile(colleague: Colleague) {
  // The box shows the value that's being saved, and goes back if that's refused.
  live is_ticked =
    Server.colleagues.set_known.pending_for(colleague.id)?.is_known else colleague.is_ticked

  <label
    class="colleague"
    class.confirmed={@is_ticked and colleague.has_ticked_me}
    class.asking={colleague.has_ticked_me and not @is_ticked}
  >
    <Avatar name={colleague.name}/>
    <span class="words">
      <strong>{colleague.name}</strong>
      <span class="address">{colleague.email}</span>
      <small>{standing(@is_ticked, colleague.has_ticked_me)}</small>
    </span>
    <input
      type="checkbox"
      aria-label="I know {colleague.name} ({colleague.email})"
      checked={@is_ticked}
      on.change={Server.colleagues.set_known(colleague.id, checked)}
    />
  </label>
}

table standing(is_ticked: Bool, has_ticked_me: Bool) -> Str {
  true  | true  => "You know each other"
  true  | false => "Waiting for their tick"
  false | true  => "Says they know you"
  false | false => "Not ticked"
}

// People type their own team, so "Sales" and "sales " are the same one. Those with none come last.
fn by_team(take people: List<Colleague>) -> List<Team> {
  locale.sort_by(edit people, person => person.name)
  var teams = Map<Text, Team>()
  for person in people {
    name = if person.team.is_blank() { no_team } else { person.team.trim() }
    teams.get_or_insert(text_search.fold(name), Team { name }).members.push(person)
  }

  teams.values().sorted_by(team => (team.name == no_team, text_search.fold(team.name)))
}

const no_team = "No team yet"
