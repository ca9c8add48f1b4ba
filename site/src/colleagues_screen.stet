// The office's directory.
import ./layout { Shell }
import ../../src/colleagues

view ColleaguesScreen() at "/" in Shell {
  live everyone = await Server.colleagues.list()

  <title>"Colleagues"</title>
  <h1>"Colleagues"</h1>
  <ul class="list">
    for colleague in @everyone {
      <li class="colleague"><strong>{colleague.name}</strong></li>
    }
  </ul>
}
