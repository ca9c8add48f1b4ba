// Whatever people type wraps on a phone. These run in Chromium.
import test_tabs { BrowserTab, css }
import server/scenarios { wait }
import ./account { Profile }
import ./main { play }
import ./office { Worker, hire, open_round }

with scenarios, test_tabs

fn phone_of(worker: Worker) -> BrowserTab {
  tab = worker.client.open_tab("/")
  tab.resize(360, 740)
  tab
}

// Those of the screens that are wider than the phone.
fn too_wide(tab: BrowserTab, paths: [Str]) -> List<Text> {
  var found = List<Text>()
  for path in paths {
    tab.visit(path)
    if tab.overflows_horizontally(css("html")) { found.push(path) }
  }

  found
}

const link =
  "https://maps.example.com/place/ChIJN1t_tDeuEmsRUsoyG83frY4ChIJN1t_tDeuEmsRUsoyG83frY4xyz"

test "a link as the meeting point, and a name of one long word, fit a phone" {
  set_time_limit(5m)
  play(() => {
    (olga, ann, bo) = (hire("olga", :organizer), hire("ann"), hire("bo"))
    bo.set_profile(Profile { name: "W".repeat(61) })
    id = open_round(olga, [ann, bo], 4, link)
    (anns, olgas) = (phone_of(ann), phone_of(olga))
    for step in 0..3 {
      if step == 1 { _ = olga.preview(id) }
      if step == 2 { olga.client.send(olga.publishing()) }
      expect too_wide(anns, ["/", "/colleagues", "/map", "/account"])
          + too_wide(olgas, ["/", "/colleagues", "/map", "/account", "/rounds", "/people"])
        == []
    }

    expect too_wide(olgas, ["/rounds/{id}"]) == []
    expect olgas.texts(css("hgroup p")) == [link]
      and not olgas.overflows_horizontally(css("hgroup p"))
  })
}
