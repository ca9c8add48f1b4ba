// Whatever people type wraps on a phone. These run in Chromium.
import test_tabs { BrowserTab, css }
import server/scenarios { wait }
import ./account { Profile }
import ./main { play }
import ./office { Worker, acquaint, hire, open_round, publish_round }
import ./roles { Role }

with scenarios, test_tabs

fn phone_of(worker: Worker) -> BrowserTab {
  tab = worker.client.open_tab("/")
  tab.resize(360, 740)
  tab
}

// Those of the screens that are wider than the phone.
fn too_wide(tab: BrowserTab, paths: [Str]) -> List<Text> {
  var found = List<Text>()
  for path in paths {
    tab.visit(path)
    if tab.overflows_horizontally(css("html")) { found.push(path) }
  }

  found
}

const link =
  "https://maps.example.com/place/ChIJN1t_tDeuEmsRUsoyG83frY4ChIJN1t_tDeuEmsRUsoyG83frY4xyz"

test "a link as the meeting point, and a name of one long word, fit a phone" {
  set_time_limit(5m)
  play(() => {
    (olga, ann, bo) = (hire("olga", :organizer), hire("ann"), hire("bo"))
    bo.set_profile(Profile { name: "W".repeat(61) })
    id = open_round(olga, [ann, bo], 4, link)
    (anns, olgas) = (phone_of(ann), phone_of(olga))
    for step in 0..3 {
      if step == 1 { _ = olga.preview(id) }
      if step == 2 { olga.client.send(olga.publishing()) }
      expect too_wide(anns, ["/", "/colleagues", "/map", "/account"])
          + too_wide(olgas, ["/", "/colleagues", "/map", "/account", "/rounds", "/people"])
        == []
    }

    expect too_wide(olgas, ["/rounds/{id}"]) == []
    expect olgas.texts(css("hgroup p")) == [link]
      and not olgas.overflows_horizontally(css("hgroup p"))
  })
}

// ## Every screen, with each field as long as it may be

fn long(size: Int) -> Text { "W".repeat(size) }

fn hire_long(mailbox: Str, role: Role = :employee) -> Worker {
  worker = hire("{mailbox}{"w".repeat(60)}", role)
  worker.set_profile(Profile { name: long(100), team: long(40), topics: long(140) })
  worker
}

// Neither the page nor any text in it goes past the edge, even inside a box that scrolls.
fn fits(tab: BrowserTab) -> Bool {
  words = css(":is(main, dialog, [role=listbox]) :is(h1, h2, h3, p, a, span, strong, small)")
  not tab.overflows_horizontally(css("html"))
    and tab.bounding_boxes(words).all(it => it.x + it.width <= 360.0)
}

test "no screen runs off a phone, whatever has been typed" {
  set_time_limit(5m)
  play(() => {
    olga = hire_long("o", :organizer)
    guests = [olga] + ["a", "b", "c", "d"].map(it => hire_long(it))
    acquaint(olga, guests[4])
    ids = List.filled_by(2, _ => publish_round(olga, guests[..2], 1, long(100)))
    for id in ids {
      olga.mark(id, guests[1], :met)
      guests[1].mark(id, olga, :missed)
    }

    broken = publish_round(olga, guests[..4], 1, long(100))
    olga.drop_guest(broken, guests[3])
    _ = olga.preview_reseating(broken)
    _ = olga.preview(open_round(olga, guests, 4, long(100)))

    tab = phone_of(olga)
    var spilled = List<Text>()
    for path in [
      "/", "/colleagues", "/colleagues?search={long(200)}", "/map?person={guests[4].id}",
      "/map?person={guests[2].id}", "/account", "/rounds", "/rounds/{broken}", "/people",
    ] {
      tab.visit(path)
      if not fits(tab) { spilled.push(path) }
    }

    // These show more once they're used.
    for (path, target) in [
      ("/map", "Find a colleague"),
      ("/map", css("summary", text: "4 on their own")),
      ("/rounds", "Swap this person"),
      ("/rounds", "Change"),
      ("/rounds", css(".guests li:first-child button")),
      ("/rounds/{ids[0]}", css(".attendee:first-child button")),
    ] {
      tab.visit(path)
      tab.click(target)
      if not fits(tab) { spilled.push(target) }
    }

    expect spilled == []

    // The first of these scrolls the page, which hides a tooltip.
    tab.visit("/map")
    for part in ["circle", "text"] {
      tab.hover(css(".dot.me {part}"))
      wait(1s)
    }

    tip = css("[role=tooltip]")
    expect tab.texts(tip) == [long(100)] and not tab.overflows_horizontally(tip) and fits(tab)
  })
}
