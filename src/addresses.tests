import test_tabs { css }
import server/scenarios { checkpoint, wait }
import ./account { Profile }
import ./mailbox { mail_to }
import ./main { play }
import ./lunches
import ./colleagues
import ./office { Worker, hire, open_round, publish_round }
import ./office_map

with scenarios, test_tabs

fn hire_two_ann_lees() -> [Worker; 2] {
  namesakes = [hire("ann"), hire("cy")]
  for worker in namesakes { worker.set_profile(Profile { name: "Ann Lee" }) }
  namesakes
}

const both: List<Text> = ["ann@example.com", "cy@example.com"]

test "a colleague tells namesakes apart in the list, by a search, and in the map's suggestions" {
  play(() => {
    (_, tab) = (hire_two_ann_lees(), hire("bo").client.open_tab("/colleagues"))
    expect tab.texts(css(".colleague strong")) == ["Admin", "Ann Lee", "Ann Lee"]
    expect tab.texts(css(".colleague .address")) == ["admin@example.com", both[0], both[1]]
    tab.type("Search", "cy@")
    expect tab.texts(css(".colleague .words")) == ["Ann Lee cy@example.com Not ticked"]

    tab.visit("/map")
    expect tab.texts(css(".dot")).sorted() == ["Admin", "Ann", "Ann", "You"]
    tab.type("Find a colleague", "Ann")
    expect tab.texts(css("[role=option] .address")) == both
  })
}

test "an organizer tells namesakes apart in the sign-ups and the preview" {
  play(() => {
    olga = hire("olga", :organizer)
    _ = olga.preview(open_round(olga, hire_two_ann_lees()))
    tab = olga.client.open_tab("/rounds")
    expect tab.texts(css(".guests .address")) == both and tab.texts(css("td .address")) == both

    tab.click("Take Ann Lee (cy@example.com) off")
    expect tab.is_visible("Take Ann Lee (cy@example.com) off this round?")
    tab.click("Take off")
    expect tab.texts(css(".guests .address")) == ["ann@example.com"]
  })
}

test "a partner's address is in the mail, and is a link on the card" {
  play(() => {
    (olga, ann, bo, since) = (hire("olga", :organizer), hire("ann"), hire("bo"), checkpoint())
    _ = publish_round(olga, [ann, bo], day: 4)
    wait(1s)
    expect mail_to("ann", since)[0].contains("bo@example.com")
    expect ann.client.open_tab("/").attribute("bo@example.com", "href") == "mailto:bo@example.com"
  })
}

test "whatever is in someone's profile, each screen shows the address that they sign in with" (
  profile: Profile,
) {
  set_time_limit(5m)
  play(() => {
    (olga, cy) = (hire("olga", :organizer), hire("cy"))
    cy.set_profile(profile)
    _ = publish_round(olga, [cy, olga])
    _ = olga.preview(open_round(olga, [cy, olga]))

    tab = olga.client.open_tab("/")
    expect tab.texts(css(".address")) == ["cy@example.com"]
    tab.visit("/colleagues")
    expect tab.texts(css(".address")).sorted() == ["admin@example.com", "cy@example.com"]
    tab.visit("/map")
    tab.press_in("Find a colleague", "down")
    expect tab.texts(css(".address")) == ["admin@example.com", "cy@example.com"]
    tab.visit("/rounds")
    for place in [css(".guests .address"), css("td .address")] {
      expect tab.texts(place) == ["cy@example.com", "olga@example.com"]
    }
  })
}

test "an odd address can't add a subject to its mail link" {
  play(() => {
    olga = hire("olga", :organizer)
    _ = publish_round(olga, [olga, hire("bo?subject=x")])
    expect olga.client.open_tab("/").attribute(css("a.address"), "href")
      == "mailto:bo%3Fsubject%3Dx@example.com"
  })
}

test "once someone has left, only organizers are sent their address" {
  play(() => {
    (olga, ann, bo) = (hire("olga", :organizer), hire("ann"), hire("bo"))
    id = publish_round(olga, [ann, bo], day: 4)
    _ = olga.preview(open_round(olga, [ann, bo], day: 11))
    olga.set_disabled(bo, true)
    expect ann.client.open_tab("/").texts(css(".about")) == ["bo Has left the office"]
    for reply in [
      ann.client.post_call(Server.lunches.mine()),
      ann.client.post_call(Server.colleagues.list()),
      ann.client.post_call(Server.office_map.whole()),
    ] {
      expect reply.status() == 200 and not reply.contains("bo@")
    }

    for screen in ["/rounds", "/rounds/{id}"] {
      expect olga.client.open_tab(screen).texts(css("td .address"))
        == ["ann@example.com", "bo@example.com"]
    }
  })
}
