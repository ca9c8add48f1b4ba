import test_tabs { BrowserTab, css }
import server/scenarios { wait }
import ./account { Profile, signed_in }
import ./lunches
import ./main { play }
import ./office {
  Worker, acquaint, hire, links_seen_by, publish_round, start_of, wait_until, worker_named,
}

with scenarios

test "the map has a link just while both have confirmed it, and both work here" {
  play(() => {
    (olga, ann, bo) = (hire("olga", :organizer), hire("ann"), hire("bo"))
    acquaint(ann, olga)
    bo.tick(olga)
    id = publish_round(olga, [ann, bo])
    ann.mark(id, bo, :met)
    expect links_seen_by(olga) == ["ann+olga 0"]
    bo.mark(id, ann, :met)
    expect links_seen_by(olga) == ["ann+bo 1", "ann+olga 0"]
    olga.tick(ann, false)
    expect links_seen_by(olga) == ["ann+bo 1"]
    olga.set_disabled(bo, true)
    expect links_seen_by(olga).is_empty()
  })
}

test "a link belongs to the round in which the second person confirmed it" {
  play(() => {
    (olga, ann) = (hire("olga", :organizer), hire("ann"))
    olga.mark(publish_round(olga, [olga, ann]), ann, :met)
    ann.mark(publish_round(olga, [olga, ann]), olga, :met)
    expect links_seen_by(olga) == ["ann+olga 2"]
  })
}

test "a link belongs to a round if either tick came from it, even after a second press" {
  play(() => {
    (olga, ann) = (hire("olga", :organizer), hire("ann"))
    id = publish_round(olga, [olga, ann])
    (by_hand, over_lunch) = if each(true, false) { (olga, ann) } else { (ann, olga) }
    by_hand.tick(over_lunch)
    over_lunch.mark(id, by_hand, :met)
    over_lunch.tick(by_hand)
    expect links_seen_by(by_hand) == ["ann+olga 1"]
  })
}

test "a lunch joins two clusters even if its guests tick each other before they answer" {
  play(() => {
    (olga, ann) = (hire("olga", :organizer), hire("ann"))
    id = publish_round(olga, [olga, ann], day: 2)
    wait_until(start_of(2) + 14h)
    acquaint(olga, ann)
    olga.mark(id, ann, :met)
    ann.mark(id, olga, :met)
    expect links_seen_by(olga) == ["ann+olga 1"]
  })
}

test "a round that was called off is replayed just while a link belongs to it" {
  play(() => {
    (olga, ann) = (hire("olga", :organizer), hire("ann"))
    olga.call_off(publish_round(olga, [olga, ann]))
    id = publish_round(olga, [olga, ann])
    olga.mark(id, ann, :met)
    ann.mark(id, olga, :met)
    olga.call_off(id)
    expect links_seen_by(ann) == ["ann+olga 1"]
    expect ann.client.send(Server.office_map.whole()).round_days.size == 1
    ann.tick(olga, false)
    expect ann.client.send(Server.office_map.whole()).round_days.is_empty()
  })
}

test "a tick still dates from a round that the replay skips" {
  play(() => {
    (olga, ann) = (hire("olga", :organizer), hire("ann"))
    ids = List.filled_by(3, _ => publish_round(olga, [olga, ann]))
    for at in [0, 2] { olga.mark(ids[at], ann, :met) }
    ann.mark(ids[1], olga, :met)
    olga.call_off(ids[0])
    expect links_seen_by(ann) == ["ann+olga 1"]
  })
}

// ## Through the page

// Ann, Bo and Cy are in a line, Di knows Ed, and Olga and the admin know nobody. In round 1 Cy
// meets Di, in round 2 Ed meets Olga, and round 3 is next week. Returns Ann.
fn office_with_history() -> Worker {
  olga = hire("olga", :organizer)
  (ann, bo, cy, di, ed) = (hire("ann"), hire("bo"), hire("cy"), hire("di"), hire("ed"))
  for (a, b) in [(ann, bo), (bo, cy), (di, ed)] { acquaint(a, b) }
  ann.tick(ed)
  for (a, b) in [(cy, di), (ed, olga)] {
    id = publish_round(olga, [a, b])
    a.mark(id, b, :met)
    b.mark(id, a, :met)
  }

  _ = publish_round(olga, [ann, olga], day: 8)
  ann
}

fn spot(tab: BrowserTab, name: Str) -> Text {
  transform = tab.attribute(css(".dot", text: name), "transform") else ""
  transform.replace("translate(", "").replace(")", "")
}

test "the map replays the clusters joining up, round by round" with test_tabs {
  play(() => {
    tab = office_with_history().client.open_tab("/map")
    expect tab.is_visible("After round 2, Mar 1")
      and tab.texts(css(".stats dd")) == ["2", "4", "5", "2"]
    expect (tab.count(css(".tie")), tab.count(css(".bridge")), tab.count(css(".bridge.fresh")))
      == (3, 2, 1)

    tab.click("Replay")
    expect tab.has_text(css(".timeline"), "Before any lunch")
      and tab.texts(css(".stats dd")) == ["4", "4", "3", "0"]
    expect tab.texts(css("summary")) == ["3 people, including you", "2 people", "2 on their own"]
    expect tab.texts(css(".dot.color-1")).sorted() == ["You", "bo", "cy"]
    expect tab.texts(css(".dot.color-2")).sorted() == ["di", "ed"]
    expect tab.count(css(".bridge")) == 0

    wait(2s)
    expect tab.texts(css(".stats dd")) == ["3", "4", "4", "1"]
    expect tab.texts(css(".dot.color-1")).sorted() == ["You", "bo", "cy", "di", "ed"]
    bridge = tab.attribute(css(".bridge.fresh"), "d") else ""
    expect bridge.contains(spot(tab, "cy")) and bridge.contains(spot(tab, "di"))

    tab.type("Round", "0")
    wait(5s)
    expect tab.has_text(css(".timeline"), "Before any lunch")
  })
}

test "a map that has been replayed goes on to show a new round" with test_tabs {
  play(() => {
    (olga, ann) = (hire("olga", :organizer), hire("ann"))
    _ = publish_round(olga, [olga, ann])
    tab = ann.client.open_tab("/map")
    tab.click("Replay")
    wait(5s)

    id = publish_round(olga, [olga, ann])
    ann.mark(id, olga, :met)
    olga.mark(id, ann, :met)
    wait(15s)
    expect tab.texts(css(".stats dd")) == ["2", "3", "1", "1"]
  })
}

test "a map that's wound back to a round that's then called off shows the last that's left"
    with test_tabs {
  play(() => {
    (olga, ann) = (hire("olga", :organizer), hire("ann"))
    ids = List.filled_by(3, _ => publish_round(olga, [olga, ann]))
    tab = ann.client.open_tab("/map")
    tab.type("Round", "2")
    for id in ids[1..] { olga.call_off(id) }
    wait(15s)
    expect tab.has_text(css(".timeline"), "After round 1,") and tab.count(css(".dot.color-0")) == 3
  })
}

test "the replay numbers just the rounds that it shows" with test_tabs {
  play(() => {
    (olga, ann, bo) = (hire("olga", :organizer), hire("ann"), hire("bo"))
    ids = [1, 2, 3].map(day => publish_round(olga, [ann, bo], day))
    olga.call_off(ids[0])
    wait_until(start_of(2))
    ann.mark(ids[1], bo, :met)
    bo.mark(ids[1], ann, :met)
    olga.call_off(ids[1])

    wait_until(start_of(3))
    tab = ann.client.open_tab("/map")
    expect tab.is_visible("After round 2, Mar 3") and tab.count(css(".bridge.fresh")) == 0
    tab.type("Round", "1")
    expect tab.is_visible("After round 1, Mar 2") and tab.count(css(".bridge.fresh")) == 1
    ann.tick(bo, false)
    expect ann.client.open_tab("/map").is_visible("After round 1, Mar 3")
  })
}

type Move = replay | slide_to_start | slide_to_end | publish

test "the map is at the latest round unless it was left wound back" with test_tabs {
  set_time_limit(5m)
  moves = [Move.all[each(0..4)], Move.all[each(0..4)], :publish]
  play(() => {
    (olga, ann) = (hire("olga", :organizer), hire("ann"))
    _ = publish_round(olga, [olga, ann])
    tab = ann.client.open_tab("/map")
    for move in moves {
      match move {
        :replay => tab.click("Replay")
        :slide_to_start => tab.type("Round", "0")
        :slide_to_end =>
          tab.type("Round", tab.attribute("Round", "max") else panic("it has an end"))
        :publish => _ = publish_round(olga, [olga, ann])
      }

      wait(15s)
    }

    is_wound_back = moves.last_where(move => move is not :publish) == :slide_to_start
    latest = 1 + moves.count(move => move is :publish)
    expect tab.has_text(
      css(".timeline"),
      if is_wound_back { "Before any lunch" } else { "After round {latest}," },
    )
  })
}

test "the map of an office of one has one dot" with test_tabs {
  play(() => {
    tab = signed_in("admin").open_tab("/map")
    expect tab.texts(css(".dot")) == ["You"] and tab.texts(css(".stats dd")) == ["1", "1", "0", "0"]
  })
}

test "picking someone shows the chain to them, as it was in that round" with test_tabs {
  play(() => {
    tab = office_with_history().client.open_tab("/")
    expect tab.texts(css(".reach dd")) == ["1", "1", "3", "1"]
    tab.click("Find olga on the map")
    expect tab.texts(css(".chain strong")) == ["ann", "bo", "cy", "di", "ed", "olga"]
    expect tab.is_visible("5 steps apart") and tab.count(css(".route")) == 5
    tab.type("Round", "1")
    expect tab.is_visible("No chain") and tab.count(css(".route")) == 0

    tab.click(css(".dot", text: "bo"))
    expect tab.is_visible("Already acquainted")
    tab.type("Find a colleague", "CY")
    tab.press("enter")
    expect tab.is_visible("2 steps apart")
  })
}

// The names on the dots of each color but gray.
fn color_groups(tab: BrowserTab) -> List<Text> {
  List.filled_by(8, n => tab.texts(css(".dot.color-{n + 1}")).join(" "))
}

fn all_meet(organizer: Worker, guests: [Worker]) {
  id = publish_round(organizer, guests)
  for guest in guests {
    lunch = guest.client.send(Server.lunches.mine()).first_where(it => it.round_id == id)
      else panic("they signed up")
    guest.client.send(Server.lunches.mark(id, lunch.partners[0].contact.id, :met))
  }
}

test "separate clusters have separate colors, and one that joins no other keeps its own"
    with test_tabs {
  play(() => {
    admin = worker_named("admin")
    ten = [admin] + "ann bo cy di ed flo gus hal ida".words().list().map(name => hire(name))
    for count in [10, 8, 8] { all_meet(admin, ten[..count]) }
    tab = admin.client.open_tab("/map")
    expect color_groups(tab).filter(it => it != "").sorted()
      == ["You ann bo cy di ed flo gus", "hal ida"]

    theirs = color_groups(tab).find("hal ida")
    for (round, colors) in [(1, 5), (2, 2), (3, 2)] {
      tab.type("Round", "{round}")
      expect color_groups(tab).count(it => it != "") == colors
      expect color_groups(tab).find("hal ida") == theirs
    }

    tab.type("Round", "0")
    expect tab.count(css(".dot.color-0")) == 10
  })
}

test "the page says that colors repeat just while there are over eight clusters" with test_tabs {
  play(() => {
    pairs = List.filled_by(9, n => (hire("a{n}"), hire("b{n}")))
    for (a, b) in pairs { acquaint(a, b) }
    tab = signed_in("admin").open_tab("/map")
    expect tab.texts(css(".dot.color-0")) == ["You"] and tab.has_text(css("main"), "colors repeat")

    acquaint(pairs[0].0, pairs[1].0)
    wait(15s)
    expect color_groups(tab).all(it => it != "") and tab.texts(css(".dot.color-0")) == ["You"]
    expect not tab.has_text(css("main"), "repeat")
  })
}

// The part of each suggestion's address that's before the "@".
fn suggested(tab: BrowserTab, typed: Str) -> Text {
  tab.type("Find a colleague", typed)
  tab.texts(css("[role=option] .address")).map(it => Text(it.cut('@').0)).join(" ")
}

test "a colleague is found by a short name or by their address" with test_tabs {
  play(() => {
    anns = "Anna Berg,Hannah Cole,Joanne Diaz,Annika Eze,Marianne Fox,Danny Gray,Susanna Hill,Giovanni Ito"
    for i, name in anns.split(',').list() { hire("a{i + 1}").set_profile(Profile { name }) }
    for (mailbox, name) in [("ann", "Ann"), ("a9", "Amy")] {
      hire(mailbox).set_profile(Profile { name })
    }

    tab = signed_in("admin").open_tab("/map")
    for typed in ["Ann", "ann"] { expect suggested(tab, typed) == "ann a1 a2 a3 a4 a5 a6 a7" }
    expect suggested(tab, "am") == "a9 a1 a2 a3 a4 a5 a6 a7"
    expect suggested(tab, "a8@") == "a8" and suggested(tab, "admin@example.com") == ""
    expect suggested(tab, "ann@example.com") == "ann"
    tab.press("enter")
    expect tab.is_visible("No chain") and tab.texts(css(".person strong")) == ["Ann"]
  })
}

type Shape = strangers | teams | line | ring | star

table are_linked(shape: Shape, a: Int, b: Int) -> Bool {
  :strangers | _ | _ => false
  :teams     | _ | _ => a / 4 == b / 4
  :line      | _ | _ => b == a + 1
  :ring      | _ | _ => b == a + 1 or b == a + 14
  :star      | _ | _ => a == 0
}

test "on a phone, 15 people's names are large enough to read, and clear of each other"
    with test_tabs {
  set_time_limit(5m)
  shape = Shape.all[each(0..5)]
  play(() => {
    names = "Alexandra Bo Catherine Dimitri Ed Florence Gustavo Hal Isabella Jonathan Kim Mohammed Nadia Oliver"
    admin = worker_named("admin")
    workers = [admin] + names.words().list().map(name => hire(name.lower_ascii()))
    for b in 0..15 {
      for a in 0..b {
        if are_linked(shape, a, b) { acquaint(workers[a], workers[b]) }
      }
    }

    tab = admin.client.open_tab("/map")
    tab.resize(360, 740)
    boxes = tab.bounding_boxes(css(".dot text"))
    expect boxes.size == 15 and not tab.overflows_horizontally(css("html"))
    for box in boxes {
      expect box.height >= 14.0  // That's a line of 12 px type.
      expect boxes.count(
        it => it.x < box.x + box.width
          and box.x < it.x + it.width
          and (it.y - box.y).abs() < box.height
      ) == 1
    }
  })
}
