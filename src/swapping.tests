import calls { Seen }
import tasks
import test_tabs { BrowserTab, css }
import server/scenarios { becomes_true, kill, start, wait }
import ../share/network { Person, network_of, office_size }
import ./account { Profile }
import ./mailbox { after_mail, inbox, lunch_with }
import ./main { play }
import ./matching { guest_numbered, office_with }
import ./office {
  Eight, Worker, acquaint, end_of, hire, open_round, pairs_seen_by, preview_eight, publish_eight,
  publish_round, sign_up_eight, wait_until,
}
import ./previews

with scenarios, test_tabs

fn unchained(tables: [Str]) -> List<(Text, Int?)> { tables.map(it => (Text(it), none)) }

const unswapped = unchained(["ann+bo", "cy+di", "ed+flo"])

test "a swap shows nobody anything until it's published, even if it repeats a pair" {
  play(() => {
    names = ["ann", "bo", "cy", "di", "ed", "flo"]
    (olga, guests) = (hire("olga", :organizer), names.map(name => hire(name)))
    (ann, bo, ed) = (guests[0], guests[1], guests[4])
    if each(false, true) { _ = publish_round(olga, [ann, ed]) }
    _ = olga.preview(open_round(olga, guests, day: 4))
    expect pairs_seen_by(olga) == unswapped

    (since, pages) = (after_mail(), guests.map(it => it.client.open_tab("/").screen()))
    olga.swap(bo, ed)
    expect pairs_seen_by(olga) == unchained(["ann+ed", "cy+di", "bo+flo"])
    wait(1m)
    expect since.outgoing_calls("MAIL").is_empty()
    expect guests.map(it => it.client.open_tab("/").screen()) == pages

    olga.client.send(olga.publishing())
    partners = ["ed", "flo", "di", "cy", "ann", "bo"]
    for i, name in names {
      expect inbox(name, since) == [lunch_with(partners[i], 4)]
      expect guests[i].partners() == [partners[i]]
    }
  })
}

test "swaps add up for every organizer, outlast a restart, and are forgotten by a new preview" {
  play(() => {
    Eight { id, olga, ann, bo, di, ed, .. } = preview_eight(first: 6)
    pia = hire("pia", :organizer)
    olga.swap(bo, ed)
    olga.swap(ann, di)
    expect pairs_seen_by(pia) == unchained(["di+ed", "cy+ann", "bo+flo"])
    kill()
    start([])
    expect pairs_seen_by(pia) == unchained(["di+ed", "cy+ann", "bo+flo"])
    _ = pia.preview(id)
    expect pairs_seen_by(olga) == unswapped
  })
}

test "the third at a table can be swapped" {
  play(() => {
    Eight { olga, cy, ed, .. } = preview_eight(first: 5)
    expect pairs_seen_by(olga) == unchained(["ann+bo+ed", "cy+di"])
    if each(true, false) { olga.swap(ed, cy) } else { olga.swap(cy, ed) }
    expect pairs_seen_by(olga) == unchained(["ann+bo+cy", "ed+di"])
    olga.client.send(olga.publishing())
    expect cy.partners() == ["ann", "bo"] and ed.partners() == ["di"]
  })
}

test "a swap may leave the third with a pair that they aren't furthest from" {
  play(() => {
    Eight { olga, ann, cy, ed, .. } = preview_eight(first: 5)
    acquaint(ann, cy)
    olga.swap(ed, cy)
    olga.client.send(olga.publishing())
    expect cy.partners() == ["ann", "bo"]
  })
}

test "the new pairs are measured, and listed furthest first" {
  play(() => {
    Eight { id, olga, ann, bo, cy, di, ed, .. } = sign_up_eight(first: 4)
    for guest in [ann, bo, cy, di] { acquaint(guest, ed) }
    acquaint(ann, cy)
    _ = olga.preview(id)
    expect pairs_seen_by(olga) == [("ann+bo", 2), ("cy+di", 2)]
    olga.swap(bo, cy)
    expect pairs_seen_by(olga) == [("bo+di", 2), ("ann+cy", 1)]
    olga.client.send(olga.publishing())
    expect ann.partners() == ["cy"]
  })
}

test "a swap that's refused says why, and changes nothing" {
  play(() => {
    Eight { olga, ann, bo, ed, gus, .. } = preview_eight(first: 6)
    (before, swapping) = (olga.current_preview(), olga.swapping(bo, ed))
    outsider = "Only people who are in this preview can be swapped."
    expect olga.swap(ann, bo) fails e and e.message == "Those two are already at the same table."
    expect olga.swap(ann, ann) fails e and e.message == "Pick two different people."
    expect olga.swap(ann, gus) fails e and e.message == outsider
    expect olga.swap(Worker { ..gus, id: "nobody" }, ann) fails e and e.message == outsider
    expect ann.client.send(swapping) fails e and e.kind is :forbidden
    expect olga.current_preview() == before

    if each(true, false) {
      olga.client.send(olga.publishing())
      expect olga.client.send(swapping) fails e and e.message.starts_with("It's too late")
      expect ann.partners() == ["bo"]
    } else {
      wait_until(end_of(4))
      expect olga.client.send(swapping) fails e and e.message == "This round's day has passed."
      expect olga.current_preview() == before
    }
  })
}

test "a swap can't pair two people ahead of two who are further apart" {
  play(() => {
    Eight { id, olga, ann, bo, cy, di, ed, .. } = sign_up_eight(first: 4)
    acquaint(ann, cy)
    acquaint(bo, di)
    has_chain = each(false, true)
    if has_chain {
      for guest in [ann, bo, cy, di] { acquaint(guest, ed) }
    }

    _ = olga.preview(id)
    (before, steps) = (olga.current_preview(), if has_chain { some(2) } else { none })
    expect pairs_seen_by(olga) == [("ann+bo", steps), ("cy+di", steps)]
    expect olga.swap(bo, cy) fails e and e.message.contains("ahead of two who are further apart")
    expect olga.current_preview() == before
    olga.swap(bo, di)
    expect pairs_seen_by(olga) == [("ann+di", steps), ("cy+bo", steps)]
  })
}

test "neither a swap nor Publish goes through on a preview from before another swap" {
  play(() => {
    Eight { olga, bo, cy, ed, flo, .. } = preview_eight(first: 6)
    pia = hire("pia", :organizer)
    stale = [pia.swapping(cy, flo), pia.publishing()]
    olga.swap(bo, ed)
    for call in stale {
      expect pia.client.send(call) fails e and e.code == "changed_elsewhere"
    }

    pia.swap(cy, flo)
    expect pairs_seen_by(olga) == unchained(["ann+ed", "flo+di", "bo+cy"])
  })
}

test "when a swap races another, or the publishing, exactly one of them succeeds" {
  play(() => {
    // With fewer people than `preview_eight` hires, there's time to try more orders.
    (olga, pia) = (hire("olga", :organizer), hire("pia", :organizer))
    (ann, bo, cy, ed) = (hire("ann"), hire("bo"), hire("cy"), hire("ed"))
    _ = olga.preview(open_round(olga, [ann, bo, cy, ed], day: 4))
    is_publishing = each(false, true)
    rival = if is_publishing { pia.publishing() } else { pia.swapping(bo, cy) }
    racers = [(olga.client, olga.swapping(bo, ed)), (pia.client, rival)]
    simulate(only: [], () => {
      won = tasks.map_index(2, i => racers[i].0.post_call(racers[i].1).status() == 200)
      expect won[0] != won[1]
      if won[0] or not is_publishing { olga.client.send(olga.publishing()) }
      expect ann.partners() == [if won[0] { "ed" } else if is_publishing { "bo" } else { "cy" }]
    })
  })
}

test "a withdrawal, a late sign-up or a change to the map stops a preview, with or without swaps" {
  play(() => {
    Eight { id, olga, bo, cy, di, ed, flo, .. } = preview_eight(first: 5)
    if each(false, true) { olga.swap(bo, cy) }
    reason = ["bo has withdrawn", "flo has signed up", "The map has changed"][each(0..3)]
    if reason.starts_with("bo") {
      bo.withdraw(id)
      bo.sign_up()
    } else if reason.starts_with("flo") {
      flo.sign_up()
    } else {
      for other in [bo, cy] { acquaint(di, other) }
    }

    for call in [olga.swapping(di, ed), olga.publishing()] {
      expect olga.client.send(call) fails e and e.message.starts_with(reason)
    }
  })
}

test "a reseating's preview has no swaps" {
  play(() => {
    Eight { id, olga, ann, bo, cy, di, ed, flo, hal, .. } = publish_eight()
    for guest in [bo, di, flo, hal] { guest.drop_out(id) }
    publishing = olga.preview_reseating(id)
    made = olga.current_reseating(id)
    swapping = Server.previews.swap(Seen.of(made.proposal), cy.id, ed.id)
    expect olga.client.send(swapping) fails e and e.message.starts_with("It's too late")
    expect not olga.client.open_tab("/rounds/{id}").is_visible("Swap")
    olga.client.send(publishing)
    expect ann.partners() == ["cy"]
  })
}

// ## Through the page

fn swap_on(tab: BrowserTab, one: Str, other: Str) {
  for (field, name) in [("Swap this person", one), ("With this person", other)] {
    tab.type(field, name)
    tab.click(css("[role=option]", text: "{name} ({name}@example.com)"))
  }

  tab.click("Swap")
}

fn seats_on(tab: BrowserTab) -> Text { tab.texts(css("td strong")).join(" ") }

test "an organizer swaps on the page, is told why one is refused, and publishes" {
  play(() => {
    Eight { id, olga, ann, bo, cy, di, ed, .. } = sign_up_eight(first: 4)
    for guest in [ann, bo, cy, di] { acquaint(guest, ed) }
    acquaint(ann, cy)
    _ = olga.preview(id)
    tab = olga.client.open_tab("/rounds")
    swap_on(tab, "ann", "bo")
    expect tab.is_visible("Those two are already at the same table.")
    expect seats_on(tab) == "ann bo cy di"

    // A swap that's sent twice would undo itself.
    tab.set_network(:lost_reply(1))
    swap_on(tab, "bo", "cy")
    expect becomes_true(45s, () => tab.is_visible("They've been swapped."))
    expect seats_on(tab) == "bo di ann cy"
    expect tab.texts(css(".distance")) == ["2 steps apart", "Already acquainted"]
    expect tab.value("Swap this person") == "" and tab.value("With this person") == ""
    tab.click("Swap this person")
    expect tab.count(css("[role=option]")) == 4

    swap_on(tab, "ann", "bo")
    expect seats_on(tab) == "ann di bo cy"
    tab.click("Publish round")
    tab.click("Publish")
    expect ann.partners() == ["di"]
  })
}

test "a second organizer who was picking from the older preview is stopped, and can try again" {
  play(() => {
    Eight { olga, bo, ed, .. } = preview_eight(first: 6)
    pia = hire("pia", :organizer)
    tab = pia.client.open_tab("/rounds")
    olga.swap(bo, ed)
    expect becomes_true(15s, () => seats_on(tab) == "ann ed cy di bo flo")
    swap_on(tab, "cy", "flo")
    expect tab.has_text(css("form"), "changed") and seats_on(tab) == "ann ed cy di bo flo"
    tab.click("Swap")
    expect seats_on(tab) == "ann ed flo di bo cy"
    tab.click("Preview again")
    expect seats_on(tab) == "ann bo cy di ed flo"
  })
}

test "two people with the same name are told apart by address, whatever is in the name" {
  set_time_limit(2m)
  name = each("Sam Lee", " Sam\r\n  Lee ")
  play(() => {
    Eight { olga, bo, ed, .. } = preview_eight(first: 6)
    for guest in [bo, ed] { guest.set_profile(Profile { name }) }
    tab = olga.client.open_tab("/rounds")
    tab.resize(360, 740)
    for (field, address) in [("Swap this person", "ed@"), ("With this person", "cy@")] {
      tab.type(field, address)
      tab.click(css("[role=option]"))
    }

    tab.click("Swap")
    expect tab.texts(css("td .address")).map(it => Text(it.cut('@').0)).join(" ")
      == "ann bo ed di cy flo"
    expect not tab.overflows_horizontally(css("html"))
  })
}

test "a swap can be made by touch on a phone, with no typing" {
  set_time_limit(2m)
  play(() => {
    tab = preview_eight(first: 5).olga.client.open_tab("/rounds")
    tab.resize(360, 740)
    tab.scroll_by(css("html"), 0.0, 500.0)  // The fields start out behind the bottom bar.
    for (field, name) in [("Swap this person", "ed"), ("With this person", "cy")] {
      expect tab.bounding_box(field).width > 280.0
      tab.tap(field)
      expect tab.count(css("[role=option]")) == 5 and not tab.overflows_horizontally(css("html"))
      tab.tap(css("[role=option]", text: "{name} ({name}@example.com)"))
    }

    tab.tap("Swap")
    expect seats_on(tab) == "ann bo cy ed di"
  })
}

// ## Against a model

const no_chain = 99

// A slow model, from the ticket and NOTES.md. It's none if the swap is refused.
fn model_swap(gaps: [List<Int>], tables: [List<Int>], one: Int, other: Int) -> List<List<Int>>? {
  (t, u) = (try tables.find_where(it => it.has(one)), try tables.find_where(it => it.has(other)))
  if t == u { return none }
  var traded: List<List<Int>> = tables
  traded[t][try tables[t].find(one)] = other
  traded[u][try tables[u].find(other)] = one

  var listed = List<List<Int>>(), unpaired = tables.flat_map(it => it)
  while not traded.is_empty() {
    longest = try unpaired.flat_map(a => unpaired.map(b => gaps[a][b])).max()
    next = traded.remove(try traded.find_where(it => gaps[it[0]][it[1]] == longest))
    unpaired.retain(person => not next[..2].has(person))
    listed.push(next)
  }

  listed
}

test "any run of swaps gives the model's tables, and is refused just where the model is" (
  links: List<(Person, Person)>,
  absent: Person,
  swaps: List<(Person, Person)>,
) {
  db = office_with(links)
  gaps =
    List.filled_by(office_size, a => network_of(links).steps_from(a).map(it => it else no_chain))
  guests = List.filled_by(max(4, office_size - absent), n => guest_numbered(n))
  var lunches = matching.lunches_for(db, guests)
  var tables = lunches.map(lunch => lunch.guests.filter_map(guest => guest.id.to_int()))
  for (one, other) in swaps {
    if model_swap(gaps, tables, one, other) is some(expected) {
      (lunches, tables) = (swapped(db, lunches, "{one}", "{other}"), expected)
    } else {
      expect swapped(db, lunches, "{one}", "{other}") fails e and e.kind is :invalid
    }

    expect lunches.map(it => (it.guests, it.steps else no_chain))
      == tables.map(it => (it.map(guest_numbered), gaps[it[0]][it[1]]))
  }
}
