import tasks
import test_tabs { css }
import server/scenarios { becomes_true, kill, start }
import ./main { play }
import ./office {
  Eight, acquaint, end_of, hire, open_round, pairs_seen_by, preview_eight, wait_until, worker_named,
}
import ./sign_ups
import ./planning

with scenarios

test "a chain needs both ticks at every step, and can't pass through someone who has left" {
  play(() => {
    (olga, ann, bo, cy) = (hire("olga", :organizer), hire("ann"), hire("bo"), hire("cy"))
    id = open_round(olga, [ann, cy])
    acquaint(ann, bo)
    bo.tick(cy)
    _ = olga.preview(id)
    expect pairs_seen_by(olga) == [("ann+cy", none)]

    cy.tick(bo)
    _ = olga.preview(id)
    expect pairs_seen_by(olga) == [("ann+cy", 2)]

    olga.set_disabled(bo, true)
    _ = olga.preview(id)
    expect pairs_seen_by(olga) == [("ann+cy", none)]
  })
}

test "a withdrawal stops a preview for good, even after a restart and a new sign-up" {
  play(() => {
    (olga, ann, bo) = (hire("olga", :organizer), hire("ann"), hire("bo"))
    id = open_round(olga, [olga, ann, bo])
    publishing = olga.preview(id)
    bo.withdraw(id)
    refusal = "bo has withdrawn since this preview. Preview the pairs again."
    expect olga.client.send(publishing) fails e and e.message == refusal

    kill()
    start([])
    bo.sign_up()
    expect olga.client.send(publishing) fails e and e.message == refusal
    expect olga.client.send(olga.preview(id)) succeeds
  })
}

test "being taken off or disabled stops a preview for good too" {
  play(() => {
    (olga, ann) = (hire("olga", :organizer), hire("ann"))
    id = open_round(olga, [olga, ann])
    publishing = olga.preview(id)
    if each(true, false) {
      olga.take_off(id, ann)
    } else {
      for is_disabled in [true, false] { olga.set_disabled(ann, is_disabled) }
    }

    worker_named("ann").sign_up()
    expect olga.client.send(publishing) fails e and e.message.starts_with("ann has withdrawn")
  })
}

test "when a withdrawal races the publishing, exactly one of them succeeds" {
  play(() => {
    (olga, ann) = (hire("olga", :organizer), hire("ann"))
    id = open_round(olga, [olga, ann])
    racers = [(olga.client, olga.preview(id)), (ann.client, Server.sign_ups.withdraw(id))]
    simulate(only: [], () => {
      replies = tasks.map_index(2, i => racers[i].0.post_call(racers[i].1))
      expect replies.count(reply => reply.status() == 200) == 1
      expect replies[0].contains("ann has withdrawn") or replies[1].contains("too late")
    })
  })
}

test "when a sign-up races the publishing, nobody is signed up without a lunch" {
  play(() => {
    (olga, ann, bo) = (hire("olga", :organizer), hire("ann"), hire("bo"))
    id = open_round(olga, [olga, ann])
    signing_up = Server.sign_ups.sign_up(Seen.of(bo.next_round().notice))
    racers = [(olga.client, olga.preview(id)), (bo.client, signing_up)]
    simulate(only: [], () => {
      replies = tasks.map_index(2, i => racers[i].0.post_call(racers[i].1))
      expect replies.count(reply => reply.status() == 200) == 1
      expect replies[0].contains("bo has signed up") or replies[1].contains("too late")
    })
  })
}

test "a late sign-up stops a preview, and so does a change to the map that matters" {
  play(() => {
    (olga, ann, bo, cy, di) =
      (hire("olga", :organizer), hire("ann"), hire("bo"), hire("cy"), hire("di"))
    id = open_round(olga, [ann, bo])
    for_two = olga.preview(id)
    for late in [cy, di] { late.sign_up() }
    expect olga.client.send(for_two) fails e
      and e.message.starts_with("cy and 1 other have signed up")

    for_four = olga.preview(id)
    expect olga.client.send(for_two) fails e and e.code == "changed_elsewhere"
    acquaint(ann, olga)
    ann.sign_up()  // A second press changes nothing.
    expect olga.current_preview().objection is none
    acquaint(olga, bo)
    expect olga.client.send(for_four) fails e and e.message.starts_with("The map has changed")
  })
}

test "a round needs two people, and can't be published once its day is over" {
  play(() => {
    (olga, ann) = (hire("olga", :organizer), hire("ann"))
    id = open_round(olga, [ann])
    expect olga.preview(id) fails e and e.message == "At least two people have to sign up first."
    olga.sign_up()
    publishing = olga.preview(id)
    wait_until(end_of(1))
    expect olga.client.send(publishing) fails e and e.message == "This round's day has passed."
  })
}

test "a published round is final, and the next one avoids its pairs" {
  play(() => {
    olga = hire("olga", :organizer)
    guests = ["ann", "bo", "cy", "di"].map(name => hire(name))
    id = open_round(olga, guests)
    (notice, publishing) = (Seen.of(olga.next_round().notice), olga.preview(id))
    expect pairs_seen_by(olga) == [("ann+bo", none), ("cy+di", none)]
    olga.client.send(publishing)
    for call in [
      publishing,
      Server.previews.make(id),
      Server.planning.cancel(notice),
      Server.planning.take_off(id, guests[0].id),
      Server.sign_ups.sign_up(notice),
    ] {
      expect olga.client.send(call) fails e and e.message.starts_with("It's too late")
    }

    _ = olga.preview(open_round(olga, guests))
    expect pairs_seen_by(olga) == [("ann+cy", none), ("bo+di", none)]
  })
}

test "a preview is sent with the names that earlier releases' tabs expect" {
  play(() => {
    Eight { id, olga, bo, .. } = preview_eight(first: 2)
    bo.withdraw(id)
    reply = olga.client.post_call(Server.previews.current())
    expect reply.text_at("withdrawn_ids.0") == bo.id and reply.contains(`"is_joining":false`)
  })
}

// ## Through the page

test "the preview lists the pairs in order, and marks whoever withdraws" with test_tabs {
  play(() => {
    olga = hire("olga", :organizer)
    line = ["ann", "bo", "cy", "di", "ed"].map(name => hire(name))
    for i in 1..line.size { acquaint(line[i - 1], line[i]) }
    id = open_round(olga, line)
    olga.sign_up()
    tab = olga.client.open_tab("/rounds")
    tab.click("Preview pairs")
    expect tab.texts(css("td strong")) == ["ann", "olga", "bo", "ed", "cy", "di"]
    expect tab.texts(css(".distance")) == ["No chain", "3 steps apart", "Already acquainted"]
    expect tab.is_visible("3 lunches, 1 between people with no chain")
    expect not tab.has_text(css("main"), "the last person joins")

    line[2].withdraw(id)
    expect becomes_true(15s, () => tab.is_disabled("Publish round"))
    expect tab.texts(css(".withdrawn strong")) == ["cy"]
    tab.click("Preview again")
    expect tab.texts(css("td strong")) == ["ann", "olga", "di", "bo", "ed"]

    tab.click("Publish round")
    tab.set_network(:lost_reply(1))
    tab.click("Publish")
    expect becomes_true(45s, () => tab.is_visible("The round has been published."))
    expect tab.is_visible("Open sign-ups")
  })
}

test "a stale preview names the first listed of those who withdrew, and offers no swap"
    with test_tabs {
  play(() => {
    Eight { id, olga, cy, di, gus, .. } = preview_eight(first: 7)
    expect pairs_seen_by(olga) == [("ann+bo+gus", none), ("cy+di", none), ("ed+flo", none)]
    for guest in [di, cy, gus] { guest.withdraw(id) }

    tab = olga.client.open_tab("/rounds")
    expect tab.texts(css(".withdrawn strong")) == ["gus", "cy", "di"] and not tab.is_visible("Swap")
    expect tab.is_visible(
      "gus and 2 others have withdrawn since this preview. Preview again to publish."
    )
    expect tab.is_visible(
      "The number is odd, so the last person joins the pair that they're furthest from. A swap can change that."
    )
  })
}

test "an organizer whose Publish is overtaken by a withdrawal is told why" with test_tabs {
  play(() => {
    (olga, ann) = (hire("olga", :organizer), hire("ann"))
    id = open_round(olga, [olga, ann])
    tab = olga.client.open_tab("/rounds")
    tab.click("Preview pairs")
    tab.click("Publish round")
    tab.set_network(:late_request(2s))
    tab.click("Publish")
    ann.withdraw(id)
    refusal = "ann has withdrawn since this preview. Preview the pairs again."
    expect becomes_true(15s, () => tab.has_text(css("body"), refusal))
    expect ann.next_round().notice.id == id
  })
}
