import tasks
import test_tabs { css }
import server/scenarios { becomes_true, kill, start, wait }
import ./account { signed_in }
import ./drop_outs
import ./lunches
import ./mailbox { after_mail, begin_outage, end_outage, inbox, lunch_with, mail_to }
import ./main { play }
import ./office {
  Eight, Worker, acquaint, end_of, hire, links_seen_by, notes, open_round, pairs_in, publish_eight,
  publish_round, sign_up_eight, start_of, wait_until,
}
import ./office_map
import ./results

with scenarios

// The published eight, after Ann and Cy, Cy and Ed, and Ed and Gus have confirmed each other.
fn chained_eight() -> Eight {
  it = publish_eight()
  for (a, b) in [(it.ann, it.cy), (it.cy, it.ed), (it.ed, it.gus)] { acquaint(a, b) }
  it
}

fn new_preview(organizer: Worker, id: Str) -> List<(Text, Int?)> {
  _ = organizer.preview_reseating(id)
  pairs_in(organizer.current_reseating(id))
}

fn objects(organizer: Worker, id: Str, reason: Str) -> Bool {
  organizer.current_reseating(id).objection?.contains(reason) == true
}

test "the stranded are paired furthest first, and a later drop-out stops that preview" {
  play(() => {
    Eight { id, olga, bo, di, flo, gus, hal, .. } = chained_eight()
    for guest in [hal, bo, flo, di] { guest.drop_out(id) }
    expect new_preview(olga, id) == [("ann+gus", 3), ("cy+ed", 1)]
    expect olga.current_reseating(id).objection is none
    gus.drop_out(id)
    expect objects(olga, id, "gus has dropped out since this preview.")
    expect new_preview(olga, id) == [("ann+ed+cy", 2)]
  })
}

test "a preview is stopped for good if one of its guests is disabled, even a host" {
  play(() => {
    Eight { id, olga, bo, di, flo, gus, hal, .. } = chained_eight()
    for guest in [bo, di, flo, hal][..each(1, 4)] { guest.drop_out(id) }
    _ = new_preview(olga, id)
    for is_disabled in [true, false] { olga.set_disabled(di, is_disabled) }
    expect olga.current_reseating(id).objection is none
    for is_disabled in [true, false] { olga.set_disabled(gus, is_disabled) }
    expect objects(olga, id, "gus has been disabled since this preview.")
  })
}

test "a preview is stopped if the map makes its steps wrong" {
  play(() => {
    Eight { id, olga, ann, bo, di, flo, gus, hal, .. } = chained_eight()
    for guest in [bo, di, flo, hal][..each(1, 4)] { guest.drop_out(id) }
    _ = new_preview(olga, id)
    acquaint(ann, gus)
    expect objects(olga, id, "no longer fit")
  })
}

test "a preview is stopped if the odd one out is now further from another pair" {
  play(() => {
    olga = hire("olga", :organizer)
    guests = List.filled_by(10, n => hire("p{n}"))
    id = publish_round(olga, guests, day: 4)
    for n in 1..10 by 2 { guests[n].drop_out(id) }
    expect new_preview(olga, id) == [("p0+p2+p8", none), ("p4+p6", none)]
    acquaint(guests[8], guests[0])
    expect objects(olga, id, "no longer fit")
    acquaint(guests[8], guests[4])  // It's now a tie.
    expect olga.current_reseating(id).objection is none
  })
}

test "a single guest joins the waiting table whose nearer guest is furthest" {
  play(() => {
    Eight { id, olga, bo, ed, flo, gus, hal, .. } = chained_eight()
    bo.drop_out(id)
    expect new_preview(olga, id) == [("gus+hal+ann", 3)]
    wait_until(start_of(4))
    gus.mark(id, hal, :met)
    expect olga.current_reseating(id).objection is none
    hal.mark(id, gus, :met)
    expect objects(olga, id, "no longer fits")
    expect new_preview(olga, id) == [("ed+flo+ann", 2)]
    flo.mark(id, ed, :missed)
    expect new_preview(olga, id) == [("cy+di+ann", 1)]
  })
}

test "of tables that tie, a single guest joins the first, however far its other guest is" {
  play(() => {
    Eight { id, olga, ann, bo, cy, di, ed, gus, .. } = publish_eight()
    bo.drop_out(id)
    expect new_preview(olga, id) == [("cy+di+ann", none)]
    for other in [cy, di, ed, gus] { acquaint(ann, other) }
    expect new_preview(olga, id) == [("cy+di+ann", 1)]

    ann.tick(gus, false)
    expect new_preview(olga, id) == [("gus+hal+ann", none)]
    ann.tick(ed, false)
    expect olga.current_reseating(id).objection is none
  })
}

test "a preview is stopped if different people are stranded" {
  play(() => {
    Eight { id, olga, bo, di, hal, .. } = publish_eight()
    olga.set_disabled(bo, true)
    di.drop_out(id)
    expect new_preview(olga, id) == [("ann+cy", none)]
    if each(true, false) { olga.set_disabled(bo, false) } else { hal.drop_out(id) }
    expect objects(olga, id, "Different people are stranded now.")
  })
}

test "a preview is refused, with the reason, if there's nothing to be done" {
  play(() => {
    olga = hire("olga", :organizer)
    guests = ["ann", "bo", "cy", "di", "ed"].map(name => hire(name))
    id = publish_round(olga, guests, day: 4)
    expect new_preview(olga, id) fails e and e.message == "Nobody is stranded."
    guests[3].drop_out(id)
    expect new_preview(olga, id) fails e and e.message.starts_with("No table has room for cy.")
    olga.set_disabled(guests[4], true)
    expect new_preview(olga, id) == [("ann+bo+cy", none)]
    if each(true, false) {
      wait_until(end_of(4))
      expect new_preview(olga, id) fails e and e.message == "This round's day has passed."
    } else {
      olga.call_off(id)
      expect new_preview(olga, id) fails e and e.message == "This round was called off."
    }
  })
}

// ## Publishing

fn now_with(names: Str) -> Text { "Your table has changed. {lunch_with(names, 4)}" }

test "new tables are hidden until they're published, and are then lunches like any other" {
  play(() => {
    Eight { id, olga, ann, bo, di, flo, gus, hal, .. } = chained_eight()
    for guest in [bo, di, flo, hal] { guest.drop_out(id) }
    _ = open_round(olga, [ann, bo], day: 11)
    (since, cards) = (after_mail(), [ann, bo].map(it => it.client.send(Server.lunches.mine())))
    publishing = olga.preview_reseating(id)
    expect [ann, bo].map(it => it.client.send(Server.lunches.mine())) == cards

    olga.client.send(publishing)
    for (name, partner) in [("ann", "gus"), ("gus", "ann"), ("cy", "ed"), ("ed", "cy")] {
      expect inbox(name, since) == [now_with(partner)]
    }

    expect since.outgoing_calls("MAIL").size == 4
    expect bo.client.send(Server.lunches.mine()) == cards[1]

    wait_until(start_of(4))
    ann.mark(id, gus, :met)
    gus.mark(id, ann, :met)
    it = olga.client.send(Server.results.history())[0]
    expect (it.met, it.missed, it.waiting, it.broken_up, it.stranded) == (1, 0, 1, 4, 0)
    expect links_seen_by(bo) == ["ann+cy 0", "ann+gus 1", "cy+ed 0", "ed+gus 0"]
    expect bo.client.send(Server.office_map.whole()).round_days.size == 1
  })
}

type Upset = dropped | disabled | acquainted | previewed | called_off | late

test "publishing is refused with the reason, even after a restart" {
  upset = Upset.all[each(0..6)]
  play(() => {
    Eight { id, olga, ann, bo, di, flo, gus, hal, .. } = chained_eight()
    for guest in [bo, di, flo, hal] { guest.drop_out(id) }
    publishing = olga.preview_reseating(id)
    match upset {
      :dropped => gus.drop_out(id)
      :disabled => {
        for is_disabled in [true, false] { olga.set_disabled(gus, is_disabled) }
      }
      :acquainted => acquaint(ann, gus)
      :previewed => _ = olga.preview_reseating(id)
      :called_off => olga.call_off(id)
      :late => wait_until(end_of(4))
    }

    kill()
    start([])
    expect olga.client.send(publishing) fails e and e.message.contains(reason_for(upset))
    expect ann.partners().is_empty()
  })
}

table reason_for(upset: Upset) -> Str {
  :dropped    => "gus has dropped out"
  :disabled   => "gus has been disabled"
  :acquainted => "The map has changed"
  :previewed  => "changed"
  :called_off => "called off"
  :late       => "day has passed"
}

test "a single guest joins a table, and stays when one of its pair drops out" {
  play(() => {
    Eight { id, olga, bo, hal, .. } = chained_eight()
    bo.drop_out(id)
    since = after_mail()
    olga.reseat(id)
    expect ["ann", "gus", "hal"].flat_map(name => inbox(name, since))
      == [now_with("gus and hal"), now_with("hal and ann"), now_with("gus and ann")]

    later = after_mail()
    hal.drop_out(id)
    for (name, other) in [("ann", "gus"), ("gus", "ann")] {
      expect inbox(name, later)
        == ["hal can't come. {other} is still coming to lunch on March 4: 12:30 in the lobby"]
    }

    expect since.outgoing_calls("MAIL").size == 5
    expect olga.reseat(id) fails e and e.message == "Nobody is stranded."
  })
}

test "someone who is enabled before a reseating is published has their seat back" {
  play(() => {
    Eight { id, olga, ann, bo, di, .. } = publish_eight()
    olga.set_disabled(bo, true)
    di.drop_out(id)
    (publishing, since) = (olga.preview_reseating(id), after_mail())
    olga.set_disabled(bo, false)
    expect inbox("ann", since).map(it => it.starts_with("bo is back")) == [true]
    expect olga.client.send(publishing) fails e and e.message.starts_with("Different people")
    expect ann.partners() == ["bo"]
  })
}

test "someone who is enabled afterward is out, and nobody is mailed" with test_tabs {
  play(() => {
    Eight { id, olga, ann, bo, di, .. } = publish_eight()
    olga.set_disabled(bo, true)
    di.drop_out(id)
    olga.reseat(id)
    since = after_mail()
    olga.set_disabled(bo, false)
    wait(1m)
    expect since.outgoing_calls("MAIL").is_empty() and ann.partners() == ["cy"]
    expect signed_in("bo").open_tab("/").is_visible("You're out of this round.")
  })
}

test "enabling someone can't make a table of four, or let their held-up letter through" {
  play(() => {
    olga = hire("olga", :organizer)
    (guests, since) = (["ann", "bo", "cy", "di", "ed"].map(name => hire(name)), begin_outage())
    id = publish_round(olga, guests, day: 4)
    wait(20m)
    guests[3].drop_out(id)
    olga.set_disabled(guests[4], true)
    olga.reseat(id)
    olga.set_disabled(guests[4], false)
    end_outage()
    expect guests[0].partners() == ["bo", "cy"] and inbox("ed", since).is_empty()
  })
}

test "after an outage, each guest gets just the latest letter" {
  play(() => {
    Eight { id, olga, bo, di, .. } = sign_up_eight()
    since = begin_outage()
    olga.client.send(olga.preview(id))
    for guest in [bo, di] { guest.drop_out(id) }
    olga.reseat(id)
    end_outage()
    for (name, partner) in [("ann", "cy"), ("cy", "ann")] {
      expect mail_to(name, since)
        == ["{now_with(partner)}\n\n{partner}@example.com ({partner})\n\nhttps://app.example\n"]
    }

    for (name, partner) in [("ed", "flo"), ("flo", "ed"), ("gus", "hal"), ("hal", "gus")] {
      expect inbox(name, since) == [lunch_with(partner, 4)]
    }

    expect since.outgoing_calls("MAIL").size == 6
  })
}

test "two publishings and a drop-out at once seat nobody twice, and leave the drop-out out" {
  set_time_limit(2m)
  play(() => {
    (olga, ann, bo, cy) = (hire("olga", :organizer), hire("ann"), hire("bo"), hire("cy"))
    id = publish_round(olga, [ann, bo, cy, olga], day: 4)
    bo.drop_out(id)
    publishing = (olga.client, olga.preview_reseating(id))
    racing = [publishing, publishing, (ann.client, Server.drop_outs.drop_self(id))]
    first = each(0..3)
    failures =
      tasks.map_index(3, i => racing[(first + i) % 3].0.send(racing[(first + i) % 3].1) fails _)
    expect failures.has(true) and not failures[2 - first]
    expect cy.partners() == ["olga"] and ann.partners().is_empty()
  })
}

// ## Through the page

test "an organizer previews and publishes a reseating, as often as it's needed" with test_tabs {
  play(() => {
    Eight { id, olga, bo, cy, di, ed, .. } = chained_eight()
    tab = olga.client.open_tab("/rounds/{id}")
    expect not tab.is_visible("Preview reseating")
    bo.drop_out(id)
    expect becomes_true(15s, () => tab.is_visible("Preview reseating"))
    tab.click("Preview reseating")
    expect tab.texts(css(".reseating strong")) == ["gus", "hal", "ann"]
    expect tab.is_visible("3 steps apart")
    expect tab.texts(css(".reseating > p.muted"))
      == ["The last person joins the other two. The distance is to the nearer of them."]

    di.drop_out(id)
    expect becomes_true(15s, () => tab.is_disabled("Publish reseating"))
    expect tab.is_visible("Different people are stranded now. This can't be published.")
    for button in ["Preview again", "Publish reseating", "Publish"] { tab.click(button) }
    first_notes: List<Text> = [
      "ann Reseated elsewhere",
      "bo Dropped out",
      "cy Reseated elsewhere",
      "di Dropped out",
    ]
    expect notes(tab)[..4] == first_notes and tab.count(css(".reseating")) == 0
    expect notes(tab)[4..] == ["ann Reseated here", "cy Reseated here"]

    cy.drop_out(id)
    tab.reload()
    for button in ["Preview reseating", "Publish reseating", "Publish"] { tab.click(button) }
    expect notes(tab)[4..] == ["ann Reseated here", "ann Reseated elsewhere", "cy Dropped out"]
    expect ed.partners() == ["flo"]
  })
}

test "a stale preview marks whoever has dropped out or been disabled" with test_tabs {
  play(() => {
    Eight { id, olga, bo, cy, di, ed, flo, .. } = publish_eight()
    for guest in [bo, di, flo] { guest.drop_out(id) }
    expect new_preview(olga, id) == [("ann+cy+ed", none)]
    cy.drop_out(id)
    olga.set_disabled(ed, true)

    tab = olga.client.open_tab("/rounds/{id}")
    expect tab.texts(css(".reseating .withdrawn strong")) == ["cy", "ed"]
    expect tab.texts(css(".reseating .note")) == ["Withdrew", "Withdrew"]
    expect tab.is_visible("cy has dropped out since this preview. This can't be published.")
    expect tab.is_disabled("Publish reseating")
    expect tab.texts(css(".reseating > p.muted"))
      == ["The number is odd, so the last person joins the pair that they're furthest from."]
  })
}

test "the page says why there's no preview" with test_tabs {
  play(() => {
    (olga, bo) = (hire("olga", :organizer), hire("bo"))
    id = publish_round(olga, [olga, bo])
    bo.drop_out(id)
    tab = olga.client.open_tab("/rounds/{id}")
    tab.click("Preview reseating")
    expect tab.screen().contains("No table has room for olga.")
  })
}
