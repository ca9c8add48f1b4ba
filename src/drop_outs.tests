import tasks
import test_tabs { css }
import server/scenarios { wait }
import ./account { signed_in }
import ./colleagues
import ./mailbox { after_mail, begin_outage, called_off, dropped, end_outage, inbox, left_alone_by }
import ./main { play }
import ./office {
  Eight, end_of, hire, open_round, pairs_seen_by, publish_eight, publish_round, start_of,
  wait_until,
}
import ./office_map

with scenarios, test_tabs

const stranded = "Nobody else is coming. An organizer may find you another table."

test "a guest drops out on their card, and only their partner is told, once" {
  play(() => {
    Eight { id, olga, ann, bo, .. } = publish_eight()
    (since, tab) = (after_mail(), bo.client.open_tab("/"))
    tab.click("I can't come")
    tab.click("Keep my seat")
    expect tab.texts(css(".partner h3")) == ["ann"]
    tab.click("I can't come")
    tab.click("Drop out")
    expect tab.is_visible("You're out of this round.") and not tab.is_visible("I can't come")
    expect tab.count(css(".partner")) == 0

    bo.drop_out(id)
    olga.drop_guest(id, bo)
    expect inbox("ann", since) == [left_alone_by("bo", 4)]
    expect since.outgoing_calls("MAIL").map(it => it.contains("may find you another table"))
      == [true]
    anns = ann.client.open_tab("/")
    expect anns.is_visible(stranded) and anns.is_visible("I can't come")
  })
}

test "a seat is given up only by its guest or an organizer, until the day is over" {
  play(() => {
    Eight { id, olga, ann, bo, cy, di, .. } = publish_eight()
    expect cy.drop_guest(id, di) fails e and e.kind is :forbidden
    expect olga.drop_out(id) fails e and e.kind is :not_found
    expect olga.drop_guest(id, olga) fails e and e.kind is :not_found
    expect cy.drop_out(open_round(olga, [cy], day: 11)) fails e and e.kind is :not_found

    wait_until(end_of(4) - 5m)
    bo.drop_out(id)
    wait(5m)
    expect cy.drop_out(id) fails e and e.message == "This round's day has passed."
    expect olga.drop_guest(id, di) fails e and e.message == "This round's day has passed."
    expect olga.call_off(id) fails e and e.message == "This round's day has passed."
    tab = ann.client.open_tab("/")
    expect tab.is_visible("Nobody else was left at your table.")
      and not tab.is_visible("I can't come")
  })
}

test "answers don't stop a drop-out, and can't be given after it, but their ticks stay" {
  play(() => {
    Eight { id, olga, ann, bo, cy, di, .. } = publish_eight()
    wait_until(start_of(4))
    cy.mark(id, di, :met)
    since = after_mail()
    olga.drop_guest(id, di)
    expect inbox("cy", since) == [left_alone_by("di", 4)] and inbox("di", since) == [dropped(4)]
    expect cy.client.send(Server.colleagues.list()).filter(it => it.is_ticked).map(it => it.name)
      == ["di"]

    ann.mark(id, bo, :met)
    bo.mark(id, ann, :met)
    bo.drop_out(id)
    for (one, other) in [(ann, bo), (bo, ann), (cy, di), (di, cy)] {
      expect one.mark(id, other, :missed) fails e and e.kind is :not_found
    }

    expect ann.knows(bo)
  })
}

test "the button is gone just while they've met a partner who is still coming" {
  play(() => {
    (olga, ann, bo) = (hire("olga", :organizer), hire("ann"), hire("bo"))
    id = publish_round(olga, [ann, bo, olga])
    tab = ann.client.open_tab("/")
    tab.click("We didn't: bo")
    expect tab.is_visible("I can't come")
    tab.click("We met: bo")
    expect not tab.is_visible("I can't come")
    if each(true, false) { bo.drop_out(id) } else { olga.set_disabled(bo, true) }
    tab.reload()
    expect tab.is_visible("I can't come") and not tab.is_visible(stranded)
  })
}

test "a lost lunch keeps its card beside a later one until its day is over" {
  play(() => {
    Eight { id, olga, ann, bo, .. } = publish_eight()
    _ = publish_round(olga, [ann, bo], day: 11)
    bo.drop_out(id)
    expect [ann, bo].flat_map(it => it.client.open_tab("/").texts(css(".lunch .alert")))
      == [stranded, "You're out of this round."]
  })
}

test "a lost lunch is then listed with the earlier ones" {
  play(() => {
    Eight { id, olga, ann, bo, .. } = publish_eight()
    _ = publish_round(olga, [ann, bo], day: 11)
    bo.drop_out(id)
    wait_until(end_of(4))
    expect [ann, bo].flat_map(it => it.client.open_tab("/").texts(css(".past small"))) == [
      "Mar 4, 2027 · Nobody else was left at your table.",
      "Mar 4, 2027 · You're out of this round.",
    ]
  })
}

test "held-up mail is discarded for whoever drops themselves out, or is dropped while disabled" {
  play(() => {
    (olga, ann, bo, cy) = (hire("olga", :organizer), hire("ann"), hire("bo"), hire("cy"))
    since = begin_outage()
    id = publish_round(olga, [ann, bo, cy, olga], day: 4)
    wait(20m)
    ann.drop_out(id)
    olga.set_disabled(bo, true)
    for guest in [bo, cy, olga] { olga.drop_guest(id, guest) }
    olga.set_disabled(bo, false)
    cy.drop_out(id)  // This is a repeat, so it leaves his letter.
    end_outage()
    expect inbox("cy", since) == [dropped(4)] and since.outgoing_calls("MAIL").size == 1
    expect signed_in("bo").open_tab("/").is_visible("You're out of this round.")
  })
}

test "a guest and an organizer who give up the same seat at once tell the partner once" {
  play(() => {
    Eight { id, olga, bo, .. } = publish_eight()
    since = after_mail()
    _ = tasks.map_index(2, i => if i == 0 { bo.drop_out(id) } else { olga.drop_guest(id, bo) })
    expect inbox("ann", since) == [left_alone_by("bo", 4)]
  })
}

// ## Calling off

test "calling off tells each guest who was still coming once, and shows on cards and results" {
  play(() => {
    Eight { id, olga, ann, bo, hal, .. } = publish_eight()
    hal.drop_out(id)
    (since, tab) = (after_mail(), olga.client.open_tab("/rounds/{id}"))
    tab.click("Call off round")
    tab.click("Call it off")
    olga.call_off(id)
    ann.drop_out(id)
    for name in ["ann", "bo", "cy", "di", "ed", "flo", "gus"] {
      expect inbox(name, since) == [called_off(4)]
    }

    expect since.outgoing_calls("MAIL").size == 7
    expect tab.is_visible("This round was called off.") and not tab.is_visible("Call off round")
    tab.click("All rounds")
    expect tab.texts(css(".history td")) == ["Mar 4, 2027 Called off", "4", "0", "0", "0", "4"]
    tab.close()
    for guest in [ann, hal] {
      card = guest.client.open_tab("/")
      expect card.is_visible("This round was called off.") and not card.is_visible("I can't come")
      card.close()
    }

    wait_until(start_of(4))
    expect ann.mark(id, bo, :met) fails e and e.kind is :not_found
    expect ann.client.send(Server.office_map.whole()).round_days.is_empty()
  })
}

test "those who were dropped out haven't shared a table, but an earlier preview still stands" {
  play(() => {
    Eight { id, olga, ann, bo, cy, di, .. } = publish_eight()
    next_id = open_round(olga, [ann, bo, cy, di], day: 11)
    publishing = olga.preview(next_id)
    expect pairs_seen_by(olga) == [("ann+cy", none), ("bo+di", none)]
    if each(true, false) { olga.call_off(id) } else { bo.drop_out(id) }
    if each(true, false) {
      expect olga.client.send(publishing) succeeds
    } else {
      _ = olga.preview(next_id)
      expect pairs_seen_by(olga) == [("ann+bo", none), ("cy+di", none)]
    }
  })
}
