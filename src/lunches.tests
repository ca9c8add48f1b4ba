import tasks
import test_tabs { css }
import server/scenarios { becomes_true, wait }
import ./main { play }
import ./office { acquaint, end_of, hire, lunch_on, open_round, publish_round, wait_until }
import ./planning

with scenarios

test "partners see each other once it's published, and both confirm on the day" with test_tabs {
  play(() => {
    (olga, ann, bo) = (hire("olga", :organizer), hire("ann"), hire("bo"))
    publishing = olga.preview(open_round(olga, [ann, bo], day: 2))
    expect ann.client.send(Server.lunches.mine()).is_empty()
    olga.client.send(publishing)
    early = ann.client.open_tab("/")
    expect early.texts(css(".partner h3")) == ["bo"] and early.is_visible("Tuesday, Mar 2")
    expect not early.is_visible("We met: bo")
    early.close()

    wait(24h)
    (anns, bos) = (ann.client.open_tab("/"), bo.client.open_tab("/"))
    anns.click("We met: bo")
    expect anns.is_visible("Waiting for bo to confirm.") and not ann.knows(bo)
    expect becomes_true(15s, () => bos.is_visible("ann says you met. Did you?"))
    bos.click("We met: ann")
    expect bos.is_visible("You've both confirmed it.") and ann.knows(bo)

    bos.click("We didn't: ann")
    expect becomes_true(15s, () => anns.is_visible("bo says it didn't happen."))
      and not ann.knows(bo)
  })
}

test "a table of three answers for each partner, and then joins the earlier lunches"
    with test_tabs {
  play(() => {
    (olga, ann, bo) = (hire("olga", :organizer), hire("ann"), hire("bo"))
    first = publish_round(olga, [ann, bo, olga])
    _ = publish_round(olga, [ann, hire("cy")], day: 8)
    bo.mark(first, ann, :met)
    tab = ann.client.open_tab("/")
    tab.click("We met: bo")
    expect tab.texts(css(".partner h3")) == ["cy", "bo", "olga"]
    tab.click("We didn't: olga")
    expect tab.texts(css(".partner h3")) == ["cy"]
    expect tab.texts(css(".past small"))
      == ["Mar 1, 2027 · You've both confirmed it.", "Mar 1, 2027 · It didn't happen this time."]
  })
}

test "lunches go by their days, and say if a partner has left" with test_tabs {
  play(() => {
    (olga, ann, bo) = (hire("olga", :organizer), hire("ann"), hire("bo"))
    _ = publish_round(olga, [ann, bo], day: 9)
    _ = publish_round(olga, [ann, olga], day: 4)
    _ = open_round(olga, [olga], day: 16)
    olga.set_disabled(bo, true)
    tab = ann.client.open_tab("/")
    expect tab.texts(css(".about")) == ["bo Has left the office", "olga olga@example.com"]
    expect tab.is_visible("1 person has signed up") and tab.is_visible("Count me in")
  })
}

test "only a partner can answer, and not before the day" {
  play(() => {
    (olga, ann, bo, cy) = (hire("olga", :organizer), hire("ann"), hire("bo"), hire("cy"))
    id = publish_round(olga, [ann, bo, cy, olga], day: 2)
    expect ann.mark(id, bo, :met) fails e and e.message.contains("from the day of the lunch")
    wait_until(end_of(1))
    for other in [olga, cy, ann] {
      expect other.mark(id, ann, :met) fails e and e.kind is :not_found
    }

    expect ann.mark(id, bo, :met) succeeds
  })
}

test "answers open at the office's midnight" {
  play(() => {
    (olga, ann) = (hire("olga", :organizer), hire("ann"))

    // It's 18:00 on the 1st there.
    olga.client.send(Server.planning.open("Asia/Tokyo", lunch_on(2)))
    for guest in [olga, ann] { guest.sign_up() }
    id = olga.next_round().notice.id
    olga.client.send(olga.preview(id))
    wait(5h + 55m)
    expect ann.mark(id, olga, :met) fails e and e.message.contains("from the day of the lunch")
    wait(5m)
    expect ann.mark(id, olga, :met) succeeds
  })
}

test "a missed lunch doesn't undo an older acquaintance" {
  play(() => {
    (olga, ann) = (hire("olga", :organizer), hire("ann"))
    acquaint(olga, ann)
    id = publish_round(olga, [olga, ann])
    for answer in Answer.all { ann.mark(id, olga, answer) }
    expect ann.knows(olga)
  })
}

test "taking back one lunch leaves the acquaintance that another made" {
  play(() => {
    (olga, ann) = (hire("olga", :organizer), hire("ann"))
    rounds = [publish_round(olga, [olga, ann]), publish_round(olga, [olga, ann])]
    olga.tick(ann)
    for id in rounds { ann.mark(id, olga, :met) }
    ann.mark(rounds[0], olga, :missed)
    expect ann.knows(olga)
    ann.mark(rounds[1], olga, :missed)
    expect not ann.knows(olga)
  })
}

test "correcting an answer doesn't bring back an acquaintance that was unticked" {
  play(() => {
    (olga, ann) = (hire("olga", :organizer), hire("ann"))
    olga.tick(ann)
    ann.mark(publish_round(olga, [olga, ann]), olga, :met)
    ann.tick(olga, false)

    id = publish_round(olga, [olga, ann])
    ann.mark(id, olga, :met)
    ann.mark(id, olga, :missed)
    expect not ann.knows(olga)
  })
}

test "two partners who answer at once, while the server crashes, end up acquainted" {
  set_time_limit(2m)
  play(() => {
    (olga, ann) = (hire("olga", :organizer), hire("ann"))
    id = publish_round(olga, [olga, ann])
    marks = [
      (olga.client, Server.lunches.mark(id, ann.id, :met)),
      (ann.client, Server.lunches.mark(id, olga.id, :met)),
    ]
    failures = simulate(() => tasks.map_index(2, i => marks[i].0.send(marks[i].1) fails _))
    for i, has_failed in failures {
      if has_failed { marks[i].0.send(marks[i].1) }
    }

    expect ann.knows(olga)
  })
}
