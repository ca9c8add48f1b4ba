import test_tabs { css }
import server/scenarios { wait }
import ./main { play }
import ./office { Eight, end_of, hire, notes, publish_eight, publish_round, wait_until }

test "a lunch has met once both say so, and is missed once either does" with scenarios, test_tabs {
  play(() => {
    olga = hire("olga", :organizer)
    guests = ["ann", "bo", "cy", "di", "ed", "flo", "gus", "hal", "ida"].map(name => hire(name))
    id = publish_round(olga, guests)
    answers: [(Int, Int, state.Answer)] = [
      (0, 1, :missed),
      (2, 3, :met),
      (3, 2, :met),
      (4, 5, :met),
      (6, 7, :met),
    ]
    for (who, partner, answer) in answers { guests[who].mark(id, guests[partner], answer) }

    tab = olga.client.open_tab("/rounds")
    expect tab.texts(css(".history td")) == ["Mar 1, 2027", "4", "1", "0", "3", "0"]
    guests[7].mark(id, guests[6], :missed)
    tab.click("Mar 1, 2027")

    // Ann missed Bo, but Ida is at their table and may have met either.
    expect tab.texts(css("td strong"))[..3] == ["ann", "bo", "ida"]
    expect tab.texts(css("td .status")) == ["Waiting", "Met", "Waiting", "Missed"]
    tab.click("All rounds")
    expect tab.texts(css(".history td")) == ["Mar 1, 2027", "4", "1", "1", "2", "0"]
  })
}

test "results show who is out or stranded, and the list points that out until the day is over"
    with scenarios, test_tabs {
  play(() => {
    Eight { olga, .. } = publish_eight()
    tab = olga.client.open_tab("/rounds")
    tab.click("Mar 4, 2027")
    tab.click("Drop bo (bo@example.com) out")
    tab.click("Drop out")
    expect notes(tab) == ["ann Stranded", "bo Dropped out"]
    expect tab.texts(css("td .status")) == ["Broken up", "Waiting", "Waiting", "Waiting"]
    expect tab.count(css(".attendee button")) == 7
    tab.click("All rounds")
    expect tab.texts(css(".history td")) == ["Mar 4, 2027 1 stranded", "4", "0", "0", "3", "1"]
    tab.close()

    wait_until(end_of(4))
    later = olga.client.open_tab("/rounds")
    expect later.texts(css(".history td")) == ["Mar 4, 2027", "4", "0", "0", "3", "1"]
    later.click("Mar 4, 2027")
    expect notes(later) == ["ann Stranded", "bo Dropped out"]
    expect later.count(css(".attendee button")) == 0
  })
}

test "a disabled guest counts in the outcome, and one who has dropped out doesn't"
    with scenarios, test_tabs {
  play(() => {
    (olga, ann, bo) = (hire("olga", :organizer), hire("ann"), hire("bo"))
    id = publish_round(olga, [ann, bo, olga])
    ann.mark(id, bo, :met)
    bo.mark(id, ann, :met)
    olga.set_disabled(bo, true)
    tab = olga.client.open_tab("/rounds/{id}")
    expect tab.texts(css("td .status")) == ["Met"]
    olga.drop_guest(id, bo)
    tab.reload()
    expect tab.texts(css("td .status")) == ["Waiting"] and notes(tab) == ["bo Dropped out"]
  })
}

test "nobody is stranded by a partner who leaves some days after they met"
    with scenarios, test_tabs {
  play(() => {
    (olga, bo) = (hire("olga", :organizer), hire("bo"))
    id = publish_round(olga, [bo, olga])
    olga.mark(id, bo, :met)
    bo.mark(id, olga, :met)
    wait(48h)
    olga.set_disabled(bo, true)
    expect notes(olga.client.open_tab("/rounds/{id}")) == ["bo Has left the office"]
  })
}
