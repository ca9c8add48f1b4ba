import test_tabs { css }
import server/scenarios
import ./main { play }
import ./office { hire, publish_round }

test "a lunch has met once both say so, and is missed once either does" with scenarios, test_tabs {
  play(() => {
    olga = hire("olga", :organizer)
    guests = ["ann", "bo", "cy", "di", "ed", "flo", "gus", "hal", "ida"].map(name => hire(name))
    id = publish_round(olga, guests)
    answers: [(Int, Int, state.Answer)] = [
      (0, 1, :missed),
      (2, 3, :met),
      (3, 2, :met),
      (4, 5, :met),
      (6, 7, :met),
    ]
    for (who, partner, answer) in answers { guests[who].mark(id, guests[partner], answer) }

    tab = olga.client.open_tab("/rounds")
    expect tab.texts(css(".history td")) == ["Mar 1, 2027", "4", "1", "0", "3"]
    guests[7].mark(id, guests[6], :missed)
    tab.click("Mar 1, 2027")

    // Ann missed Bo, but Ida is at their table and may have met either.
    expect tab.texts(css("td strong"))[..3] == ["ann", "bo", "ida"]
    expect tab.texts(css("td .status")) == ["Waiting", "Met", "Waiting", "Missed"]
    tab.click("All rounds")
    expect tab.texts(css(".history td")) == ["Mar 1, 2027", "4", "1", "1", "2"]
  })
}
