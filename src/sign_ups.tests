import test_tabs { css }
import server/scenarios { becomes_true, wait }
import ./main { play }
import ./office { acquaint, hire, open_round }

with scenarios

test "an organizer opens a round, and sees people come and go" with test_tabs {
  play(() => {
    (desk, home) =
      (hire("olga", :organizer).client.open_tab("/rounds"), hire("ann").client.open_tab("/"))
    expect home.has_text(css("main"), "The next round isn't open yet.")
      and not home.is_visible("Rounds")
    desk.type("Day", "2027-02-26")
    desk.type("When and where to meet", "Noon, canteen")
    desk.click("Open sign-ups")
    expect desk.is_visible("That day has already passed.")
    desk.type("Day", "2027-03-05")
    desk.click("Open sign-ups")

    expect becomes_true(15s, () => home.is_visible("Friday, Mar 5"))
    home.click("Count me in")
    expect home.is_visible("1 person has signed up") and home.is_visible("Noon, canteen")
    expect becomes_true(15s, () => desk.texts(css(".guests li")) == ["ann ann@example.com"])
    expect desk.is_visible("1 of 3 signed up")
    home.click("Withdraw")
    expect becomes_true(15s, () => desk.is_visible("0 of 3 signed up"))
  })
}

test "an organizer moves a round that has passed, takes someone off, and cancels it"
    with test_tabs {
  play(() => {
    (olga, ann, bo) = (hire("olga", :organizer), hire("ann"), hire("bo"))
    _ = open_round(olga, [ann, bo])
    wait(24h)
    expect not olga.client.open_tab("/").is_visible("Count me in")

    desk = olga.client.open_tab("/rounds")
    expect desk.has_text(css("main"), "This day has passed.")
    desk.click("Change")
    desk.type("Day", "2027-03-04")
    desk.click("Save")
    desk.click("Take ann (ann@example.com) off")
    desk.click("Take off")
    expect desk.is_visible("Thursday, Mar 4")
      and desk.texts(css(".guests li")) == ["bo bo@example.com"]

    desk.click("Cancel round")
    desk.click("Cancel it")
    expect bo.client.send(Server.sign_ups.next_round()) is none
  })
}

test "the first screen counts your ticks, and those that wait for yours" with test_tabs {
  play(() => {
    (ann, bo, cy, di) = (hire("ann"), hire("bo"), hire("cy"), hire("di"))
    acquaint(ann, bo)
    for other in [cy, di] { other.tick(ann) }
    expect ann.client.open_tab("/").texts(css(".checklist small"))[1..]
      == ["You've ticked 1 of 4.", "2 colleagues say they know you."]
  })
}
