import test_tabs { css, open_tab }
import server/scenarios { anonymous, becomes_true, wait }
import ./account { join_by_form }
import ./main { play }
import ./office { hire, worker_named }
import ./people

test "the directory has those who have joined and haven't left" with scenarios, test_tabs {
  play(() => {
    (admin, _, leaver) = (worker_named("admin"), hire("bo"), hire("cy"))
    admin.client.send(Server.people.invite("di", "di@example.com", :employee))
    admin.set_disabled(leaver, true)

    tab = open_tab("/colleagues")
    join_by_form(tab, "ann")
    expect tab.texts(css(".colleague strong")) == ["Admin", "bo"]
    expect anonymous().send(Server.colleagues.list()) fails e and e.kind is :signed_out
  })
}

test "a tick waits for the other person's, and either can take theirs back"
    with scenarios, test_tabs {
  play(() => {
    (ann, bo) =
      (hire("ann").client.open_tab("/colleagues"), hire("bo").client.open_tab("/colleagues"))
    bo.click("I know ann (ann@example.com)")
    expect bo.texts(css(".colleague small")) == ["Not ticked", "Waiting for their tick"]
    expect bo.texts(css(".tally span"))
      == ["0 confirmed", "1 waiting for them", "0 waiting for you"]
    expect becomes_true(15s, () => ann.is_visible("Says they know you"))
    expect ann.texts(css(".tally span"))
      == ["0 confirmed", "0 waiting for them", "1 waiting for you"]

    ann.click("I know bo (bo@example.com)")
    expect ann.texts(css(".tally span"))
      == ["1 confirmed", "0 waiting for them", "0 waiting for you"]
    expect becomes_true(15s, () => bo.is_visible("You know each other"))

    bo.click("I know ann (ann@example.com)")
    expect becomes_true(15s, () => ann.is_visible("Waiting for their tick"))
  })
}

test "a tick shows at once, and goes back if it can't be saved" with scenarios, test_tabs {
  play(() => {
    tab = hire("ann").client.open_tab("/colleagues")
    tab.set_network(:offline)
    tab.click("I know Admin (admin@example.com)")
    expect tab.is_checked("I know Admin (admin@example.com)")
    wait(1m)
    expect not tab.is_checked("I know Admin (admin@example.com)")
  })
}

test "nobody ticks themselves, or someone who has left" with scenarios {
  play(() => {
    (ann, bo) = (hire("ann"), hire("bo"))
    worker_named("admin").set_disabled(bo, true)
    expect ann.tick(ann) fails e and e.message == "You can't tick yourself."
    expect ann.tick(bo) fails e and e.message == "That person isn't in the office now."
  })
}
