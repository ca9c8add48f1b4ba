import test_tabs { css, open_tab }
import server/scenarios { anonymous }
import ./account { join_by_form, signed_in }
import ./main { play }
import ./people { invited }

test "the directory has those who have joined and haven't left" with scenarios, test_tabs {
  play(() => {
    (admin, _, (_, leaver_id)) = (signed_in("admin"), invited("bo"), invited("cy"))
    admin.send(Server.people.invite("di", "di@example.com", :employee))
    admin.send(Server.people.set_disabled(leaver_id, true))

    tab = open_tab("/")
    join_by_form(tab, "ann")
    expect tab.texts(css(".colleague strong")) == ["Admin", "bo"]
    expect anonymous().send(Server.colleagues.list()) fails e and e.kind is :signed_out
  })
}
