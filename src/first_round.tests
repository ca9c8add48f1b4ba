// Follows "Running a round" in README.md through the page. Change the two together.
import test_tabs { BrowserTab, css, open_tab }
import server/scenarios { wait }
import ./account { join_by_form, signed_in }
import ./main { play }

fn join(name: Str) -> BrowserTab {
  tab = open_tab("/", browser: name)
  join_by_form(tab, name)
  tab
}

fn sign_up_and_tick(tab: BrowserTab, names: [Str]) {
  for target in ["Count me in", "Colleagues"] { tab.click(target) }
  for name in names { tab.click("I know {name} ({name}@example.com)") }
}

test "the README's example runs as shown" with scenarios, test_tabs {
  play(() => {
    (olga, ann, bo, cy, di) = (join("olga"), join("ann"), join("bo"), join("cy"), join("di"))
    admin = signed_in("admin").open_tab("/")
    for target in ["Accounts", "Change olga@example.com", "Make organizer"] { admin.click(target) }

    olga.reload()
    olga.click("Rounds")
    olga.type("Day", "2027-03-01")
    olga.type("When and where to meet", "12:30 in the lobby")
    olga.click("Open sign-ups")
    wait(15s)
    sign_up_and_tick(ann, ["bo"])
    sign_up_and_tick(bo, ["ann", "cy"])
    sign_up_and_tick(cy, ["bo", "di"])
    sign_up_and_tick(di, ["cy"])

    wait(15s)
    olga.click("Preview pairs")
    expect olga.texts(css("td strong")) == ["ann", "di", "bo", "cy"]
    expect olga.texts(css(".distance")) == ["3 steps apart", "Already acquainted"]
    for target in ["Publish round", "Publish"] { olga.click(target) }

    for target in ["Lunch", "We met: ann"] { di.click(target) }
    for target in ["Lunch", "We met: di"] { ann.click(target) }
    ann.click("Map")
    expect ann.texts(css(".stats dd")) == ["3", "3", "4", "1"]
    expect ann.count(css(".bridge.fresh")) == 1
    ann.click(css(".dot", text: "di"))
    expect ann.is_visible("Already acquainted")

    ann.type("Round", "0")
    expect ann.texts(css(".stats dd")) == ["3", "3", "3", "0"] and ann.is_visible("3 steps apart")
  })
}
