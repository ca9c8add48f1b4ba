// Scenes get their users from `joined`, `signed_in` and `join_by_form`, and from people.tests.
import test_tabs { BrowserTab, css, open_tab }
import server/scenarios { Reply, TestClient, anonymous, as_user, checkpoint }
import ./mailbox { mailed_code }
import ./main { play }

// `Server.FILE.NAME(…)` makes the call that the page would. A client's `send` sends it and returns
// the result, or fails as it would on the page. `post_call` returns the whole reply.
pub fn joined(name: Str) -> TestClient {
  since = checkpoint()
  _ = post_join(name, none)
  as_user(name).with_login(post_join(name, mailed_code(name, since)))
}

fn post_join(name: Str, code: Text?) -> Reply {
  anonymous().post_call(Server.account.join(name, "{name}@example.com", "a-password", code))
}

// The settings in `play` add an admin, who is `signed_in("admin")`.
pub fn signed_in(name: Str) -> TestClient {
  signing_in = Server.account.sign_in("{name}@example.com", "a-password")
  as_user(name).with_login(anonymous().post_call(signing_in))
}

pub fn join_by_form(tab: BrowserTab, name: Str) {
  tab.click("Create an account")
  tab.type("Email", "{name}@example.com")
  tab.type("Name", name)
  tab.type("Password", "a-password")
  since = checkpoint()
  tab.click("Join")
  tab.type("Code", mailed_code(name, since))
  tab.click("Join")
}

pub fn sign_in_by_form(tab: BrowserTab, name: Str, password: Str) {
  tab.type("Email", "{name}@example.com")
  tab.type("Password", password)
  tab.click("Sign in")
}

test "signing in takes the right password, which its owner can change" with scenarios, test_tabs {
  play(() => {
    (_, tab) = (joined("ann"), open_tab("/"))
    sign_in_by_form(tab, "ann", "a-wrong-one")
    expect tab.is_visible("Those details don't match an account.")
    sign_in_by_form(tab, "ann", "a-password")
    tab.visit("/account")
    tab.type("Current password", "a-password")
    tab.type("New password", "another-password")
    tab.click("Change password")
    expect tab.is_visible("Your password has been changed.")
  })
}

test "nobody joins without the code that was mailed to their address" with scenarios {
  play(() => {
    since = checkpoint()
    _ = post_join("ann", none)
    code = mailed_code("ann", since)
    expect post_join("bo", code).contains("That code is wrong")
    expect anonymous().send(Server.account.sign_in("bo@example.com", "a-password")) fails _
  })
}

test "only an address at the office's domain can join uninvited" with scenarios {
  play(() => {
    for address in [
      "mal@elsewhere.com", "mal@notexample.com", "mal@example.com.evil.org", "example.com",
    ] {
      expect anonymous().send(Server.account.join("Mal", address, "a-password", none)) fails e
        and e.message.contains("ask an organizer to invite you")
    }

    anonymous().send(Server.account.join("Ann", "ann@EXAMPLE.com", "a-password", none))
  })
}

test "a profile puts someone under their team, where a search finds them"
    with scenarios, test_tabs {
  play(() => {
    for (name, team) in [("ann", "Sales"), ("bo", "sales ")] {
      own = joined(name).open_tab("/account")
      own.type("Team", team)
      own.click("Save")
    }

    tab = joined("cy").open_tab("/colleagues")
    expect tab.texts(css("main h2")) == ["Sales", "No team yet"]
    tab.type("Search", "SAL")
    expect tab.texts(css(".colleague strong")) == ["ann", "bo"]
    tab.type("Search", "zed")
    expect tab.is_visible("Nobody matches “zed”.")
  })
}
