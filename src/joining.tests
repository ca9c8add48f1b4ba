import test_tabs { open_tab }
import server/scenarios { anonymous, checkpoint, wait }
import ./account { joined, signed_in }
import ./main { play }
import ./office { hire, worker_named }
import ./people

with scenarios

const asks_for_plain = "Use the plain address, without a “+” tag."

test "a tag on an address gets nobody an account, whoever has the plain one" {
  play(() => {
    (admin, di, _) = (signed_in("admin"), hire("di"), hire("ann"))
    worker_named("admin").set_disabled(di, true)
    (accounts, since) = (admin.send(Server.people.list()), checkpoint())
    for address in ["di+back@example.com", "zed+1@example.com"] {
      expect anonymous().send(Server.account.join("Di", address, "a-password", none)) fails e
        and e.message == asks_for_plain
    }

    expect admin.send(Server.people.invite("Ann", "ann+2@example.com", :employee)) fails e
      and e.message == asks_for_plain
    wait(1m)
    expect since.outgoing_calls("MAIL").is_empty() and admin.send(Server.people.list()) == accounts
    expect joined("zed").send(Server.account.me()).profile.name == "zed"
  })
}

test "both forms ask for the plain address at its field" with test_tabs {
  play(() => {
    lobby = open_tab("/")
    lobby.click("Create an account")
    lobby.type("Email", "di+back@example.com")
    lobby.type("Name", "Di")
    lobby.type("Password", "a-password")
    lobby.click("Join")
    expect lobby.is_visible(asks_for_plain) and lobby.attribute("Email", "aria-invalid") == "true"
    expect not lobby.is_visible("Code")

    desk = signed_in("admin").open_tab("/people")
    desk.click("Invite someone")
    desk.type("Their name", "Ann")
    desk.type("Their email", "ann+2@example.com")
    desk.click("Invite")
    expect desk.is_visible(asks_for_plain)
      and desk.attribute("Their email", "aria-invalid") == "true"
  })
}

table Symbol | text: Str {
  letter     | "a"
  capital    | "B"
  digit      | "2"
  dash       | "-"
  plus       | "+"
}

test "joining and inviting refuse just the addresses that have a tag" (symbols: [Symbol; 3]) {
  set_time_limit(2m)
  play(() => {
    address = "{symbols.map(it => it.text).join("")}@example.com"
    for reply in [
      anonymous().post_call(Server.account.join("Ann", address, "a-password", none)),
      signed_in("admin").post_call(Server.people.invite("Ann", address, :employee)),
    ] {
      expect if symbols.has(:plus) { reply.contains(asks_for_plain) } else { reply.status() == 200 }
    }
  })
}
