// Scenes run the real main on a simulated network, disk and clock.
import error
import server/scenarios
import ./account { joined }  // so that stet eval has it

// Starts the server and runs a scene.
pub fn play(scene: fn()) {
  play_after(() => {}, scene)
}

// `prepare` runs on the server's machine before each start.
pub fn play_after(
  prepare: concurrent fn() fails error.Error | settings.Invalid,
  autostart: Bool = true,
  scene: fn(),
) {
  settings: [Str] = [
    "ADMIN_EMAIL=admin@example.com",
    "ADMIN_PASSWORD=a-password",
    "OFFICE_DOMAIN=example.com",
    "SMTP={scenarios.mail_relay_address("smtp")}",
    "MAIL_FROM=app@example.com",
    "SITE_URL=https://app.example",
  ]

  scenarios.run(
    () => {
      prepare()
      main()
    },
    autostart: autostart,
    settings: settings,
    scene,
  )
}

test "with no settings it starts, and whoever reads its log can join" with scenarios {
  scenarios.run(main, () => {
    joining = Server.account.join("Ann", "ann@example.com", "a-password", none)
    expect scenarios.anonymous().send(joining) succeeds
    expect_tag_is_refused()
  })
}

test "with real mail and no domain, joining takes an invitation" with scenarios {
  settings: [Str] = [
    "SMTP={scenarios.mail_relay_address("smtp")}",
    "MAIL_FROM=app@example.com",
    "SITE_URL=https://app.example",
  ]

  scenarios.run(main, settings: settings, () => {
    joining = Server.account.join("Ann", "ann@example.com", "a-password", none)
    expect scenarios.anonymous().send(joining) fails e and e.kind is :forbidden
    expect_tag_is_refused()
  })
}

fn expect_tag_is_refused() {
  joining = Server.account.join("Ann", "ann+2@example.com", "a-password", none)
  expect scenarios.anonymous().send(joining) fails e
    and e.field == "email"
    and e.message.contains("plain address")
}

test "the first admin's address may have a tag" with scenarios {
  settings: [Str] = ["ADMIN_EMAIL=it+lunch@example.com", "ADMIN_PASSWORD=a-password"]
  scenarios.run(main, settings: settings, () => {
    expect account.signed_in("it+lunch").send(Server.account.me()).is_admin
  })
}
