// Scenes run the real main on a simulated network, disk and clock.
import server/scenarios
import ./account { joined }  // so that stet eval has it

// Starts the server and runs a scene.
pub fn play(scene: fn()) {
  settings: [Str] = [
    "ADMIN_EMAIL=admin@example.com",
    "ADMIN_PASSWORD=a-password",
    "OFFICE_DOMAIN=example.com",
    "SMTP={scenarios.mail_relay_address("smtp")}",
    "MAIL_FROM=app@example.com",
    "SITE_URL=https://app.example",
  ]

  scenarios.run(main, settings: settings, scene)
}

test "with no settings it starts, and whoever reads its log can join" with scenarios {
  scenarios.run(main, () => {
    joining = Server.account.join("Ann", "ann@example.com", "a-password", none)
    expect scenarios.anonymous().send(joining) succeeds
  })
}

test "with real mail and no domain, joining takes an invitation" with scenarios {
  settings: [Str] = [
    "SMTP={scenarios.mail_relay_address("smtp")}",
    "MAIL_FROM=app@example.com",
    "SITE_URL=https://app.example",
  ]

  scenarios.run(main, settings: settings, () => {
    joining = Server.account.join("Ann", "ann@example.com", "a-password", none)
    expect scenarios.anonymous().send(joining) fails e and e.kind is :forbidden
  })
}
