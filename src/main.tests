// Scenes run the real main on a simulated network, disk and clock.
import server/scenarios
import ../share/joining { anyone_may_join }
import ./account
import ./sample { sample_firm }  // so that stet eval has it

// Starts the server and runs a scene. Put any settings that the server needs here, as in "LIMIT=5".
pub fn play(scene: fn()) {
  settings: [Str] = [
    "ADMIN_EMAIL=manager@example.com",
    "ADMIN_PASSWORD=a-password",
    "SMTP={scenarios.mail_relay_address("smtp")}",
    "MAIL_FROM=app@example.com",
    "SITE_URL=https://app.example",
  ]

  scenarios.run(main, settings: settings, scene)
}

// For a scene about someone who waits to be let in. If joining is by invitation only, this checks
// instead that nobody can.
pub fn play_with_newcomers(scene: fn()) {
  if anyone_may_join { return play(scene) }
  play(() => {
    joining = Server.account.join("Ann", "ann@example.com", "a-password", none)
    expect scenarios.anonymous().send(joining) fails e and e.kind is :forbidden
  })
}
