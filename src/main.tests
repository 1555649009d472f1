// Scenes run the real main on a simulated network, disk and clock.
import server/scenarios { kill, start, wait }
import ./fleet { crewed_petrel }  // so that stet eval has it
import ./sample { sample_firm }   // so that stet eval has it

// Starts the server and runs a scene. Put any settings that the server needs here, as in "LIMIT=5".
pub fn play(scene: fn()) {
  settings: [Str] = [
    "ADMIN_EMAIL=manager@example.com",
    "ADMIN_PASSWORD=a-password",
    "SMTP={scenarios.mail_relay_address("smtp")}",
    "MAIL_FROM=app@example.com",
    "SITE_URL=https://app.example",
  ]

  scenarios.run(main, settings: settings, scene)
}

// Kills the server, and starts it again on what it had saved.
pub fn restart() {
  kill()
  start([])
}

// A scene starts on 1 March, and this waits so many days.
pub fn wait_days(count: Int) { wait(24h * count) }
