// Scenes run the real main on a simulated network, disk and clock.
import server/scenarios
import ./neighbors { neighbors }  // so that stet eval has it

// Starts a forum that has one admin and can send mail, and runs a scene on it.
pub fn play(scene: fn()) {
  settings: [Str] = [
    "ADMIN_EMAIL=admin@example.com",
    "ADMIN_PASSWORD=a-password",
    "SMTP={scenarios.mail_relay_address("smtp")}",
    "MAIL_FROM=app@example.com",
    "SITE_URL=https://app.example",
  ]

  scenarios.run(main, settings: settings, scene)
}
