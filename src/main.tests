// Scenes run the real main on a simulated network, disk and clock. Only this file can see `main`,
// so these two helpers are here. All the others that tests share are in testing/.
import server/scenarios

// allow(unread): This is here so that `stet eval src/main.stet` has it.
import ./testing/accounts

// Starts the server and runs a scene.
pub fn play(scene: fn()) { play_in("UTC0", scene) }

pub fn play_in(time_zone: Str, files: [(Str, [u8])] = [], scene: fn()) {
  settings: [Str] = [
    "TZ={time_zone}",
    "ADMIN_EMAIL=admin@example.com",
    "ADMIN_PASSWORD=a-password",
    "SMTP={scenarios.mail_relay_address("smtp")}",
    "MAIL_FROM=app@example.com",
    "SITE_URL=https://app.example",
  ]

  scenarios.run(main, settings: settings, files: files, scene)
}
