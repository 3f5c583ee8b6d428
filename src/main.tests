// Scenes run the real main on a simulated network, disk and clock. Their helpers are in testing/.
import server/scenarios
import ./testing/cast { joined }  // so that stet eval has it

// Starts the server, with Sam as its admin, and runs a scene.
pub fn play(scene: fn()) {
  play_with(["MAIL_FROM=app@example.com", "SITE_URL=https://app.example"], scene)
}

// The same, with these settings for mail beside the relay's address.
pub fn play_with(mail_settings: [Text], scene: fn()) {
  settings: List<Text> = [
    "ADMIN_EMAIL=sam@example.com",
    "ADMIN_PASSWORD=a-password",
    "SMTP={scenarios.mail_relay_address("smtp")}",
  ] + mail_settings

  scenarios.run(main, settings: settings.map(it => it[..]), scene)
}
