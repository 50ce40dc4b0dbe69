// Scenes run the real main on a simulated network, disk and clock.
import server/scenarios
import ./account { joined }  // so that stet eval has it

// Starts the server and runs a scene.
pub fn play(scene: fn()) {
  play_with(() => {}, scene)
}

// The same, but `before_start` runs each time that the server is about to start. Put any settings
// that the server needs here, as in "LIMIT=5".
pub fn play_with(before_start: fn(), scene: fn()) {
  settings: [Str] = [
    "ADMIN_EMAIL=coordinator@example.com",
    "ADMIN_PASSWORD=a-password",
    "SMTP={scenarios.mail_relay_address("smtp")}",
    "MAIL_FROM=app@example.com",
    "SITE_URL=https://app.example",
  ]

  scenarios.run(() => {
    before_start()
    main()
  }, settings: settings, scene)
}
