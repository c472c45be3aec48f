// Scenes run the real main on a simulated network, disk and clock.
import server/scenarios
import ./account { joined }  // so that stet eval has it

// Starts the server and runs a scene.
pub fn play(scene: fn()) { scenarios.run(main, settings: mail_settings(), scene) }

// The same, with every device's clock this far ahead of the server's. They share the test's clock,
// so it's the server's that is moved.
pub fn play_with_devices_ahead(by: Duration, scene: fn()) {
  scenarios.run(() => {
    with Clock = SlowClock { by } { main() }
  }, settings: mail_settings(), scene)
}

fn mail_settings() -> List<Text> {
  [
    "SMTP={scenarios.mail_relay_address("smtp")}",
    "MAIL_FROM=app@example.com",
    "SITE_URL=https://app.example",
  ]
}

shared type SlowClock { by: Duration }

SlowClock is Clock {
  fn now(self) -> Moment { Clock.now() - @by }
  fn monotonic(self) -> MonotonicTime { Clock.monotonic() }
  fn monotonic_micros(self) -> Int { Clock.monotonic_micros() }
}
