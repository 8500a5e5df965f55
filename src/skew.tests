// Helpers for a scene whose devices disagree with the server about the time. Its file needs
// `with Skew = FakeSkew {}`.
import server/scenarios { move_clock }
import ./main

// How far the server's clock is ahead of the players' devices.
pub port Skew {
  ahead() -> Duration
  add(more: Duration)
}

pub shared type FakeSkew { pub total: Duration = 0s }

pub FakeSkew is Skew {
  fn ahead(self) -> Duration { @total }

  fn add(edit self, more: Duration) { @total += more }
}

shared type SkewedClock {}

SkewedClock is Clock {
  forward monotonic, monotonic_micros

  fn now(self) -> Moment { Clock.now() + Skew.ahead() }
}

// Runs a scene in which the server's clock starts this far ahead of the players' devices.
pub fn play_with_skew(ahead: Duration, scene: fn()) {
  Skew.add(ahead)
  scenarios.run(() => {
    with Clock = SkewedClock {} { main.main() }
  }, scene)
}

// Puts every device's clock forward, and leaves the server's as it is.
pub fn move_devices(by: Duration) {
  Skew.add(-by)
  move_clock(by)
}
