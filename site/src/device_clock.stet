// The time on the device, which may be wrong, and be put right. It's behind a port so that a test
// can set it back.
pub port DeviceClock {
  now() -> Moment
}

pub data SystemClock {}

pub SystemClock is DeviceClock {
  fn now(self) -> Moment { Clock.now() }
}
