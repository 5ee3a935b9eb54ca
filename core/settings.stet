// What a user chooses about a meter, and which choices are refused.

// A time constant is how long a reading takes to cover 63% of a step. With 0s it jumps at once.
pub data Settings {
  // Samples per second, in each channel.
  sample_rate: F64,
  channels: Int = 1,
  // The bar's time constants, on the way up and on the way down.
  attack: Duration = 10ms,
  release: Duration = 300ms,
  // The time constant of the average power.
  averaging: Duration = 300ms,
}

// Names the setting that was refused.
pub table InvalidSetting | requirement: Str {
  sample_rate            | "finite and above 0"
  channels               | "at least 1"
  attack                 | "at least 0s"
  release                | "at least 0s"
  averaging              | "at least 0s"
}

InvalidSetting is Shown {
  fn text(self) -> Text { "{@name} must be {@requirement}" }
}

internal fn Settings.check(self) fails InvalidSetting {
  if not (@sample_rate.is_finite() and @sample_rate > 0.0) { fail :sample_rate }
  if @channels < 1 { fail :channels }
  if @attack < 0s { fail :attack }
  if @release < 0s { fail :release }
  if @averaging < 0s { fail :averaging }
}
