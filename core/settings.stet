// What a user chooses about a meter, and which choices are refused.

const max_channels = 65_535
const max_events_kept = 256

// A rate such as 1.1 is rounded to an F64, and so is each of the three steps that turn a time into
// samples. Together they add less than this share to a whole number of samples.
const time_margin = 5e-16

// A time constant is how long a reading takes to cover 63% of a step. With 0s it jumps at once.
pub data Settings {
  // Samples per second, in each channel.
  sample_rate: F64,
  channels: Int = 1,
  // The bar's time constants, on the way up and on the way down.
  attack: Duration = 10ms,
  release: Duration = 300ms,
  // The time constant of the average power.
  averaging: Duration = 300ms,
  // How long a peak is held, and the time constant with which it then sinks.
  peak_hold: Duration = 1.5s,
  peak_release: Duration = 500ms,
  // A sample is overloaded if its magnitude is at least this, or if it's a NaN.
  overload_level: F32 = 1.0,
  // How many overloaded samples in a row it takes to make an overload.
  overload_run: Int = 1,
  // The long-term level keeps or leaves out stretches of this length.
  stretch: Duration = 400ms,
  // It leaves out a stretch whose rms is no more than this. A sample that's written as the same
  // number is at the floor too.
  noise_floor: F64 = 0.0,
  // Of the others, it leaves out those that are more than this far below their mean power.
  gate_db: F64 = 10.0,
  // A run of overloaded samples joins the latest event if no more than this lies between them.
  event_gap: Duration = 100ms,
  // How many of its latest events each channel keeps.
  events_kept: Int = 16,
}

// Names the setting that was refused.
pub table InvalidSetting | requirement: Str {
  sample_rate            | "finite and above 0"
  channels               | "from 1 to {max_channels}"
  attack                 | "at least 0s"
  release                | "at least 0s"
  averaging              | "at least 0s"
  peak_hold              | "at least 0s, and at most 2^56 samples"
  peak_release           | "at least 0s"
  overload_level         | "above 0"
  overload_run           | "at least 1"
  stretch                | "above 0s, and at most 2^56 samples"
  noise_floor            | "finite and at least 0"
  gate_db                | "at least 0"
  event_gap              | "at least 0s, and at most 2^56 samples"
  events_kept            | "from 1 to {max_events_kept}"
}

InvalidSetting is Shown {
  fn text(self) -> Text { "{@name} must be {@requirement}" }
}

// The times that are counted in whole samples.
internal data SampleCounts { peak_hold: Size, stretch: Size, event_gap: Size }

// Refuses the first bad setting, or else returns what the times come to in samples. No other code
// refuses a setting, so the order here decides which of several bad ones is named.
internal fn Settings.check(self) -> SampleCounts fails InvalidSetting {
  // This comes first, so that a bad count is named even if the rest of its header is damaged too.
  if not (1 <= @channels <= max_channels) { fail :channels }
  if not (@sample_rate.is_finite() and @sample_rate > 0.0) { fail :sample_rate }
  if @attack < 0s { fail :attack }
  if @release < 0s { fail :release }
  if @averaging < 0s { fail :averaging }
  if @peak_release < 0s { fail :peak_release }
  if @overload_level.is_nan() or @overload_level <= 0.0 { fail :overload_level }
  if @overload_run < 1 { fail :overload_run }
  if not (@noise_floor.is_finite() and @noise_floor >= 0.0) { fail :noise_floor }
  if @gate_db.is_nan() or @gate_db < 0.0 { fail :gate_db }
  if not (1 <= @events_kept <= max_events_kept) { fail :events_kept }

  peak_hold = @samples_in(@peak_hold) else fail :peak_hold
  stretch = @samples_in(@stretch) else fail :stretch
  if stretch == 0 { fail :stretch }
  event_gap = @samples_in(@event_gap) else fail :event_gap

  SampleCounts { peak_hold, stretch, event_gap }
}

// Returns how many samples it takes to cover `time`, or none if it's negative or too long.
fn Settings.samples_in(self, time: Duration) -> Size? {
  require @sample_rate.is_finite(), @sample_rate > 0.0

  claim (result is not none) == is_countable(time, @sample_rate)
  claim if result is some(count) { is_rounded_up(count, time, @sample_rate) }

  if time < 0s { return none }
  if time == 0s { return 0 }

  samples = F64(time.micros()) * @sample_rate / 1e6
  prove every whole in 1..=100_000_000_000 {
    if comes_to(whole, time, @sample_rate) { round_up(samples) == whole }
  } by {
    if comes_to(whole, time, @sample_rate) { whole_stays_whole(samples, whole) }
  }

  round_up(samples)
}

// Rounds up to whole samples, unless the excess is so small that the floats could have caused it.
fn round_up(samples: F64) -> Size? {
  // At a tiny rate a time can underflow to 0, but it still takes a sample.
  if samples < 1.0 { return 1 }

  whole = try samples.to_int(1, 1 << 56)
  Size.of(if samples - F64(whole) <= F64(whole) * time_margin { whole } else { whole + 1 })
}

proof fn whole_stays_whole(samples: F64, count: Int) {
  require 1 <= count <= 100_000_000_000, (samples - F64(count)).abs() <= F64(count) * time_margin

  claim round_up(samples) == count

  prove F64(count) - 0.25 <= samples <= F64(count) + 0.25

  if samples.to_int(1, 1 << 56) is some(whole) {
    prove count - 1 <= whole <= count
    if whole < count { prove samples - F64(whole) >= 0.5 }
  }
}

// The claims are written in terms of these definitions, which call none of the code above.

// Whether one setting meets its requirement. A NaN never does.
pub spec fn Settings.meets(self, setting: InvalidSetting) -> Bool {
  match setting {
    :sample_rate => 0.0 < @sample_rate < F64.infinity()
    :channels => 1 <= @channels <= 65_535
    :attack => @attack >= 0s
    :release => @release >= 0s
    :averaging => @averaging >= 0s
    :peak_hold => is_countable(@peak_hold, @sample_rate)
    :peak_release => @peak_release >= 0s
    :overload_level => @overload_level > 0.0
    :overload_run => @overload_run >= 1
    :stretch => @stretch > 0s and is_countable(@stretch, @sample_rate)
    :noise_floor => 0.0 <= @noise_floor < F64.infinity()
    :gate_db => @gate_db >= 0.0
    :event_gap => is_countable(@event_gap, @sample_rate)
    :events_kept => 1 <= @events_kept <= 256
  }
}

spec fn is_countable(time: Duration, sample_rate: F64) -> Bool {
  time >= 0s and F64(time.micros()) * sample_rate / 1e6 <= F64(1 << 56)
}

// Whether `count` is a time rounded up to whole samples. The margin is for the floats' rounding,
// but a time that comes to a whole number gets none.
pub spec fn is_rounded_up(count: Size, time: Duration, sample_rate: F64) -> Bool {
  exact = time.float_seconds() * sample_rate
  (count > 0) == (time > 0s)
    and exact * (1.0 - 1e-14) <= F64(count) <= (exact + 1.0) * (1.0 + 1e-14)
    and every whole in 1..=100_000_000_000 {
      if comes_to(whole, time, sample_rate) { count == whole }
    }
}

// Whether `sample_rate` is the F64 nearest to the rate at which `time` is just `count` samples. Up
// to 10^11 samples and 285 years, only the division rounds.
spec fn comes_to(count: Int, time: Duration, sample_rate: F64) -> Bool {
  time > 0s and sample_rate == F64(count) * 1e6 / F64(time.micros())
}
