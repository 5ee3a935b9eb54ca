// Compares a meter's levels with slow ones that keep every sample. These are written from
// README.md and NOTES.md, and mustn't call the package.

import meters { Meter, Settings }
import random { Rng }
import ./helpers { steady }

fn magnitude(sample: F32) -> F64 {
  if sample.is_finite() { F64(sample).abs() } else { 0.0 }
}

fn mean(values: [F64]) -> F64 { values.sum() / F64(values.size) }

fn expect_follows(shown: F64, inputs: [F64], up: Duration, down: Duration, sample_rate: F64) {
  var value = 0.0, previous = 0.0
  for input in inputs {
    time = if input > value { up } else { down }
    gap_left = if time == 0s { 0.0 } else { (-1.0 / sample_rate / time.float_seconds()).exp() }
    previous = value
    value = input + (value - input) * gap_left
  }

  // After a steep fall, the previous value's rounding is large beside what's left. And a meter
  // drops to 0 once it has faded far below the square of any F32.
  expect shown.is_near(value, 1e-9 * value + 1e-14 * previous + 1e-180)
}

fn db(power: F64) -> F64 { 10.0 * power.log10() }

fn rms_from(powers: [F64], lowest_db: F64) -> F64 {
  mean(powers.filter(power => db(power) >= lowest_db)).sqrt()
}

// The least and the most that the long-term level may be.
fn long_term(powers: [F64], settings: Settings) -> (F64, F64)? {
  // Each rate here is a whole number, so this is exact.
  rate = settings.sample_rate.to_int() else panic("the rate is finite")
  length = (settings.stretch.micros() * rate).ceil_div(1_000_000)
  stretches = List.filled_by(powers.size / length, i => mean(powers[i * length..(i + 1) * length]))

  // A sample that's written as the same number as the floor is at the floor too.
  floor = max(settings.noise_floor, F64(F32(settings.noise_floor)))
  heard = stretches.filter(power => power.sqrt() > floor)
  if heard.is_empty() { return none }

  // The gate is judged to within 0.5 dB.
  gate_db = db(mean(heard)) - settings.gate_db
  (rms_from(heard, gate_db - 0.5), rms_from(heard, gate_db + 0.5))
}

fn expect_long_term(shown: F64?, powers: [F64], settings: Settings) {
  if long_term(powers, settings) is some((low, high)) {
    expect shown is some(level) and low * (1.0 - 1e-9) <= level <= high * (1.0 + 1e-9)
  } else {
    expect shown is none
  }
}

// Any number of microseconds, up to the length of `samples`.
fn any_time(edit rng: Rng, samples: Int, rate: Int) -> Duration {
  if rng.below(8) == 0 { 0s } else { rng.below(samples * 1_000_000 / rate) * 1us }
}

fn any_rate(edit rng: Rng) -> Int { [3, 1000, 44_100, 48_000, 2_000_000][rng.below(5)] }

fn any_settings_for_averages(edit rng: Rng, unit: F64) -> Settings {
  rate = any_rate(edit rng)
  Settings {
    sample_rate: F64(rate),
    attack: any_time(edit rng, 50, rate),
    release: any_time(edit rng, 500, rate),
    averaging: any_time(edit rng, 500, rate),
    stretch: any_time(edit rng, 30, rate) + 1us,
    noise_floor: unit * [0.0, 1e-5, 0.01][rng.below(3)],
    gate_db: 1.0 + 110.0 * rng.float().powi(2),
  }
}

// Noise at one loudness, anywhere in a range of 140 dB, with a few samples that aren't finite.
fn any_noise(edit rng: Rng, unit: F64) -> List<F32> {
  gain = if rng.below(8) == 0 { 0.0 } else { unit * F64(10.0).pow(-7.0 * rng.float()) }
  glitches = [F32.nan(), F32.infinity(), -F32.infinity()]
  List.filled_by(rng.below(60), _ => {
    if rng.below(40) == 0 { glitches[rng.below(3)] } else { F32(gain * (2.0 * rng.float() - 1.0)) }
  })
}

fn expect_averages_agree(seed: u32) {
  var rng = random.new(seed)
  unit = F64(10.0).powi(rng.below(61) - 30)
  settings = any_settings_for_averages(edit rng, unit)
  rate = settings.sample_rate

  var meter = Meter.new(settings), levels = List<F64>()
  for _ in 0..25 {
    block = any_noise(edit rng, unit)
    meter.feed(block)
    if rng.below(4) == 0 { meter.clear_overloads(0) }
    reading = meter.reading(0)

    levels += block.map(magnitude)
    powers = levels.map(level => level * level)
    expect_follows(reading.bar, levels, settings.attack, settings.release, rate)
    expect_follows(reading.rms.powi(2), powers, settings.averaging, settings.averaging, rate)
    expect_long_term(reading.long_term, powers, settings)
  }
}

test "the averages agree with slow ones, at any rate and in any unit" (seed: u32) {
  expect_averages_agree(seed)
}

test "the averages agree with slow ones when the gate is 127 dB under the loudest" {
  expect_averages_agree(2_028_806_105)
}

test "the averages agree with slow ones when the power falls by 100 dB in one sample" {
  expect_averages_agree(3_018_693_832)
}

test "a gate of any depth is judged to within 0.5 dB, over all of an F32's range" (seed: u32) {
  var rng = random.new(seed)
  gate_db = 1.0 + 1700.0 * rng.float().powi(2)
  settings = Settings { sample_rate: 1000.0, stretch: 1ms, gate_db }

  var meter = Meter.new(settings), powers = List<F64>()
  for _ in 0..40 {
    sample = F32(F64(10.0).pow(38.0 - 83.0 * rng.float()))
    meter.feed([sample])
    powers.push(magnitude(sample).powi(2))
    expect_long_term(meter.reading(0).long_term, powers, settings)
  }
}

test "the long-term level agrees with a slow one that forgets at each restart" (seed: u32) {
  var rng = random.new(seed)
  unit = F64(10.0).powi(rng.below(41) - 30)
  settings = any_settings_for_averages(edit rng, unit)

  var meter = Meter.new(settings)
  for _ in 0..4 {
    // One take may be louder than the next by more than the histogram's whole range.
    gain = F64(10.0).powi(rng.below(21))
    var powers = List<F64>()
    for _ in 0..rng.below(12) {
      block = any_noise(edit rng, unit * gain)
      meter.feed(block)
      powers += block.map(sample => magnitude(sample).powi(2))
      expect_long_term(meter.reading(0).long_term, powers, settings)
    }

    meter.restart_long_term(0)
  }
}

// The highest that any one sample would show by itself, if it were held for exactly `hold` more,
// and each one after those left `share_left` of it.
fn ideal_peak(samples: [F32], hold: Int, share_left: F64) -> F64 {
  var highest = 0.0
  for i, sample in samples {
    age = samples.size - 1 - i
    if age > hold {
      highest = max(highest, magnitude(sample) * share_left.powi(age - hold))
    } else if not sample.is_nan() {
      highest = max(highest, F64(sample).abs())
    }
  }

  highest
}

fn expect_ideal_peak(seed: u32) {
  var rng = random.new(seed)
  unit = F64(10.0).powi(rng.below(61) - 30)
  rate = any_rate(edit rng)
  settings = Settings {
    sample_rate: F64(rate),
    peak_hold: any_time(edit rng, 300, rate),
    peak_release: any_time(edit rng, 300, rate),
  }

  hold = (settings.peak_hold.micros() * rate).ceil_div(1_000_000)
  share_left = (-1.0 / F64(rate) / settings.peak_release.float_seconds()).exp()
  rounding = 1e-15

  var meter = Meter.new(settings), samples = List<F32>()
  for _ in 0..12 {
    // The pause lets a block's peaks run out their hold.
    block = any_noise(edit rng, unit) + steady(0.0, rng.below(2 * hold + 3))
    meter.feed(block)
    samples += block

    peak = meter.reading(0).peak
    expect peak >= ideal_peak(samples, hold, max(share_left - rounding, 0.0)) - 1e-180
    expect peak <= ideal_peak(samples, hold + hold / 32, share_left + rounding)
  }
}

test "each peak is held and then sinks, in any unit and whatever comes beside it" (seed: u32) {
  expect_ideal_peak(seed)
}

test "a peak is held and then sinks when its release is far shorter than a sample" {
  expect_ideal_peak(2_625_687_471)
}
