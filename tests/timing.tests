// Each time in the settings, measured through a whole meter, from a slow sensor's rate to beyond
// audio's. The sample counts are worked out here, and never by the package.

import meters { Meter, Settings }
import random
import ./helpers { expect_first_stretch, steady }

// What's left of a step after one time constant, which is 1/e.
const left_over = 0.36787944117144233

// A sample rate, and how many samples it has in 80ms.
fn each_rate() -> (F64, Size) {
  each((37.5, 3), (1000.0, 80), (44_100.0, 3528), (48_000.0, 3840), (192_000.0, 15_360))
}

// Feeds a click and then silence, until the peak first sinks. It returns how many silent samples
// the click was held through, and gives up at a million.
fn time_a_click(edit meter: Meter) -> Int? {
  meter.feed([1.0])
  for held in 0..1_000_000 {
    meter.feed([0.0])
    if meter.reading(0).peak < 1.0 { return held }
  }

  none
}

test "the bar keeps its attack and release at any rate" {
  (sample_rate, per_80ms) = each_rate()
  var meter = Meter.new(Settings { sample_rate, attack: 80ms, release: 160ms })
  meter.feed(steady(-1.0, per_80ms))
  expect meter.reading(0).bar.is_near(1.0 - left_over, 1e-9)

  meter.feed(steady(0.0, 2 * per_80ms))
  expect meter.reading(0).bar.is_near((1.0 - left_over) * left_over, 1e-9)
}

test "power rises and falls by the averaging time at any rate" {
  (sample_rate, per_80ms) = each_rate()
  var meter = Meter.new(Settings { sample_rate, averaging: 80ms })
  meter.feed(steady(2.0, per_80ms))
  expect meter.reading(0).rms.powi(2).is_near(4.0 * (1.0 - left_over), 1e-9)

  meter.feed(steady(0.0, per_80ms))
  expect meter.reading(0).rms.powi(2).is_near(4.0 * (1.0 - left_over) * left_over, 1e-9)
}

test "a peak keeps its hold and its release at any rate" {
  (sample_rate, per_80ms) = each_rate()
  var meter = Meter.new(Settings { sample_rate, peak_hold: 80ms, peak_release: 160ms })
  expect time_a_click(edit meter) is some(held) and per_80ms <= held <= per_80ms + per_80ms / 32

  // It has already sunk for one sample.
  meter.feed(steady(0.0, 2 * per_80ms - 1))
  expect meter.reading(0).peak.is_near(left_over, 1e-9)
}

test "a stretch keeps its length at any rate" {
  (sample_rate, per_80ms) = each_rate()
  expect_first_stretch(Meter.new(Settings { sample_rate, stretch: 400ms }), 0.5, 5 * per_80ms)
}

test "a hold and a stretch are rounded up to whole samples, to the microsecond" {
  // A hold of under 32 samples can't run over.
  (sample_rate, time, samples) = each(
    (48_000.0, 1us, 1),
    (48_000.0, 500us, 24),
    (48_000.0, 501us, 25),
    (8000.0, 2900us, 24),
    (1000.0, 20_001us, 21),
    (100.0, 70ms, 7),  // In floats, 0.07 * 100 is a little over 7.
    (0.25, 1m, 15),
    (5e-324, 1ms, 1),
  )

  settings = Settings { sample_rate, peak_hold: time, stretch: time }
  var meter = Meter.new(settings)
  expect time_a_click(edit meter) == samples
  expect_first_stretch(Meter.new(settings), 0.5, samples)
}

test "a stretch that's a whole number of samples at the rate as written is that many" {
  expect_first_stretch(Meter.new(Settings { sample_rate: 1.1, stretch: 100s }), 0.5, 110)
  expect_first_stretch(Meter.new(Settings { sample_rate: 0.07, stretch: 100s }), 0.5, 7)
  expect_first_stretch(Meter.new(Settings { sample_rate: 1.1, stretch: 100s + 1us }), 0.5, 111)
}

test "so is a hold" {
  var meter = Meter.new(Settings { sample_rate: 0.07, peak_hold: 100s, peak_release: 0s })
  meter.feed([0.5])
  meter.feed(steady(0.0, 7))
  expect meter.reading(0).peak == 0.5

  meter.feed([0.0])
  expect meter.reading(0).peak == 0.0
}

// How many events there are in two clicks with this many samples between them.
fn events_across(settings: Settings, samples: Size) -> Int {
  var meter = Meter.new(settings)
  meter.feed([2.0])
  meter.feed(steady(0.0, samples))
  meter.feed([2.0])
  meter.event_count(0)
}

fn expect_lasts(time: Duration, sample_rate: F64, samples: Size) {
  settings = Settings { sample_rate, peak_hold: time, stretch: time, event_gap: time }
  var meter = Meter.new(settings)
  expect time_a_click(edit meter) is some(held) and samples <= held <= samples + samples / 32
  expect_first_stretch(Meter.new(settings), 0.5, samples)
  expect events_across(settings, samples) == 1 and events_across(settings, samples + 1) == 2
}

test "at any rate a whole number of samples is that many, and other times round up" (seed: u32) {
  var rng = random.new(seed)
  for _ in 0..20 {
    // The rate is a decimal such as 0.07, or a fraction such as 5.0 / 3.0.
    samples = 1 + rng.below(200)
    seconds = if rng.below(2) == 0 { Int(10).pow(rng.below(8)) } else { 1 + rng.below(3600) }
    sample_rate = F64(samples) / F64(seconds)

    times = 1 + rng.below(10)
    time = times * seconds * 1s
    expect_lasts(time - 1us, sample_rate, times * samples)
    expect_lasts(time, sample_rate, times * samples)
    expect_lasts(time + 1us, sample_rate, times * samples + 1)
  }
}
