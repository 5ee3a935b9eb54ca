// Each time in the settings, measured through a whole meter, from a slow sensor's rate to beyond
// audio's. The sample counts are worked out here, and never by the package.

import meters { Meter, Settings }
import ./helpers { expect_first_stretch, steady, time_a_click }

// What's left of a step after one time constant, which is 1/e.
const left_over = 0.36787944117144233

// A sample rate, and how many samples it has in 80ms.
fn each_rate() -> (F64, Size) {
  each((37.5, 3), (1000.0, 80), (44_100.0, 3528), (48_000.0, 3840), (192_000.0, 15_360))
}

test "the bar keeps its attack and release at any rate" {
  (sample_rate, per_80ms) = each_rate()
  var meter = Meter.new(Settings { sample_rate, attack: 80ms, release: 160ms })
  meter.feed(steady(-1.0, per_80ms))
  expect meter.reading(0).bar.is_near(1.0 - left_over, 1e-9)

  meter.feed(steady(0.0, 2 * per_80ms))
  expect meter.reading(0).bar.is_near((1.0 - left_over) * left_over, 1e-9)
}

test "power rises and falls by the averaging time at any rate" {
  (sample_rate, per_80ms) = each_rate()
  var meter = Meter.new(Settings { sample_rate, averaging: 80ms })
  meter.feed(steady(2.0, per_80ms))
  expect meter.reading(0).rms.powi(2).is_near(4.0 * (1.0 - left_over), 1e-9)

  meter.feed(steady(0.0, per_80ms))
  expect meter.reading(0).rms.powi(2).is_near(4.0 * (1.0 - left_over) * left_over, 1e-9)
}

test "a peak keeps its hold and its release at any rate" {
  (sample_rate, per_80ms) = each_rate()
  var meter = Meter.new(Settings { sample_rate, peak_hold: 80ms, peak_release: 160ms })
  expect time_a_click(edit meter) is some(held) and per_80ms <= held <= per_80ms + per_80ms / 32

  // It has already sunk for one sample.
  meter.feed(steady(0.0, 2 * per_80ms - 1))
  expect meter.reading(0).peak.is_near(left_over, 1e-9)
}

test "a stretch keeps its length at any rate" {
  (sample_rate, per_80ms) = each_rate()
  expect_first_stretch(Meter.new(Settings { sample_rate, stretch: 400ms }), 0.5, 5 * per_80ms)
}
