// How a peak is held, and how it then sinks.

import meters { Meter, Settings }
import random
import ./generators { any_quick_settings, any_signal }
import ./helpers { each_rate, left_over, mono, steady, time_a_click }

test "a click is held for the hold time, and then sinks by its own release" {
  var meter = Meter.new(Settings { ..mono, peak_hold: 50ms, peak_release: 200ms })
  meter.feed([-0.5])
  meter.feed(steady(0.0, 50))
  expect meter.reading(0).peak == 0.5

  meter.feed(steady(0.0, 200))
  expect meter.reading(0).peak.is_near(0.5 * 0.3679, 1e-4)
}

test "a peak keeps its hold and its release at any rate" {
  (sample_rate, per_80ms) = each_rate()
  var meter = Meter.new(Settings { sample_rate, peak_hold: 80ms, peak_release: 160ms })
  expect time_a_click(edit meter) is some(held) and per_80ms <= held <= per_80ms + per_80ms / 32

  // It has already sunk for one sample.
  meter.feed(steady(0.0, 2 * per_80ms - 1))
  expect meter.reading(0).peak.is_near(left_over, 1e-9)
}

test "a peak is never below a sample within its hold time" (seed: u32) {
  var rng = random.new(seed)
  settings = any_quick_settings(edit rng)
  samples = any_signal(edit rng, 400)

  var meter = Meter.new(settings)
  for now, sample in samples {
    meter.feed_channel(0, [sample])
    peak = meter.reading(0).peak
    recent = samples[..now + 1].last_items(settings.peak_hold.ms() + 1)
    expect recent.all(held => held.is_nan() or peak >= F64(held).abs())
  }
}
