// The rules in NOTES.md, tried from outside the package on generated signals and settings.

import meters { Meter, Settings }
import random
import ./generators { any_quick_settings, any_signal }
import ./helpers { steady }

test "a peak is never below a sample within its hold time" (seed: u32) {
  var rng = random.new(seed)
  settings = any_quick_settings(edit rng)
  samples = any_signal(edit rng, 400)

  var meter = Meter.new(settings)
  for now, sample in samples {
    meter.feed_channel(0, [sample])
    peak = meter.reading(0).peak
    recent = samples[..now + 1].last_items(settings.peak_hold.ms() + 1)
    expect recent.all(held => held.is_nan() or peak >= F64(held).abs())
  }
}

test "the bar, the rms and the peak recover from any samples in time" (samples: List<F32>) {
  var meter = Meter.new(Settings { sample_rate: 2.0 })
  meter.feed(samples)
  meter.feed([F32.max_value(), F32.infinity(), F32.nan()])
  meter.feed(steady(0.5, 200))

  reading = meter.reading(0)
  expect reading.bar.is_near(0.5, 1e-9) and reading.rms.is_near(0.5, 1e-9) and reading.peak == 0.5
  expect reading.long_term is some(level) and level.is_finite()
}
