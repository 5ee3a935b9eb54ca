// The rules in NOTES.md, tried from outside the package on generated signals and settings.

import meters { Meter, Settings }
import random
import ./generators { any_blocks, any_quick_settings, any_signal }
import ./helpers { steady }

test "a peak is never below a sample within its hold time" (seed: u32) {
  var rng = random.new(seed)
  settings = any_quick_settings(edit rng)
  samples = any_signal(edit rng, 400)

  var meter = Meter.new(settings)
  for now, sample in samples {
    meter.feed_channel(0, [sample])
    peak = meter.reading(0).peak
    recent = samples[..now + 1].last_items(settings.peak_hold.ms() + 1)
    expect recent.all(held => held.is_nan() or peak >= F64(held).abs())
  }
}

test "each run is counted once and stays latched, wherever the clears fall" (seed: u32) {
  var rng = random.new(seed)
  settings = any_quick_settings(edit rng)
  samples = any_signal(edit rng, 700)

  var meter = Meter.new(settings), cleared = 0
  for block in any_blocks(edit rng, samples) {
    was_latched = meter.reading(0).is_latched
    meter.feed_channel(0, block)
    reading = meter.reading(0)
    if was_latched or reading.overloads > 0 { expect reading.is_latched }
    if rng.below(3) == 0 {
      cleared += reading.overloads
      meter.clear_overloads(0)
    }
  }

  runs = samples.split_where(sample => -1.0 < sample < 1.0)
  expect cleared + meter.reading(0).overloads
    == runs.count(run => run.size >= settings.overload_run)
}

test "an end changes no reading but its own channel's later count of events" (seed: u32) {
  var rng = random.new(seed)
  settings = any_quick_settings(edit rng)
  channel = rng.below(settings.channels)

  var meter = Meter.new(settings), never_ended = Meter.new(settings)
  for block in any_blocks(edit rng, any_signal(edit rng, 1500)) {
    if rng.below(2) == 0 {
      before = meter.reading(channel)
      meter.end_event(channel)
      expect meter.reading(channel) == before
    }

    meter.feed(block)
    never_ended.feed(block)
    for other in 0..settings.channels {
      var expected = never_ended.reading(other)
      if other == channel { expected.events = meter.event_count(channel) }
      expect meter.reading(other) == expected
    }
  }
}

test "the bar, the rms and the peak recover from any samples in time" (samples: List<F32>) {
  var meter = Meter.new(Settings { sample_rate: 2.0 })
  meter.feed(samples)
  meter.feed([F32.max_value(), F32.infinity(), F32.nan()])
  meter.feed(steady(0.5, 200))

  reading = meter.reading(0)
  expect reading.bar.is_near(0.5, 1e-9) and reading.rms.is_near(0.5, 1e-9) and reading.peak == 0.5
  expect reading.long_term is some(level) and level.is_finite()
}
