// The rules in NOTES.md, tried from outside the package on generated signals and settings.

import meters { Meter, Settings }
import random
import ./generators { any_blocks, any_quick_settings, any_signal }
import ./helpers { steady }

test "readings don't depend on the blocks" (seed: u32) {
  var rng = random.new(seed)
  settings = any_quick_settings(edit rng)
  samples = any_signal(edit rng, 700)

  var whole = Meter.new(settings), divided = Meter.new(settings)
  whole.feed(samples)
  for block in any_blocks(edit rng, samples) { divided.feed(block) }
  for channel in 0..settings.channels { expect divided.reading(channel) == whole.reading(channel) }
}

test "a channel reads as it would alone, whether it's interleaved or fed by itself" (seed: u32) {
  var rng = random.new(seed)
  settings = any_quick_settings(edit rng)
  signals = List.filled_by(settings.channels, _ => any_signal(edit rng, 300))

  var interleaved = Meter.new(settings), separate = Meter.new(settings)
  for i in 0..300 { interleaved.feed(signals.map(signal => signal[i])) }
  for channel, signal in signals {
    for block in any_blocks(edit rng, signal) { separate.feed_channel(channel, block) }
  }

  for channel, signal in signals {
    var alone = Meter.new(Settings { ..settings, channels: 1 })
    alone.feed(signal)
    expect interleaved.reading(channel) == alone.reading(0)
    expect separate.reading(channel) == alone.reading(0)
  }
}

test "each take's samples reach their own channels, wherever the last one was cut" (seed: u32) {
  var rng = random.new(seed)
  settings = any_quick_settings(edit rng)

  var meter = Meter.new(settings), separate = Meter.new(settings)
  for _ in 0..6 {
    samples = any_signal(edit rng, rng.below(60))
    for block in any_blocks(edit rng, samples) { meter.feed(block) }
    for i, sample in samples { separate.feed_channel(i % settings.channels, [sample]) }

    meter.start_frame()
    for channel in 0..settings.channels {
      expect meter.reading(channel) == separate.reading(channel)
      for number in 0..=separate.event_count(channel) {
        expect meter.event(channel, number) == separate.event(channel, number)
      }
    }
  }
}

test "a peak is never below a sample within its hold time" (seed: u32) {
  var rng = random.new(seed)
  settings = any_quick_settings(edit rng)
  samples = any_signal(edit rng, 400)

  var meter = Meter.new(settings)
  for now, sample in samples {
    meter.feed_channel(0, [sample])
    peak = meter.reading(0).peak
    recent = samples[..now + 1].last_items(settings.peak_hold.ms() + 1)
    expect recent.all(held => held.is_nan() or peak >= F64(held).abs())
  }
}

test "each run is counted once and stays latched, wherever the clears fall" (seed: u32) {
  var rng = random.new(seed)
  settings = any_quick_settings(edit rng)
  samples = any_signal(edit rng, 700)

  var meter = Meter.new(settings), cleared = 0
  for block in any_blocks(edit rng, samples) {
    was_latched = meter.reading(0).is_latched
    meter.feed_channel(0, block)
    reading = meter.reading(0)
    if was_latched or reading.overloads > 0 { expect reading.is_latched }
    if rng.below(3) == 0 {
      cleared += reading.overloads
      meter.clear_overloads(0)
    }
  }

  runs = samples.split_where(sample => -1.0 < sample < 1.0)
  expect cleared + meter.reading(0).overloads
    == runs.count(run => run.size >= settings.overload_run)
}

test "a restart gives a new meter's long-term level, and changes no other reading" (seed: u32) {
  var rng = random.new(seed)
  settings = any_quick_settings(edit rng)
  channel = rng.below(settings.channels)

  // `fresh` gets only the channel's samples since its last restart.
  var meter = Meter.new(settings), never_restarted = Meter.new(settings)
  var fresh = Meter.new(settings), dealt = 0
  for block in any_blocks(edit rng, any_signal(edit rng, 1500)) {
    if rng.below(3) == 0 {
      meter.restart_long_term(channel)
      fresh = Meter.new(settings)
    }

    meter.feed(block)
    never_restarted.feed(block)
    for sample in block {
      if dealt % settings.channels == channel { fresh.feed_channel(0, [sample]) }
      dealt += 1
    }

    for other in 0..settings.channels {
      var expected = never_restarted.reading(other)
      if other == channel { expected.long_term = fresh.reading(0).long_term }
      expect meter.reading(other) == expected
    }
  }
}

test "an end changes no reading but its own channel's later count of events" (seed: u32) {
  var rng = random.new(seed)
  settings = any_quick_settings(edit rng)
  channel = rng.below(settings.channels)

  var meter = Meter.new(settings), never_ended = Meter.new(settings)
  for block in any_blocks(edit rng, any_signal(edit rng, 1500)) {
    if rng.below(2) == 0 {
      before = meter.reading(channel)
      meter.end_event(channel)
      expect meter.reading(channel) == before
    }

    meter.feed(block)
    never_ended.feed(block)
    for other in 0..settings.channels {
      var expected = never_ended.reading(other)
      if other == channel { expected.events = meter.event_count(channel) }
      expect meter.reading(other) == expected
    }
  }
}

test "the bar, the rms and the peak recover from any samples in time" (samples: List<F32>) {
  var meter = Meter.new(Settings { sample_rate: 2.0 })
  meter.feed(samples)
  meter.feed([F32.max_value(), F32.infinity(), F32.nan()])
  meter.feed(steady(0.5, 200))

  reading = meter.reading(0)
  expect reading.bar.is_near(0.5, 1e-9) and reading.rms.is_near(0.5, 1e-9) and reading.peak == 0.5
  expect reading.long_term is some(level) and level.is_finite()
}
