// The rules in NOTES.md, tried from outside the package on generated signals and settings.

import meters { Meter, Settings }
import random { Rng }
import ./helpers { mono, steady }

// Each time is short enough to pass often in a test.
fn any_quick_settings(edit rng: Rng) -> Settings {
  Settings {
    ..mono,
    channels: 1 + rng.below(3),
    attack: rng.below(5) * 1ms,
    release: rng.below(50) * 1ms,
    averaging: rng.below(50) * 1ms,
    peak_hold: rng.below(150) * 1ms,
    peak_release: rng.below(5) * 1ms,
    overload_run: 1 + rng.below(3),
    stretch: (1 + rng.below(20)) * 1ms,
  }
}

// Noise whose loudness jumps about, with a few samples from a broken sensor.
fn any_signal(edit rng: Rng, size: Size) -> List<F32> {
  glitches = [F32.nan(), F32.infinity(), F32.max_value(), F32.from_bits(1), -1.0, -0.0]
  var samples = List<F32>(), gain = 1.0
  for _ in 0..size {
    if rng.below(30) == 0 { gain = [0.0, 0.01, 1.0, 3.0][rng.below(4)] }
    noise = F32(gain * (2.0 * rng.float() - 1.0))
    samples.push(if rng.below(150) == 0 { glitches[rng.below(glitches.size)] } else { noise })
  }

  samples
}

// Divides samples into blocks, some of them tiny or empty.
fn any_blocks(edit rng: Rng, samples: [F32]) -> List<List<F32>> {
  var blocks = List<List<F32>>(), at = 0
  while at < samples.size {
    longest = if rng.below(2) == 0 { 3 } else { 200 }
    end = min(at + rng.below(longest), samples.size)
    blocks.push(copy samples[at..end])
    at = end
  }

  blocks
}

test "readings don't depend on the blocks" (seed: u32) {
  var rng = random.new(seed)
  settings = any_quick_settings(edit rng)
  samples = any_signal(edit rng, 700)

  var whole = Meter.new(settings), divided = Meter.new(settings)
  whole.feed(samples)
  for block in any_blocks(edit rng, samples) { divided.feed(block) }
  for channel in 0..settings.channels { expect divided.reading(channel) == whole.reading(channel) }
}

test "a channel reads as it would alone, whether it's interleaved or fed by itself" (seed: u32) {
  var rng = random.new(seed)
  settings = any_quick_settings(edit rng)
  signals = List.filled_by(settings.channels, _ => any_signal(edit rng, 300))

  var interleaved = Meter.new(settings), separate = Meter.new(settings)
  for i in 0..300 { interleaved.feed(signals.map(signal => signal[i])) }
  for channel, signal in signals {
    for block in any_blocks(edit rng, signal) { separate.feed_channel(channel, block) }
  }

  for channel, signal in signals {
    var alone = Meter.new(Settings { ..settings, channels: 1 })
    alone.feed(signal)
    expect interleaved.reading(channel) == alone.reading(0)
    expect separate.reading(channel) == alone.reading(0)
  }
}

test "each take's samples reach their own channels, wherever the last one was cut" (seed: u32) {
  var rng = random.new(seed)
  settings = any_quick_settings(edit rng)

  var meter = Meter.new(settings), separate = Meter.new(settings)
  for _ in 0..6 {
    samples = any_signal(edit rng, rng.below(60))
    for block in any_blocks(edit rng, samples) { meter.feed(block) }
    for i, sample in samples { separate.feed_channel(i % settings.channels, [sample]) }

    meter.start_frame()
    for channel in 0..settings.channels {
      expect meter.reading(channel) == separate.reading(channel)
      for number in 0..=separate.event_count(channel) {
        expect meter.event(channel, number) == separate.event(channel, number)
      }
    }
  }
}

test "a peak is never below a sample within its hold time" (seed: u32) {
  var rng = random.new(seed)
  settings = any_quick_settings(edit rng)
  samples = any_signal(edit rng, 400)

  var meter = Meter.new(settings)
  for now, sample in samples {
    meter.feed_channel(0, [sample])
    peak = meter.reading(0).peak
    recent = samples[..now + 1].last_items(settings.peak_hold.ms() + 1)
    expect recent.all(held => held.is_nan() or peak >= F64(held).abs())
  }
}

test "each run is counted once and stays latched, wherever the clears fall" (seed: u32) {
  var rng = random.new(seed)
  settings = any_quick_settings(edit rng)
  samples = any_signal(edit rng, 700)

  var meter = Meter.new(settings), cleared = 0
  for block in any_blocks(edit rng, samples) {
    was_latched = meter.reading(0).is_latched
    meter.feed_channel(0, block)
    reading = meter.reading(0)
    if was_latched or reading.overloads > 0 { expect reading.is_latched }
    if rng.below(3) == 0 {
      cleared += reading.overloads
      meter.clear_overloads(0)
    }
  }

  runs = samples.split_where(sample => -1.0 < sample < 1.0)
  expect cleared + meter.reading(0).overloads
    == runs.count(run => run.size >= settings.overload_run)
}

test "a restart gives a new meter's long-term level, and changes no other reading" (seed: u32) {
  var rng = random.new(seed)
  settings = any_quick_settings(edit rng)
  channel = rng.below(settings.channels)

  // `fresh` gets only the channel's samples since its last restart.
  var meter = Meter.new(settings), never_restarted = Meter.new(settings)
  var fresh = Meter.new(settings), dealt = 0
  for block in any_blocks(edit rng, any_signal(edit rng, 1500)) {
    if rng.below(3) == 0 {
      meter.restart_long_term(channel)
      fresh = Meter.new(settings)
    }

    meter.feed(block)
    never_restarted.feed(block)
    for sample in block {
      if dealt % settings.channels == channel { fresh.feed_channel(0, [sample]) }
      dealt += 1
    }

    for other in 0..settings.channels {
      var expected = never_restarted.reading(other)
      if other == channel { expected.long_term = fresh.reading(0).long_term }
      expect meter.reading(other) == expected
    }
  }
}

test "an end changes no reading but its own channel's later count of events" (seed: u32) {
  var rng = random.new(seed)
  settings = any_quick_settings(edit rng)
  channel = rng.below(settings.channels)

  var meter = Meter.new(settings), never_ended = Meter.new(settings)
  for block in any_blocks(edit rng, any_signal(edit rng, 1500)) {
    if rng.below(2) == 0 {
      before = meter.reading(channel)
      meter.end_event(channel)
      expect meter.reading(channel) == before
    }

    meter.feed(block)
    never_ended.feed(block)
    for other in 0..settings.channels {
      var expected = never_ended.reading(other)
      if other == channel { expected.events = meter.event_count(channel) }
      expect meter.reading(other) == expected
    }
  }
}

test "any steady level is silent at the noise floor, and heard just above it" (seed: u32) {
  // Random bits give powers that round as they're added, which a generated F32's seldom do.
  var rng = random.new(seed)
  sample = F32.from_bits(u32(rng.below(1 << 32)))
  idle = sample.abs()
  louder = idle.nextafter(F32.infinity())
  if not louder.is_finite() { return }

  length = 1 + rng.below(2000)
  var meter = Meter.new(Settings { ..mono, stretch: length * 1ms, noise_floor: F64(idle) })
  meter.feed(steady(sample, 3 * length))
  expect meter.reading(0).long_term is none

  meter.feed(steady(louder, length))
  expect meter.reading(0).long_term is some(level) and (level / F64(louder)).is_near(1.0, 1e-12)
}

// Reads one number as both a noise floor and a sample, as the compiler would.
fn expect_at_floor(written: Str) {
  noise_floor = written.to_float() else panic("it's a number")
  idle = written.to_f32() else panic("it's within an F32's range")
  louder = idle.nextafter(F32.infinity())

  var meter = Meter.new(Settings { ..mono, noise_floor })
  meter.feed(steady(idle, 400) + steady(-idle, 400))
  expect meter.reading(0).long_term is none

  meter.feed(steady(louder, 400))
  heard = meter.reading(0).long_term
  expect heard is some(level) and (level / F64(louder)).is_near(1.0, 1e-12)

  meter.feed(steady(idle, 4000))
  expect meter.reading(0).long_term == heard
}

test "a sample that's written as the floor is at it, and the next larger is above it" (seed: u32) {
  var rng = random.new(seed)
  digits = 1 + rng.below(15)
  expect_at_floor("{rng.below(Int(10).pow(digits))}e{rng.below(87) - 48 - digits}")
}

test "that holds for a number whose F64 is just halfway between two F32s" {
  expect_at_floor("7.038531e-26")
}

test "a stretch that's between the floor and the sample just under it is left out" {
  // The F32 nearest to 0.01 is under it by a quarter of the step to the next.
  idle: F32 = 0.01
  var meter = Meter.new(Settings { ..mono, noise_floor: 0.01 })
  meter.feed(steady(idle, 360) + steady(idle.nextafter(1.0), 40))
  expect meter.reading(0).long_term is none
}

test "a stretch of any shape is silent with its rms at the floor, and heard above it" (seed: u32) {
  // With 21 bits, each multiple of this up to 7 is exactly an F32.
  var rng = random.new(seed)
  unit = F32((1 << 20) + rng.below(1 << 20)).ldexp(rng.below(200) - 120)

  // In each of these, the squares have a mean of 25.
  shapes: List<List<F32>> = [[5.0], [1.0, -7.0], [7.0, 5.0, 1.0], [6.0, 0.0, -7.0, 2.0, 6.0]]
  var samples = List<F32>()
  for _ in 0..1 + rng.below(4000) { samples += shapes[rng.below(4)].map(times => times * unit) }

  settings = Settings { ..mono, stretch: samples.size * 1ms, noise_floor: F64(5.0 * unit) }

  var meter = Meter.new(settings)
  meter.feed(samples + samples)
  expect meter.reading(0).long_term is none

  samples[0] = samples[0].nextafter(F32.infinity())
  meter.feed(samples)
  expect meter.reading(0).long_term is not none
}

test "stretches at or below the floor change no long-term level, then or later" (seed: u32) {
  var rng = random.new(seed)
  thousandths = rng.below(1000)
  settings = Settings { ..any_quick_settings(edit rng), noise_floor: F64(thousandths) / 1000.0 }
  idle = F32(thousandths) / 1000.0
  length = settings.stretch.ms()

  var meter = Meter.new(settings), never_paused = Meter.new(settings)
  for _ in 0..40 {
    match rng.below(3) {
      0 => meter.feed_channel(0, steady(idle, length))
      1 => meter.feed_channel(0, List.filled_by(length, _ => idle * F32(2.0 * rng.float() - 1.0)))
      else => {
        stretch = any_signal(edit rng, length)
        meter.feed_channel(0, stretch)
        never_paused.feed_channel(0, stretch)
      }
    }

    expect meter.reading(0).long_term == never_paused.reading(0).long_term
  }
}

test "the bar, the rms and the peak recover from any samples in time" (samples: List<F32>) {
  var meter = Meter.new(Settings { sample_rate: 2.0 })
  meter.feed(samples)
  meter.feed([F32.max_value(), F32.infinity(), F32.nan()])
  meter.feed(steady(0.5, 200))

  reading = meter.reading(0)
  expect reading.bar.is_near(0.5, 1e-9) and reading.rms.is_near(0.5, 1e-9) and reading.peak == 0.5
  expect reading.long_term is some(level) and level.is_finite()
}

test "extreme settings are either refused or give finite readings" {
  time = each(0s, 1us, Duration.from_seconds(Int.max_value()))
  settings = Settings {
    sample_rate: each(5e-324, 1e-3, 1e12, 1e308),
    attack: time,
    release: time,
    averaging: time,
    peak_release: time,
    peak_hold: each(0s, 24h),
    stretch: each(1us, 1h),
  }

  var meter = Meter.new(settings) catch refused {
    expect refused is :peak_hold | :stretch
    return
  }

  meter.feed([F32.max_value(), F32.from_bits(1), 0.0])
  reading = meter.reading(0)
  levels = [reading.bar, reading.rms, reading.peak, reading.long_term else 0.0]
  expect levels.all(level => level.is_finite() and level >= 0.0)
}
