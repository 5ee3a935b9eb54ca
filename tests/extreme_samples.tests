// What the readings do with a NaN, an infinity, and samples that are huge or tiny.

import meters { Meter, Reading, Settings }
import ./helpers { long_term_after, mono, steady }

test "a sample that isn't finite is silence to the bar and the power" {
  var meter = Meter.new(mono), expected = Meter.new(mono)
  meter.feed([0.5, each(F32.nan(), F32.infinity(), -F32.infinity()), 0.5])
  expected.feed([0.5, 0.0, 0.5])
  expect meter.reading(0).bar == expected.reading(0).bar
  expect meter.reading(0).rms == expected.reading(0).rms
}

test "an infinity doesn't jam the bar" {
  var meter = Meter.new(mono)
  meter.feed(steady(0.5, 5000))
  meter.feed([F32.infinity(), 0.5])
  expect meter.reading(0).bar.is_near(0.498, 0.0005)
}

test "a sample that isn't finite is silence to the long-term level, and takes up its time" {
  bad = each(F32.nan(), F32.infinity(), -F32.infinity())
  expect long_term_after(mono, [(1.0, 100), (bad, 300)]) == 0.5
  expect long_term_after(mono, [(bad, 400)]) is none
}

test "a lone NaN isn't an overload if it takes a longer run" {
  var meter = Meter.new(Settings { ..mono, overload_run: 2 })
  meter.feed([0.5, F32.nan(), 0.5])
  expect meter.reading(0) is Reading { overloads: 0, is_latched: false, .. }
}

test "a sample that isn't finite counts toward a run like any other overloaded one" {
  bad = each(F32.nan(), F32.infinity(), -F32.infinity())
  var meter = Meter.new(Settings { ..mono, overload_run: 3 })
  meter.feed([bad, 0.0])
  expect meter.reading(0) is Reading { overloads: 0, is_latched: false, .. }

  meter.feed([2.0, bad, 2.0])
  expect meter.reading(0) is Reading { overloads: 1, is_latched: true, .. }
}

test "levels come back in the samples' unit, however small or large" {
  sample = each(F32.from_bits(1), 1e-20, 32_768.0, F32.max_value())
  var meter = Meter.new(mono)
  meter.feed(steady(-sample, 10_000))
  reading = meter.reading(0)
  for level in [reading.bar, reading.rms, reading.peak, reading.long_term else 0.0] {
    expect (level / F64(sample)).is_near(1.0, 1e-9)
  }
}

test "the levels fall from a huge sample at their usual speeds, even after a clear and a restart" {
  var meter = Meter.new(mono)
  meter.feed(steady(0.5, 5000))
  meter.feed([F32(2.0).powi(127)])
  if each(false, true) {
    meter.clear_overloads(0)
    meter.restart_long_term(0)
  }

  meter.feed(steady(0.5, 25_000))
  expect meter.reading(0).bar.is_near(10.9, 0.05)

  meter.feed(steady(0.5, 1000))
  reading = meter.reading(0)
  expect reading.bar.is_near(0.87, 0.005)
  expect reading.rms > 1.0 and reading.peak > 1.0
}

test "one huge sample makes all the other stretches quiet" {
  expect long_term_after(mono, [(10_000.0, 1), (0.5, 400_000)]) is some(level)
    and level.is_near(500.0, 0.001)
}

test "the bar, the rms and the peak recover from any samples in time" (samples: List<F32>) {
  var meter = Meter.new(Settings { sample_rate: 2.0 })
  meter.feed(samples)
  meter.feed([F32.max_value(), F32.infinity(), F32.nan()])
  meter.feed(steady(0.5, 200))

  reading = meter.reading(0)
  expect reading.bar.is_near(0.5, 1e-9) and reading.rms.is_near(0.5, 1e-9) and reading.peak == 0.5
  expect reading.long_term is some(level) and level.is_finite()
}
