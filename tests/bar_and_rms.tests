// How fast the bar and the rms follow the samples.

import math { tau }
import meters { Meter, Settings, decibels }
import ./helpers { each_rate, fed, left_over, mono, steady }

test "the bar rises by its attack and falls by its release" {
  var meter = Meter.new(Settings { ..mono, attack: 20ms, release: 500ms })
  meter.feed(steady(-1.0, 20))
  expect meter.reading(0).bar.is_near(0.632, 0.001)

  meter.feed(steady(1.0, 500))
  meter.feed(steady(0.0, 500))
  expect meter.reading(0).bar.is_near(0.368, 0.001)
}

test "the bar keeps its attack and release at any rate" {
  (sample_rate, per_80ms) = each_rate()
  var meter = Meter.new(Settings { sample_rate, attack: 80ms, release: 160ms })
  meter.feed(steady(-1.0, per_80ms))
  expect meter.reading(0).bar.is_near(1.0 - left_over, 1e-9)

  meter.feed(steady(0.0, 2 * per_80ms))
  expect meter.reading(0).bar.is_near((1.0 - left_over) * left_over, 1e-9)
}

test "power is averaged over its own time" {
  var meter = Meter.new(Settings { ..mono, averaging: 50ms })
  meter.feed(steady(2.0, 50))
  expect meter.reading(0).rms.powi(2).is_near(4.0 * 0.632, 0.001)
}

test "power rises and falls by the averaging time at any rate" {
  (sample_rate, per_80ms) = each_rate()
  var meter = Meter.new(Settings { sample_rate, averaging: 80ms })
  meter.feed(steady(2.0, per_80ms))
  expect meter.reading(0).rms.powi(2).is_near(4.0 * (1.0 - left_over), 1e-9)

  meter.feed(steady(0.0, per_80ms))
  expect meter.reading(0).rms.powi(2).is_near(4.0 * (1.0 - left_over) * left_over, 1e-9)
}

// A 50 Hz sine, at mono's sample rate.
fn hum(amplitude: F64, samples: Size) -> List<F32> {
  List.filled_by(samples, i => F32(amplitude * (tau * F64(i) / 20.0).sin()))
}

test "mains hum gives a steady bar and its true rms" {
  var meter = Meter.new(mono)
  meter.feed(hum(10.0, 3000))
  settled = meter.reading(0).bar
  for sample in hum(10.0, 40) {
    meter.feed([sample])
    expect decibels(meter.reading(0).bar, settled).abs() < 0.2
    expect meter.reading(0).rms.is_near(7.071, 0.03)
  }
}

test "a sine's height on the bar depends on the attack and the release" {
  (attack, release, height) = each((10ms, 300ms, 0.93), (300ms, 300ms, 0.64), (300ms, 10ms, 0.21))
  sine = List.filled_by(5 * 48_000, i => F32((tau * F64(i) / 48.0).sin()))
  meter = fed(Settings { sample_rate: 48_000.0, attack, release }, sine)
  expect meter.reading(0).bar.is_near(height, 0.005)
}
