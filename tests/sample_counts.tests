// How many samples a hold, a stretch and a gap come to. The counts are worked out here, and never
// by the package.

import meters { Event, Meter, Settings }
import random
import ./helpers { expect_first_stretch, fed, kept, open, over, steady, time_a_click }

test "a hold time is rounded up to whole samples" {
  var meter = Meter.new(Settings { sample_rate: 0.5, peak_hold: 2.5s, peak_release: 0s })
  meter.feed([0.5, 0.0, 0.0])
  expect meter.reading(0).peak == 0.5

  meter.feed([0.0])
  expect meter.reading(0).peak == 0.0
}

test "a hold and a stretch are rounded up to whole samples, to the microsecond" {
  // A hold of under 32 samples can't run over.
  (sample_rate, time, samples) = each(
    (48_000.0, 1us, 1),
    (48_000.0, 500us, 24),
    (48_000.0, 501us, 25),
    (8000.0, 2900us, 24),
    (1000.0, 20_001us, 21),
    (100.0, 70ms, 7),  // In floats, 0.07 * 100 is a little over 7.
    (0.25, 1m, 15),
    (5e-324, 1ms, 1),
  )

  settings = Settings { sample_rate, peak_hold: time, stretch: time }
  var meter = Meter.new(settings)
  expect time_a_click(edit meter) == samples
  expect_first_stretch(Meter.new(settings), 0.5, samples)
}

test "a stretch that's a whole number of samples at the rate as written is that many" {
  expect_first_stretch(Meter.new(Settings { sample_rate: 1.1, stretch: 100s }), 0.5, 110)
  expect_first_stretch(Meter.new(Settings { sample_rate: 0.07, stretch: 100s }), 0.5, 7)
  expect_first_stretch(Meter.new(Settings { sample_rate: 1.1, stretch: 100s + 1us }), 0.5, 111)
}

test "a hold that's a whole number of samples at the rate as written is that many" {
  var meter = Meter.new(Settings { sample_rate: 0.07, peak_hold: 100s, peak_release: 0s })
  meter.feed([0.5])
  meter.feed(steady(0.0, 7))
  expect meter.reading(0).peak == 0.5

  meter.feed([0.0])
  expect meter.reading(0).peak == 0.0
}

test "a gap that's a whole number of samples at the rate as written is that many" {
  (zeros, events): (Size, List<Event>) =
    each((110, [open(0, 112, 3.0, 2)]), (111, [over(0, 1, 2.0, 1), open(112, 1, 3.0, 1)]))

  var meter = fed(Settings { sample_rate: 1.1, event_gap: 100s }, [2.0])
  meter.feed(steady(0.0, zeros))
  meter.feed([3.0])
  expect kept(meter) == events
}

// How many events there are in two clicks with this many samples between them.
fn events_across(settings: Settings, samples: Size) -> Int {
  var meter = Meter.new(settings)
  meter.feed([2.0])
  meter.feed(steady(0.0, samples))
  meter.feed([2.0])
  meter.event_count(0)
}

fn expect_lasts(time: Duration, sample_rate: F64, samples: Size) {
  settings = Settings { sample_rate, peak_hold: time, stretch: time, event_gap: time }
  var meter = Meter.new(settings)
  expect time_a_click(edit meter) is some(held) and samples <= held <= samples + samples / 32
  expect_first_stretch(Meter.new(settings), 0.5, samples)
  expect events_across(settings, samples) == 1 and events_across(settings, samples + 1) == 2
}

test "at any rate a whole number of samples is that many, and other times round up" (seed: u32) {
  var rng = random.new(seed)
  for _ in 0..20 {
    // The rate is a decimal such as 0.07, or a fraction such as 5.0 / 3.0.
    samples = 1 + rng.below(200)
    seconds = if rng.below(2) == 0 { Int(10).pow(rng.below(8)) } else { 1 + rng.below(3600) }
    sample_rate = F64(samples) / F64(seconds)

    times = 1 + rng.below(10)
    time = times * seconds * 1s
    expect_lasts(time - 1us, sample_rate, times * samples)
    expect_lasts(time, sample_rate, times * samples)
    expect_lasts(time + 1us, sample_rate, times * samples + 1)
  }
}
