// What `restart_long_term` forgets, and what it leaves alone.

import meters { Meter, Reading, Settings }
import random
import ./generators { any_blocks, any_quick_settings, any_signal }
import ./helpers { expect_first_stretch, mono, steady }

test "a restart forgets a huge sample, and keeps the other readings" {
  var meter = Meter.new(mono)
  meter.feed([10_000.0])
  meter.feed(steady(0.5, 999))
  before = meter.reading(0)
  expect before.long_term is some(level) and level.is_near(500.00025, 1e-6)

  meter.restart_long_term(0)
  expect meter.reading(0)
    == Reading { ..before, long_term: none, peak: 10_000.0, overloads: 1, is_latched: true }

  expect_first_stretch(meter, 0.5, 400)
}

test "a restart forgets the unfinished stretch" {
  var meter = Meter.new(mono)
  meter.feed(steady(0.5, 450))
  meter.feed([10_000.0])
  meter.restart_long_term(0)
  expect_first_stretch(meter, 0.25, 400)
}

test "after a restart the gate works on levels far below the old ones" {
  var meter = Meter.new(mono)
  meter.feed(steady(1e30, 400))
  meter.restart_long_term(0)
  meter.feed(steady(0.5, 400))
  meter.feed(steady(0.0625, 400))
  expect meter.reading(0).long_term == 0.5
}

test "a restart leaves the other channels and the turn alone" {
  var meter = Meter.new(Settings { ..mono, channels: 2 })
  for _ in 0..399 { meter.feed([0.5, 0.25]) }
  meter.feed([0.5])
  meter.restart_long_term(0)
  meter.feed([0.25])
  expect meter.reading(0).long_term is none
  expect meter.reading(1).long_term == 0.25
}

test "a run of overloads carries on through a restart" {
  var meter = Meter.new(Settings { ..mono, overload_run: 3 })
  meter.feed([2.0, 2.0])
  meter.restart_long_term(0)
  meter.feed([2.0])
  expect meter.reading(0) is Reading { overloads: 1, is_latched: true, .. }

  meter.restart_long_term(0)
  meter.feed(steady(2.0, 5))
  expect meter.reading(0) is Reading { overloads: 1, is_latched: true, .. }
}

test "a new meter can be restarted twice, and a clear isn't a restart" {
  var meter = Meter.new(Settings { ..mono, noise_floor: 0.125 })
  meter.restart_long_term(0)
  meter.restart_long_term(0)
  meter.feed(steady(0.125, 400))
  expect meter.reading(0).long_term is none
  expect_first_stretch(meter, 0.25, 400)

  meter.feed(steady(0.25, 400))
  meter.clear_overloads(0)
  expect meter.reading(0).long_term == 0.25
}

test "a restart gives a new meter's long-term level, and changes no other reading" (seed: u32) {
  var rng = random.new(seed)
  settings = any_quick_settings(edit rng)
  channel = rng.below(settings.channels)

  // `fresh` gets only the channel's samples since its last restart.
  var meter = Meter.new(settings), never_restarted = Meter.new(settings)
  var fresh = Meter.new(settings), dealt = 0
  for block in any_blocks(edit rng, any_signal(edit rng, 1500)) {
    if rng.below(3) == 0 {
      meter.restart_long_term(channel)
      fresh = Meter.new(settings)
    }

    meter.feed(block)
    never_restarted.feed(block)
    for sample in block {
      if dealt % settings.channels == channel { fresh.feed_channel(0, [sample]) }
      dealt += 1
    }

    for other in 0..settings.channels {
      var expected = never_restarted.reading(other)
      if other == channel { expected.long_term = fresh.reading(0).long_term }
      expect meter.reading(other) == expected
    }
  }
}
