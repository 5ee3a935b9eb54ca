// How runs of overloaded samples are counted, latched and cleared.

import meters { Meter, Reading, Settings }
import random
import ./generators { any_blocks, any_quick_settings, any_signal }
import ./helpers { fed, kept, mono, open, steady }

test "a run that spans blocks is one overload, latched until its own channel is cleared" {
  var meter = Meter.new(Settings { ..mono, channels: 2, overload_level: 8.0, overload_run: 2 })
  for _ in 0..5 { meter.feed([7.0, -9.0]) }
  meter.feed(steady(0.0, 20_000))
  expect not meter.reading(0).is_latched

  meter.clear_overloads(0)
  expect meter.reading(1) is Reading { overloads: 1, is_latched: true, .. }

  meter.clear_overloads(1)
  expect meter.reading(1) is Reading { overloads: 0, is_latched: false, .. }
}

test "each run is counted once and stays latched, wherever the clears fall" (seed: u32) {
  var rng = random.new(seed)
  settings = any_quick_settings(edit rng)
  samples = any_signal(edit rng, 700)

  var meter = Meter.new(settings), cleared = 0
  for block in any_blocks(edit rng, samples) {
    was_latched = meter.reading(0).is_latched
    meter.feed_channel(0, block)
    reading = meter.reading(0)
    if was_latched or reading.overloads > 0 { expect reading.is_latched }
    if rng.below(3) == 0 {
      cleared += reading.overloads
      meter.clear_overloads(0)
    }
  }

  runs = samples.split_where(sample => -1.0 < sample < 1.0)
  expect cleared + meter.reading(0).overloads
    == runs.count(run => run.size >= settings.overload_run)
}

test "24-bit audio that's clipped at the top overloads only if the level is lowered to it" {
  top: F32 = 8_388_607.0 / 8_388_608.0
  expect fed(mono, steady(top, 100)).reading(0) is Reading { overloads: 0, is_latched: false, .. }

  meter = fed(Settings { ..mono, overload_level: top }, steady(top, 100))
  expect meter.reading(0) is Reading { overloads: 1, is_latched: true, .. }
  expect kept(meter) == [open(0, 100, F64(top), 1)]
}
