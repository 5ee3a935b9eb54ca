// The long-term level: its stretches, its average and its gate.

import meters { Meter, Settings }
import ./helpers { each_rate, expect_first_stretch, fed, long_term_after, mono, steady }

test "there's no long-term level until a stretch with some signal has finished" {
  expect long_term_after(mono, [(0.5, 399)]) is none
  expect long_term_after(mono, [(0.5, 400)]) == 0.5
  expect long_term_after(mono, [(0.0, 4000)]) is none
}

test "the long-term level averages power" {
  expect long_term_after(Settings { ..mono, gate_db: F64.infinity() }, [(1.0, 400), (-7.0, 400)])
    == 5.0
}

test "pauses under the gate are left out of the average" {
  expect long_term_after(mono, [(0.01, 4000), (0.5, 800), (0.01, 4000), (-0.5, 400)]) == 0.5
}

test "idling is left out at 8 times as long as the running, and is averaged in at 10 times" {
  expect long_term_after(mono, [(1.0, 400), (0.1, 8 * 400)]) == 1.0
  expect long_term_after(mono, [(1.0, 400), (0.1, 10 * 400)]) is some(level)
    and level.is_near(0.32, 0.005)
}

test "a long silence doesn't let quiet stretches back in" {
  expect long_term_after(mono, [(0.5, 400), (0.1, 400), (0.0, 40_000)]) == 0.5
}

test "the gate is measured from the mean power" {
  // The powers are 1 and 49, so the first is 13.98 dB below their mean.
  expect long_term_after(Settings { ..mono, gate_db: 13.9 }, [(1.0, 400), (7.0, 400)]) == 7.0
  expect long_term_after(Settings { ..mono, gate_db: 14.1 }, [(1.0, 400), (7.0, 400)]) == 5.0
}

test "the samples' unit can decide whether a stretch within 0.5 dB of the gate is kept" {
  (unit, expected): (F32, F64) = each((1.0, 0.317), (32_768.0, 0.419))
  parts: List<(F32, Size)> = [(unit, 4000), (0.1 * unit, 20_000), (0.104 * unit, 20_000)]
  expect long_term_after(mono, parts) is some(level)
    and (level / F64(unit)).is_near(expected, 0.0005)
}

test "a deep gate tells two quiet levels apart" {
  // The mean power is 4.8 dB under the loud stretch, so these are about 1 dB each side of the gate.
  gate_db = each(30.0, 60.0, 120.0)
  kept = F32(F64(10.0).pow(-(gate_db + 4.0) / 20.0))
  left_out = F32(F64(10.0).pow(-(gate_db + 6.0) / 20.0))
  var parts: List<(F32, Size)> = [(kept, 400), (left_out, 400)]
  parts.insert(each(0..=2), (1.0, 400))
  expect long_term_after(Settings { ..mono, gate_db }, parts) is some(level)
    and level.powi(2).is_near((1.0 + F64(kept).powi(2)) / 2.0, 1e-12)
}

test "a deep gate still leaves out what's far below it" {
  // The gate falls 150 dB under the loud stretch, and the others are 130 and 240 dB under it.
  parts: List<(F32, Size)> = [(1.0, 400), (3e-7, 20 * 400), (1e-12, 1000 * 400)]
  level =
    long_term_after(Settings { ..mono, gate_db: 120.0 }, parts) else panic("there are stretches")
  expect level.is_near(F64(1.0 / 21.0).sqrt(), 1e-9)
}

test "a stretch keeps its length at any rate" {
  (sample_rate, per_80ms) = each_rate()
  expect_first_stretch(Meter.new(Settings { sample_rate, stretch: 400ms }), 0.5, 5 * per_80ms)
}

test "a stretch that's partly a pause counts for less, so it matters where short bursts start" {
  var bursts = List<(F32, Size)>()
  for _ in 0..10 { bursts += [(0.5, 400), (0.0, 1600)] }
  expect long_term_after(mono, bursts) == 0.5

  bursts.insert(0, (0.0, 200))
  expect long_term_after(mono, bursts) is some(level) and level.is_near(0.354, 0.0005)
}

test "the unfinished stretch doesn't count, even after an end and a new frame" {
  var meter = fed(mono, steady(0.1, 400) + steady(0.9, 399))
  meter.end_event(0)
  meter.start_frame()
  expect meter.reading(0).long_term is some(level) and level.is_near(0.1, 1e-7)

  meter.feed([0.9])
  expect meter.reading(0).long_term is some(level) and level.is_near(0.9, 1e-7)
}
