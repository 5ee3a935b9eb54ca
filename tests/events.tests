// How runs are gathered into events, and what the log and the worst event show.

import math { tau }
import meters { Meter, Reading, Settings }
import ./helpers { fed, kept, open, over, short_gap, steady }

test "a new meter has no events" {
  meter = Meter.new(short_gap)
  expect meter.event_count(0) == 0 and meter.event(0, each(-1, 0)) is none
  expect meter.worst_event(0) is none
}

test "a motor's stall is one event, which is over once the gap has passed" {
  var meter = fed(Settings { sample_rate: 2000.0, overload_level: 25.0 }, steady(0.0, 1000))
  meter.feed(List.filled_by(4000, i => F32(40.0 * (tau * F64(i) / 40.0).sin())))
  expect meter.reading(0) is Reading { overloads: 200, events: 1, .. }
  expect kept(meter) == [open(1005, 3991, 40.0, 200)]

  meter.feed(steady(0.0, 196))
  expect meter.event(0, 0) == open(1005, 3991, 40.0, 200)

  meter.feed([0.0])
  expect meter.event(0, 0) == over(1005, 3991, 40.0, 200)
}

const three_runs: List<F32> = [2.0, 0.0, 0.0, 0.0, -3.0, 0.0, 0.0, 0.0, 0.0, 1.5]

test "a run joins an event across the gap, rounded up to whole samples, and no further" {
  meter = fed(Settings { ..short_gap, event_gap: each(3ms, 2500us) }, three_runs)
  expect kept(meter) == [over(0, 5, 3.0, 2), open(9, 1, 1.5, 1)]
  expect meter.event(0, each(Int.min_value(), -1, 2, Int.max_value())) is none
}

test "with no gap, each run is its own event" {
  expect kept(fed(Settings { ..short_gap, event_gap: 0s }, three_runs))
    == [over(0, 1, 2.0, 1), over(4, 1, 3.0, 1), open(9, 1, 1.5, 1)]
}

test "a short burst is part of the gap, but keeps an event open while it could become a run" {
  var meter =
    fed(Settings { ..short_gap, overload_run: 3 }, [4.0, 2.0, 2.0, 0.0, 9.0, 0.0, 5.0, 2.0])
  expect kept(meter) == [open(0, 3, 4.0, 1)]

  (next, expected) = each((F32(2.0), open(0, 9, 5.0, 2)), (F32(0.0), over(0, 3, 4.0, 1)))
  meter.feed([next])
  expect meter.event_count(0) == 1 and meter.event(0, 0) == expected
}

test "the log keeps only the latest events, but the earliest of the highest is still the worst" {
  var meter = Meter.new(Settings { ..short_gap, events_kept: 2 })
  for sample in [F32(2.0), 7.0, 7.0, 3.0, 4.0] { meter.feed([sample, 0.0, 0.0, 0.0, 0.0]) }
  expect meter.event_count(0) == 5 and meter.reading(0).events == 5
  expect meter.event(0, each(0..=2)) is none
  expect meter.event(0, 3) == over(15, 1, 3.0, 1)
  expect meter.event(0, 4) == over(20, 1, 4.0, 1)
  expect meter.worst_event(0) == over(5, 1, 7.0, 1)
}

test "an event carries on through a clear, and is shown whole but isn't counted twice" {
  var meter = fed(short_gap, [6.0, 0.0])
  meter.clear_overloads(0)
  expect meter.reading(0).events == 0 and meter.worst_event(0) is none
  expect meter.event(0, 0) == open(0, 1, 6.0, 1)

  meter.feed([2.0])
  expect meter.reading(0) is Reading { overloads: 1, events: 0, is_latched: true, .. }
  expect meter.worst_event(0) == open(0, 3, 6.0, 2)

  meter.feed(steady(0.0, 4))
  meter.clear_overloads(0)
  meter.restart_long_term(0)
  meter.feed([3.0])
  expect meter.reading(0).events == 1 and meter.event_count(0) == 2
  expect meter.worst_event(0) == open(7, 1, 3.0, 1)
}

test "an event counts after a clear that came partway to its first run" {
  var meter = fed(Settings { ..short_gap, overload_run: 3 }, [8.0, 2.0])
  meter.clear_overloads(0)
  meter.feed([2.0])
  expect meter.reading(0).events == 1 and meter.worst_event(0) == open(0, 3, 8.0, 1)
}

test "a NaN adds nothing to an event's peak, and an infinity counts" {
  var meter = fed(short_gap, [F32.nan()])
  expect meter.worst_event(0) == open(0, 1, 0.0, 1)

  meter.feed([0.0, 0.0, 0.0, 0.0, F32.nan(), 2.0, 0.0, 0.0, 0.0, 0.0, -F32.infinity()])
  expect kept(meter) == [over(0, 1, 0.0, 1), over(5, 2, 2.0, 1), open(11, 1, F64.infinity(), 1)]
  expect meter.worst_event(0) == open(11, 1, F64.infinity(), 1)
}

test "each channel numbers its own samples, however they're fed" {
  var meter = fed(Settings { ..short_gap, channels: 2 }, [0.0, 0.0, 0.0, 2.0, 3.0])
  meter.feed_channel(1, [0.0, 4.0])
  meter.feed([5.0])
  expect kept(meter, 0) == [open(2, 1, 3.0, 1)]
  expect kept(meter, 1) == [open(1, 4, 5.0, 2)]
}
