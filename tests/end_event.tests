// What `end_event` ends, and what it leaves alone.

import meters { Meter, Reading, Settings }
import random
import ./generators { any_blocks, any_quick_settings, any_signal }
import ./helpers { fed, kept, mono, open, over, short_gap }

test "an end makes an event over at once, and later runs gather into a new one" {
  var meter = fed(short_gap, [2.0, 0.0])
  expect kept(meter) == [open(0, 1, 2.0, 1)]

  meter.end_event(0)
  expect kept(meter) == [over(0, 1, 2.0, 1)] and meter.worst_event(0) == over(0, 1, 2.0, 1)
  expect meter.reading(0) is Reading { overloads: 1, events: 1, is_latched: true, .. }

  meter.feed([3.0, 0.0, 4.0, 0.0])
  expect kept(meter) == [over(0, 1, 2.0, 1), open(2, 3, 4.0, 2)]
  expect meter.reading(0) is Reading { overloads: 3, events: 2, .. }
}

test "an end does nothing to a new meter, and two are the same as one" {
  var meter = Meter.new(short_gap)
  meter.end_event(0)
  expect meter.event_count(0) == 0

  meter.feed([2.0, 0.0, 3.0, 0.0])
  expect kept(meter) == [open(0, 3, 3.0, 2)]

  meter.end_event(0)
  meter.end_event(0)
  expect kept(meter) == [over(0, 3, 3.0, 2)] and meter.event_count(0) == 1
}

test "ending an event that's already over doesn't end the next" {
  var meter = fed(short_gap, [2.0, 0.0, 0.0, 0.0, 0.0])
  expect kept(meter) == [over(0, 1, 2.0, 1)]

  meter.end_event(0)
  meter.feed([3.0, 0.0, 4.0, 0.0])
  expect meter.event(0, 1) == open(5, 3, 4.0, 2)
}

test "an end divides two long runs that would have been one event" {
  var meter = fed(Settings { ..short_gap, overload_run: 3 }, [4.0, 2.0, 2.0, 0.0, 9.0, 0.0])
  var never_ended = copy meter
  meter.end_event(0)
  meter.feed([5.0, 2.0, 2.0, 0.0])
  never_ended.feed([5.0, 2.0, 2.0, 0.0])
  expect kept(meter) == [over(0, 3, 4.0, 1), open(6, 3, 5.0, 1)]
  expect kept(never_ended) == [open(0, 9, 5.0, 2)]
}

test "neither a clear nor a restart undoes an end" {
  var meter = fed(short_gap, [6.0, 0.0])
  is_cleared_first = each(false, true)
  if is_cleared_first { meter.clear_overloads(0) }
  meter.end_event(0)
  if not is_cleared_first { meter.clear_overloads(0) }
  meter.restart_long_term(0)
  meter.feed([2.0, 0.0])
  expect meter.reading(0).events == 1 and meter.event_count(0) == 2
  expect meter.worst_event(0) == open(2, 1, 2.0, 1)
}

test "an ended event is still over as the worst, after the log has dropped it" {
  var meter = fed(Settings { ..short_gap, events_kept: 1, event_gap: 1h }, [7.0, 0.0])
  meter.end_event(0)
  meter.feed([2.0, 0.0])
  expect meter.event(0, 0) is none and meter.event(0, 1) == open(2, 1, 2.0, 1)
  expect meter.worst_event(0) == over(0, 1, 7.0, 1)
}

test "an end leaves the other channels and the turn alone" {
  var meter = fed(Settings { ..short_gap, channels: 2 }, [2.0, 3.0, 0.0, 0.0, 0.0])
  meter.end_event(0)
  meter.feed([5.0, 4.0, 0.0, 0.0])
  expect kept(meter, 0) == [over(0, 1, 2.0, 1), open(3, 1, 4.0, 1)]
  expect kept(meter, 1) == [open(0, 3, 5.0, 2)]
}

test "an end takes up no sample, and changes no level" {
  settings = Settings { ..short_gap, stretch: 4ms }
  var meter = fed(settings, [2.0, 0.0])
  meter.end_event(0)
  meter.feed([0.0, 0.0])
  expect meter.reading(0).long_term == 1.0 and meter.reading(0).peak == 2.0
  expect meter.reading(0) == fed(settings, [2.0, 0.0, 0.0, 0.0]).reading(0)
}

test "an event that's ended during a run keeps all of that run, and is over when it stops" {
  var meter = fed(short_gap, [2.0])
  meter.end_event(0)
  expect kept(meter) == [open(0, 1, 2.0, 1)]

  meter.feed([3.0, 0.0])
  expect kept(meter) == [over(0, 2, 3.0, 1)] and meter.reading(0).overloads == 1

  meter.feed([4.0])
  expect kept(meter) == [over(0, 2, 3.0, 1), open(3, 1, 4.0, 1)]
}

test "a run that carries on through an end and a clear closes the latch, and gives a worst event" {
  var meter = fed(short_gap, [6.0])
  meter.end_event(0)
  meter.clear_overloads(0)
  meter.feed([2.0])
  expect meter.reading(0) is Reading { overloads: 0, events: 0, is_latched: true, .. }
  expect meter.worst_event(0) == open(0, 2, 6.0, 1)
}

test "a short burst can't keep an ended event open, and begins a new one if it becomes a run" {
  var meter = fed(Settings { ..short_gap, overload_run: 3 }, [4.0, 2.0, 2.0, 0.0, 9.0, 2.0])
  meter.end_event(0)
  expect kept(meter) == [over(0, 3, 4.0, 1)]

  meter.feed([2.0, 0.0, 3.0, 3.0, 3.0])
  expect kept(meter) == [over(0, 3, 4.0, 1), open(4, 7, 9.0, 2)]
}

test "short bursts each side of an end and a clear add up to a run" {
  var meter = fed(Settings { ..mono, overload_run: 3 }, [0.0, 9.0, 2.0])
  meter.end_event(0)
  meter.clear_overloads(0)
  meter.feed([2.0, 0.0])
  expect meter.reading(0) is Reading { overloads: 1, events: 1, is_latched: true, .. }
  expect meter.worst_event(0) == open(1, 3, 9.0, 1)
}

test "an end changes no reading but its own channel's later count of events" (seed: u32) {
  var rng = random.new(seed)
  settings = any_quick_settings(edit rng)
  channel = rng.below(settings.channels)

  var meter = Meter.new(settings), never_ended = Meter.new(settings)
  for block in any_blocks(edit rng, any_signal(edit rng, 1500)) {
    if rng.below(2) == 0 {
      before = meter.reading(channel)
      meter.end_event(channel)
      expect meter.reading(channel) == before
    }

    meter.feed(block)
    never_ended.feed(block)
    for other in 0..settings.channels {
      var expected = never_ended.reading(other)
      if other == channel { expected.events = meter.event_count(channel) }
      expect meter.reading(other) == expected
    }
  }
}
