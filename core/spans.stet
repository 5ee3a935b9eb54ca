// What the runs and events in a list of samples are. The claims are written in terms of these
// definitions, which call none of the code. Nothing here is compiled.

// A run or an event, which covers the samples `start..end`.
pub spec data Span { start: Int, end: Int, peak: F32, runs: Int }

// How many overloaded samples in a row there are at the end.
pub spec fn run_length(samples: [F32], level: F32) -> Int {
  claim 0 <= result <= samples.size

  last = samples.last() else return 0
  if -level < last < level { 0 } else { run_length(samples[..samples.size - 1], level) + 1 }
}

// All the events in some samples, oldest first.
pub spec fn events_in(samples: [F32], level: F32, shortest_run: Int, gap: Int) -> [Span] {
  if samples.size == 0 { return [] }
  length = run_length(samples, level)
  if length < max(shortest_run, 1) {
    return events_in(samples[..samples.size - 1], level, shortest_run, gap)
  }

  start = samples.size - length
  run = Span { start, end: samples.size, peak: peak_from(samples, start), runs: 1 }
  with_run(events_in(samples[..start], level, shortest_run, gap), run, gap)
}

// A run joins the latest event if it's near enough, and otherwise begins a new one.
pub spec fn with_run(events: [Span], run: Span, gap: Int) -> [Span] {
  if events.last() is some(latest) and run.start - latest.end <= gap {
    joined = Span {
      ..latest,
      end: run.end,
      peak: higher(latest.peak, run.peak),
      runs: latest.runs + 1,
    }

    return events.with_item_at(events.size - 1, joined)
  }

  events + [run]
}

// What the events become if their latest run carries on to a new end and peak.
pub spec fn extended(events: [Span], end: Int, peak: F32) -> [Span] {
  latest = events.last() else return []
  events.with_item_at(events.size - 1, Span { ..latest, end, peak: higher(latest.peak, peak) })
}

// The highest magnitude among the samples from `start` on.
pub spec fn peak_from(samples: [F32], start: Int) -> F32 {
  claim result >= 0.0
  claim every i in max(start, 0)..samples.size { samples[i].is_nan() or samples[i].abs() <= result }
  claim result == 0.0 or any i in max(start, 0)..samples.size { samples[i].abs() == result }

  if samples.size <= max(start, 0) { return 0.0 }
  higher(peak_from(samples[..samples.size - 1], start), samples[samples.size - 1].abs())
}

// A NaN never raises a peak.
pub spec fn higher(peak: F32, other: F32) -> F32 {
  if other > peak { other } else { peak }
}

// What one more sample does to the events.
pub proof fn sample_is_added(samples: [F32], sample: F32, level: F32, shortest_run: Int, gap: Int) {
  require shortest_run >= 1

  spec all = samples + [sample]
  spec length = run_length(all, level)
  spec start = all.size - length
  spec peak = peak_from(all, start)
  spec before = events_in(samples, level, shortest_run, gap)
  spec after = events_in(all, level, shortest_run, gap)

  claim if length < shortest_run { identical(after, before) }
  claim if length == shortest_run {
    identical(after, with_run(before, Span { start, end: all.size, peak, runs: 1 }, gap))
  }

  claim if length > shortest_run { identical(after, extended(before, all.size, peak)) }

  prove identical(all[..all.size - 1], samples)
  if length > 0 { prove identical(all[..start], samples[..start]) }
  if length == shortest_run { burst_is_ignored(samples, level, shortest_run, gap) }
}

// A burst that's too short to be a run changes no event.
proof fn burst_is_ignored(samples: [F32], level: F32, shortest_run: Int, gap: Int) {
  require run_length(samples, level) < shortest_run

  spec start = samples.size - run_length(samples, level)

  claim identical(
    events_in(samples, level, shortest_run, gap),
    events_in(samples[..start], level, shortest_run, gap),
  )

  if start < samples.size {
    burst_is_ignored(samples[..samples.size - 1], level, shortest_run, gap)
  }
}
