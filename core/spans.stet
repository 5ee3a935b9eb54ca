// What the runs and events in a list of samples are. The claims are written in terms of these
// definitions, which call none of the code. Nothing here is compiled.

// A run or an event, which covers the samples `start..end`.
pub spec data Span { start: Int, end: Int, peak: F32, runs: Int }

// The settings that decide what a run is, and which runs make one event.
pub spec data EventRules {
  // A sample is overloaded unless its magnitude is below this.
  level: F32,
  // How many overloaded samples in a row make a run.
  shortest_run: Int,
  // The most samples that may lie between two runs of one event.
  gap: Int,
} where shortest_run >= 1 and gap >= 0

// How many overloaded samples in a row there are at the end.
pub spec fn run_length(samples: [F32], level: F32) -> Int {
  claim 0 <= result <= samples.size

  last = samples.last() else return 0
  if -level < last < level { 0 } else { run_length(samples[..samples.size - 1], level) + 1 }
}

// For each sample at or after `from`, how many overloaded samples in a row end with it.
pub spec fn run_lengths(samples: [F32], from: Int, level: F32) -> [Int] {
  if samples.size <= max(from, 0) { return [] }
  run_lengths(samples[..samples.size - 1], from, level) + [run_length(samples, level)]
}

// All the events in some samples, oldest first. `ends` has how many samples came before each call
// of `end_event`.
pub spec fn events_in(samples: [F32], ends: [Int], rules: EventRules) -> [Span] {
  if samples.size == 0 { return [] }
  length = run_length(samples, rules.level)
  if length < rules.shortest_run { return events_in(samples[..samples.size - 1], ends, rules) }

  start = samples.size - length
  run = Span { start, end: samples.size, peak: peak_from(samples, start), runs: 1 }
  earlier = events_in(samples[..start], ends, rules)
  counted_at = start + rules.shortest_run - 1
  with_run(earlier, run, latest_gap(earlier, counted_at, ends, rules))
}

// How far from an event a run may be and still join it, as sample number `now` arrives. That's 0 if
// there's been an end since its first run was counted, and any two runs are further apart than
// that.
pub spec fn gap_after(event: Span, now: Int, ends: [Int], rules: EventRules) -> Int {
  is_ended = any at in ends { event.start + rules.shortest_run <= at <= now }
  if is_ended { 0 } else { rules.gap }
}

spec fn latest_gap(events: [Span], now: Int, ends: [Int], rules: EventRules) -> Int {
  latest = events.last() else return rules.gap
  gap_after(latest, now, ends, rules)
}

// Whether `later` has all of `ends`, and any others came after at least `size` samples.
pub spec fn ends_carry_on(ends: [Int], later: [Int], size: Int) -> Bool {
  every at in ends { later.has(at) } and every at in later { at >= size or ends.has(at) }
}

// A run joins the latest event if it's near enough, and otherwise begins a new one.
pub spec fn with_run(events: [Span], run: Span, gap: Int) -> [Span] {
  if events.last() is some(latest) and run.start - latest.end <= gap {
    joined = Span {
      ..latest,
      end: run.end,
      peak: higher(latest.peak, run.peak),
      runs: latest.runs + 1,
    }

    return events.with_item_at(events.size - 1, joined)
  }

  events + [run]
}

// What the events become if their latest run carries on to a new end and peak.
pub spec fn extended(events: [Span], end: Int, peak: F32) -> [Span] {
  latest = events.last() else return []
  events.with_item_at(events.size - 1, Span { ..latest, end, peak: higher(latest.peak, peak) })
}

// The highest magnitude among the samples from `start` on.
pub spec fn peak_from(samples: [F32], start: Int) -> F32 {
  claim result >= 0.0
  claim every i in max(start, 0)..samples.size { samples[i].is_nan() or samples[i].abs() <= result }
  claim result == 0.0 or any i in max(start, 0)..samples.size { samples[i].abs() == result }

  if samples.size <= max(start, 0) { return 0.0 }
  higher(peak_from(samples[..samples.size - 1], start), samples[samples.size - 1].abs())
}

// A NaN never raises a peak.
pub spec fn higher(peak: F32, other: F32) -> F32 {
  if other > peak { other } else { peak }
}

// These two laws check `events_in` itself, and the lemmas after them serve the other proofs.

// A counted run that reaches as far as `end` lies within one event, and touches no other.
pub proof fn run_is_in_one_event(samples: [F32], end: Int, ends: [Int], rules: EventRules) {
  require 0 <= end <= samples.size
  require rules.shortest_run <= run_length(samples[..end], rules.level)

  spec start = end - run_length(samples[..end], rules.level)
  spec all = events_in(samples, ends, rules)

  claim any number, span in all {
    span.start <= start
      and end <= span.end
      and every i, other in all { i == number or other.end <= start or end <= other.start }
  }

  events_are_apart(samples, ends, rules)
  events_are_apart(samples[..end][..start], ends, rules)
  events_only_grow(samples, end, ends, rules)
  latest = events_in(samples[..end], ends, rules).size - 1
  prove latest >= 0 and all[latest].start <= start and end <= all[latest].end
}

// The events' `runs` add up to the number of runs that were counted.
pub proof fn runs_add_up(samples: [F32], ends: [Int], rules: EventRules) {
  claim events_in(samples, ends, rules).sum(span => span.runs)
    == run_lengths(samples, 0, rules.level).count(length => length == rules.shortest_run)

  if samples.last() is some(last) {
    earlier = samples[..samples.size - 1]
    prove identical(earlier + [last], samples)
    runs_add_up(earlier, ends, rules)
    sample_is_added(earlier, last, ends, rules)
  }
}

// What one more sample does to the events.
pub proof fn sample_is_added(samples: [F32], sample: F32, ends: [Int], rules: EventRules) {
  spec all = samples + [sample]
  spec length = run_length(all, rules.level)
  spec start = all.size - length
  spec peak = peak_from(all, start)
  spec before = events_in(samples, ends, rules)
  spec after = events_in(all, ends, rules)

  claim if length < rules.shortest_run { identical(after, before) }
  claim if length == rules.shortest_run {
    allowed = latest_gap(before, samples.size, ends, rules)
    identical(after, with_run(before, Span { start, end: all.size, peak, runs: 1 }, allowed))
  }

  claim if length > rules.shortest_run { identical(after, extended(before, all.size, peak)) }

  if length == rules.shortest_run { burst_is_ignored(samples, ends, rules) }
}

// A burst that's too short to be a run changes no event.
proof fn burst_is_ignored(samples: [F32], ends: [Int], rules: EventRules) {
  require run_length(samples, rules.level) < rules.shortest_run

  spec start = samples.size - run_length(samples, rules.level)

  claim identical(events_in(samples, ends, rules), events_in(samples[..start], ends, rules))

  if start < samples.size { burst_is_ignored(samples[..samples.size - 1], ends, rules) }
}

// An end doesn't change how the samples before it were gathered.
pub proof fn later_ends_are_ignored(samples: [F32], ends: [Int], later: [Int], rules: EventRules) {
  require ends_carry_on(ends, later, samples.size)

  claim identical(events_in(samples, later, rules), events_in(samples, ends, rules))

  length = run_length(samples, rules.level)
  if length >= rules.shortest_run {
    later_ends_are_ignored(samples[..samples.size - length], ends, later, rules)
  } else if samples.size > 0 {
    later_ends_are_ignored(samples[..samples.size - 1], ends, later, rules)
  }
}

// Events lie within the samples, in order, with an end or more than the gap between them.
pub proof fn events_are_apart(samples: [F32], ends: [Int], rules: EventRules) {
  spec all = events_in(samples, ends, rules)
  spec length = run_length(samples, rules.level)

  claim every span in all { 0 <= span.start < span.end <= samples.size }
  claim every span in all { span.start + rules.shortest_run <= span.end }
  claim every j in 0..all.size {
    counted_at = all[j].start + rules.shortest_run - 1
    every i in 0..j {
      all[i].end + gap_after(all[i], counted_at, ends, rules) < all[j].start
    }
  }

  // No event touches a burst that has yet to become a run.
  claim if length < rules.shortest_run {
    every span in all { span.end < samples.size - length }
  }

  if length >= rules.shortest_run {
    events_are_apart(samples[..samples.size - length], ends, rules)
  } else if samples.size > 0 {
    events_are_apart(samples[..samples.size - 1], ends, rules)
  }
}

// The samples from `cut` on can only lengthen an event, and only if it wasn't over by then.
pub proof fn events_only_grow(samples: [F32], cut: Int, ends: [Int], rules: EventRules) {
  require 0 <= cut <= samples.size

  spec before = events_in(samples[..cut], ends, rules)
  spec after = events_in(samples, ends, rules)
  spec next_start = cut - run_length(samples[..cut], rules.level)

  claim next_start <= samples.size - run_length(samples, rules.level) and before.size <= after.size
  claim every i, span in before { after[i].start == span.start and after[i].end >= span.end }
  claim every i, span in before {
    if next_start - span.end > gap_after(span, cut, ends, rules) { identical(after[i], span) }
  }

  // One that had been ended can't get another run.
  claim every i, span in before {
    if gap_after(span, cut, ends, rules) == 0 { after[i].runs == span.runs }
  }

  if cut < samples.size {
    earlier = samples[..samples.size - 1]
    last = samples[samples.size - 1]
    events_only_grow(earlier, cut, ends, rules)
    events_are_apart(earlier, ends, rules)
    sample_is_added(earlier, last, ends, rules)
  }
}
