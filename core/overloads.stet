// Counts runs of overloaded samples, latches them until they're cleared, and logs them as events.

import ./events { Event, EventLog, SampleNumber }
import ./spans {
  EventRules, events_are_apart, events_in, later_ends_are_ignored, peak_from, run_length,
  run_lengths, sample_is_added,
}

pub type Overloads {
  pub readonly level: F32,
  // A run is counted when it reaches this many samples.
  pub readonly shortest_run: Int,
  // The length of the current run, up to `shortest_run`.
  run: Int = 0,
  // The numbers of the next sample and of the current run's first. Between runs they're the same.
  position: SampleNumber = 0,
  run_start: SampleNumber = 0,
  // The highest magnitude in the current run.
  run_peak: F32 = 0.0,
  pub readonly log: EventLog,
  pub readonly count: Int = 0,
  pub readonly is_latched: Bool = false,
  pub readonly history: ProofOnly<History> =
    proof_only(History { samples: [], cleared_at: 0, ends: [] }),
} where 0 <= run <= shortest_run and shortest_run >= 1
  // The last clear and each end came at some point in the samples so far.
  claim 0 <= @history.cleared_at <= @history.samples.size
  claim every at in @history.ends { at <= @history.samples.size }
  // The current run, the count and the latch are what those samples call for.
  claim @run == min(run_length(@history.samples, @level), @shortest_run)
  claim matches_history(@count, @is_latched, @history, @rules())
  // There's a worst event exactly when the latch is closed.
  claim @log.has_worst() == @is_latched
  // `position` counts the samples until it's full, and no run or event lies beyond it.
  claim @position == min(@history.samples.size, Int.max_value())
  claim @run_start <= @position and @log.latest_end() <= @position
  // A run that's been counted and is still going is the end of the latest event.
  claim if @run == @shortest_run { @log.count > 0 and @log.latest_end() == @position }
  // The rest hold until the sample numbers run out. The current run's start and peak are exact.
  claim if @history.is_numbered() {
    @run_start == @position - run_length(@history.samples, @level)
      and identical(@run_peak, peak_from(@history.samples, @run_start))
  }
  // The log has had exactly the events that are in the samples.
  claim if @history.is_numbered() {
    identical(@log.all, events_in(@history.samples, @history.ends, @rules()))
  }
  // Unless a counted run is going, the next run will be clear of the latest event.
  claim if @history.is_numbered() and @run < @shortest_run and @log.count > 0 {
    @log.latest_end() < @run_start
  }
  // The log takes an event as ended just if an end came after its first run was counted.
  claim if @history.is_numbered() {
    every span in @log.all {
      (span.start < @log.ended_before)
        == any at in @history.ends { span.start + @shortest_run <= at }
    }
  }

pub fn Overloads.new(level: F32, shortest_run: Int, gap: Size, kept: Size) -> Overloads {
  require shortest_run >= 1, kept >= 1

  Overloads { level, shortest_run, log: EventLog.new(gap, kept) }
}

pub fn Overloads.add(edit self, sample: F32) {
  claim identical(@history.samples, old @history.samples + [sample])

  // No sample can undo an overload.
  claim @count >= old @count and if old @is_latched { @is_latched }

  proof sample_is_added(@history.samples, sample, @history.ends, @rules())
  @history = proof_only(History { ..@history, samples: @history.samples + [sample] })

  // Sample numbers stop at the largest Int, since an Event can't show more and this mustn't panic.
  @position = @position.saturating_add(1)

  // A NaN fails this test, and so is overloaded.
  if sample.abs() < @level {
    @run = 0
    @run_start = @position
    @run_peak = 0.0
    return
  }

  // A NaN fails this one too, and so has no magnitude.
  if sample.abs() > @run_peak { @run_peak = sample.abs() }

  if @run == @shortest_run {
    @log.extend_run(@position, @run_peak)
  } else if @run == @shortest_run - 1 {
    // The count stops at the largest Int, which takes 2^64 samples to reach.
    @count = @count.saturating_add(1)
    @log.add_run(@run_start, @position, @run_peak)
  }

  if @run < @shortest_run { @run += 1 }
  if @run == @shortest_run { @is_latched = true }
}

// This leaves `run` alone, so that a run which carries on isn't counted again.
pub fn Overloads.clear(edit self) {
  claim @count == 0 and not @is_latched

  @count = 0
  @is_latched = false
  @log.clear()
  @history = proof_only(History { ..@history, cleared_at: @history.samples.size })
}

// This leaves `run` alone too, so that each run is still counted once and is whole in one event.
pub fn Overloads.end_event(edit self) {
  spec ends = old @history.ends + [old @history.samples.size]

  claim identical(@history, History { ..old @history, ends })

  proof events_are_apart(@history.samples, @history.ends, @rules())

  // The events so far stay as they are.
  proof later_ends_are_ignored(@history.samples, @history.ends, ends, @rules())
  @history = proof_only(History { ..@history, ends })
  @log.end_latest()
}

pub fn Overloads.event(self, number: Int) -> Event? { @log.get(number, @run_start) }

pub fn Overloads.worst_event(self) -> Event? { @log.worst(@run_start) }

// The claims on overloads are written in terms of these definitions.

pub spec fn Overloads.rules(self) -> EventRules {
  EventRules { level: @level, shortest_run: @shortest_run, gap: @log.gap }
}

// Whether the two count and latch runs alike, whatever their events.
pub spec fn Overloads.has_runs_of(self, other: Overloads) -> Bool {
  identical(
    (@level, @shortest_run, @run, @count, @is_latched),
    (other.level, other.shortest_run, other.run, other.count, other.is_latched),
  )
}

// Every sample so far, and how many of them came before the last clear and before each end.
pub spec data History { samples: List<F32>, cleared_at: Int, ends: List<Int> }

// Whether each sample has a number that fits in an Int, as it does for millions of years.
pub spec fn History.is_numbered(self) -> Bool { @samples.size <= Int.max_value() }

// Whether a count and a latch are exactly what the samples since the last clear call for.
pub spec fn matches_history(
  count: Int,
  is_latched: Bool,
  history: History,
  rules: EventRules,
) -> Bool {
  lengths = run_lengths(history.samples, history.cleared_at, rules.level)

  // A run passes through each length once, so this counts it once, however long it lasts.
  count == min(lengths.count(length => length == rules.shortest_run), Int.max_value())
    and is_latched == lengths.any(length => length >= rules.shortest_run)
}
