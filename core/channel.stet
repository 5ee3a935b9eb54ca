// All that's measured of one channel. It takes a sample at a time and keeps nothing per block,
// which is why a block's size can't affect a reading.

import ./events { Event }
import ./follower { Follower, share_per_sample }
import ./long_term { LongTerm }
import ./noise_floor { NoiseFloor }
import ./overloads { Overloads, matches_history }
import ./peak { Peak, covers_recent }
import ./settings { InvalidSetting, Settings, is_rounded_up }
import ./spans {
  EventRules, Span, ends_carry_on, events_are_apart, events_in, events_only_grow, gap_after,
  later_ends_are_ignored, run_length,
}

// What one channel shows. Levels are in the samples' own unit, and are never negative.
pub data Reading {
  // The samples' magnitude, steadied by the attack and release times.
  bar: F64,
  // The square root of the recent average power.
  rms: F64,
  // The highest magnitude within the hold time, or an older peak that hasn't yet sunk below it.
  peak: F64,
  // The rms of the finished stretches since the last restart, apart from quiet ones. It's none
  // until there's one above the noise floor.
  long_term: F64?,
  // How many runs of overloaded samples have been counted since the last clear.
  overloads: Int,
  // Whether there's been an overload since the last clear, even one that was counted before it.
  is_latched: Bool,
  // How many events have had their first run counted since the last clear.
  events: Int,
}

pub type Channel {
  bar: Follower,
  power: Follower,
  peak: Peak,
  long_term: LongTerm,
  overloads: Overloads,
}
  claim @peak.holds(@overloads.history.samples)

pub fn Channel.new(settings: Settings) -> Channel fails InvalidSetting {
  claim if succeeds { result.is_new_from(settings) }

  counts = settings.check()
  rate = settings.sample_rate

  Channel {
    bar: Follower.new(settings.attack, settings.release, rate),
    power: Follower.new(settings.averaging, settings.averaging, rate),
    peak: Peak.new(counts.peak_hold, share_per_sample(settings.peak_release, rate)),
    long_term: LongTerm.new(counts.stretch, NoiseFloor.new(settings.noise_floor), settings.gate_db),
    overloads: Overloads.new(
      settings.overload_level, settings.overload_run, counts.event_gap, settings.events_kept,
    ),
  }
}

pub fn Channel.add(edit self, sample: F32) {
  // A NaN or an infinity would stay in an average forever. Any other F32's square fits in an F64.
  level = if sample.is_finite() { F64(sample.abs()) } else { 0.0 }
  @bar.add(level)
  @power.add(level * level)
  @long_term.add(level * level)
  @peak.add(sample)
  @overloads.add(sample)
}

pub fn Channel.feed(edit self, block: [F32]) {
  claim identical((old self).after(block), self)

  for sample in block { @add(sample) }
}

pub fn Channel.clear_overloads(edit self) {
  claim @is_cleared_from(old self)

  @overloads.clear()
}

pub fn Channel.restart_long_term(edit self) { @long_term.restart() }

pub fn Channel.end_event(edit self) { @overloads.end_event() }

pub fn Channel.reading(self) -> Reading {
  Reading {
    bar: @bar.value,
    rms: @power.value.sqrt(),
    peak: @peak.value(),
    long_term: @long_term.power().map(power => power.sqrt()),
    overloads: @overloads.count,
    is_latched: @overloads.is_latched,
    events: @overloads.log.since_clear,
  }
}

pub fn Channel.event_count(self) -> Int { @overloads.log.count }

pub fn Channel.event(self, number: Int) -> Event? { @overloads.event(number) }

pub fn Channel.worst_event(self) -> Event? { @overloads.worst_event() }

// The claims here and in meters.stet are written in terms of these definitions.

// Every sample that the channel has been given.
spec fn Channel.received(self) -> [F32] { @overloads.history.samples }

// How many of them came before each call of `end_event`.
spec fn Channel.ends(self) -> [Int] { @overloads.history.ends }

spec fn Channel.event_rules(self) -> EventRules { @overloads.rules() }

// Whether a reading's peak covers all that's within the hold time, and its overloads are exact.
pub spec fn Channel.is_shown_by(self, reading: Reading) -> Bool {
  covers_recent(reading.peak, @received(), @peak.hold)
    and matches_history(reading.overloads, reading.is_latched, @overloads.history, @event_rules())
}

pub spec fn Channel.is_numbered(self) -> Bool { @overloads.history.is_numbered() }

// Whether the last sample was in a run that's been counted.
pub spec fn Channel.is_in_run(self) -> Bool {
  run_length(@received(), @overloads.level) >= @overloads.shortest_run
}

// Every event in the samples that the channel has been given.
spec fn Channel.true_events(self) -> [Span] { events_in(@received(), @ends(), @event_rules()) }

pub spec fn Channel.true_event_count(self) -> Int { @true_events().size }

pub spec fn Channel.events_kept(self) -> Int { @overloads.log.capacity() }

// Whether an event is exactly the one with that number.
pub spec fn Channel.is_true_event(self, number: Int, event: Event) -> Bool {
  // Any overloaded samples at the end may yet become a run.
  next_start = @received().size - run_length(@received(), @overloads.level)
  span = @true_events().get(number) else return false
  gap = gap_after(span, @received().size, @ends(), @event_rules())
  event.shows(span, next_start, gap)
}

pub spec fn Channel.is_new_from(self, settings: Settings) -> Bool {
  @received().size == 0
    and @ends().size == 0
    and @has_empty_long_term()
    and is_rounded_up(@long_term.stretch, settings.stretch, settings.sample_rate)
    and is_rounded_up(@peak.hold, settings.peak_hold, settings.sample_rate)
    and @overloads.level == settings.overload_level
    and @overloads.shortest_run == settings.overload_run
    and is_rounded_up(@overloads.log.gap, settings.event_gap, settings.sample_rate)
    and @events_kept() == settings.events_kept
}

// Whether this is `before` with its overloads cleared, and nothing else changed.
pub spec fn Channel.is_cleared_from(self, before: Channel) -> Bool {
  @overloads.history.cleared_at == before.received().size
    and @has_rules_of(before)
    and @is_like(before, :averages)
    and identical(@peak, before.peak)
    and identical(@received(), before.received())
    and @ends() == before.ends()
}

// Whether this is `before` with its long-term level restarted, and nothing else changed.
pub spec fn Channel.is_restarted_from(self, before: Channel) -> Bool {
  @has_empty_long_term() and @has_rules_of(before) and @is_like(before, :all_but_long_term)
}

pub spec fn Channel.has_empty_long_term(self) -> Bool { @long_term.is_empty() }

// What two channels have in common. The averages are the bar, the power and the long-term level.
pub spec type Likeness = all | long_term | averages | all_but_long_term | all_but_events

pub spec fn Channel.is_like(self, other: Channel, likeness: Likeness) -> Bool {
  same_averages = identical((@bar, @power, @long_term), (other.bar, other.power, other.long_term))
  match likeness {
    :all => identical(self, other)
    :long_term => identical(@long_term, other.long_term)
    :averages => same_averages
    :all_but_long_term => identical(
      (@bar, @power, @peak, @overloads),
      (other.bar, other.power, other.peak, other.overloads),
    )
    :all_but_events => same_averages
      and identical(@peak, other.peak)
      and identical(@received(), other.received())
      and @overloads.has_runs_of(other.overloads)
  }
}

spec fn Channel.has_rules_of(self, other: Channel) -> Bool {
  @peak.hold == other.peak.hold
    and identical(@event_rules(), other.event_rules())
    and @events_kept() == other.events_kept()
    and @long_term.has_rules_of(other.long_term)
}

// Whether this is `before` at some later time.
pub spec fn Channel.carries_on_from(self, before: Channel) -> Bool {
  size = before.received().size
  @has_rules_of(before)
    and size <= @received().size
    and identical(@received()[..size], before.received())
    and ends_carry_on(before.ends(), @ends(), size)
}

// A later event with an earlier one's number or start is the same if that was over, and has the
// same runs if there had just been an end.
pub proof fn event_carries_on(before: Channel, after: Channel, event: Event, again: Event) {
  require after.carries_on_from(before)

  claim every i in 0..before.true_event_count() {
    every j in 0..after.true_event_count() {
      if before.is_true_event(i, event)
          and after.is_true_event(j, again)
          and (i == j or again.start == event.start) {
        (not event.is_over or identical(again, event))
          and if before.ends().has(before.received().size) { again.runs == event.runs }
      }
    }
  }

  rules = after.event_rules()
  later_ends_are_ignored(before.received(), before.ends(), after.ends(), rules)
  events_are_apart(before.received(), before.ends(), rules)
  events_are_apart(after.received(), after.ends(), rules)
  events_only_grow(after.received(), before.received().size, after.ends(), rules)
}

// What the channel becomes if it's given these samples one at a time.
pub spec fn Channel.after(self, samples: [F32]) -> Channel {
  claim identical(result.received(), @received() + samples) and result.has_rules_of(self)
  claim result.ends() == @ends()

  // No samples can undo an overload.
  claim result.overloads.history.cleared_at == @overloads.history.cleared_at
    and result.overloads.count >= @overloads.count
    and (result.overloads.is_latched or not @overloads.is_latched)

  last = samples.last() else return self
  with_sample(@after(samples[..samples.size - 1]), last)
}

// Lets a claim call `add`.
fn with_sample(take channel: Channel, sample: F32) -> Channel {
  channel.add(sample)
  channel
}
