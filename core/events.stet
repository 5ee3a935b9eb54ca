// Gathers runs of overloaded samples into events, and keeps the latest of them and the worst.

import ./spans { Span, extended, with_run }

// One incident: runs of overloaded samples, each within `event_gap` of the one before.
pub data Event {
  // The number of its first sample, counting the channel's samples from 0 since the meter was made.
  start: Int,
  // How many samples there are from its first run's first to its latest run's last, both included.
  length: Int,
  // The highest magnitude in its runs. It's 0 if they have only NaNs.
  peak: F64,
  runs: Int,
  // Whether it's final, because no later samples could add to it.
  is_over: Bool,
}

pub type SampleNumber = Int where it >= 0

// An event as it's stored. `end` is the number of the sample after its last.
data Entry { start: SampleNumber = 0, end: SampleNumber = 0, peak: F32 = 0.0, runs: Int = 0 }

pub type EventLog {
  // The most samples that may lie between two runs of one event.
  pub readonly gap: Size,
  // A ring of the latest events, and the slot that has the very latest.
  slots: List<Entry>,
  newest: Size = 0,
  // How many events there have ever been, and how many have begun since the last clear.
  pub readonly count: Int = 0,
  pub readonly since_clear: Int = 0,
  // Whether the latest event has begun or grown since then, and a copy of the worst earlier one
  // that has, as the ring may drop it.
  has_grown: Bool = false,
  worst_earlier: Entry? = none,
  // The events that start before this sample have been ended, and take no more runs.
  pub readonly ended_before: SampleNumber = 0,
  // Every event that there has been.
  pub readonly all: ProofOnly<List<Span>> = proof_only([]),
}
  where newest < slots.size
    // Each event takes up a sample, so these counts can't overflow.
    and 0 <= since_clear <= count <= slots[newest].end
  claim @count == @all.size
  claim if @has_grown { @count > 0 }
  claim @ended_before <= @slots[@newest].end
  claim if @count == 0 { @slots[@newest].end == 0 }
  claim if @count > 0 { @slots[@newest].stores(@all[@count - 1]) }
  claim every slot, entry in @slots {
    number = @count - 1 - age_in(slot, @newest, @slots.size)
    if 0 <= number < @all.size { entry.stores(@all[number]) }
  }
  claim if @worst_earlier is some(entry) {
    any number in 0..@all.size - 1 { entry.stores(@all[number]) }
  }

pub fn EventLog.new(gap: Size, kept: Size) -> EventLog {
  require kept >= 1

  EventLog { gap, slots: List.filled(kept, Entry {}) }
}

// Takes a run that has just been counted, which covers the samples `start..end`.
pub fn EventLog.add_run(edit self, start: SampleNumber, end: SampleNumber, peak: F32) {
  proved require start <= end, max(@latest_end(), 1) <= end

  spec gap = old @gap_for(@slots[@newest].start)

  claim identical(@all, with_run(old @all, Span { start, end, peak, runs: 1 }, gap))

  if @count == 0 or not @reaches(@slots[@newest], start) {
    @worst_earlier = @worst_entry()
    @newest = if @newest + 1 == @slots.size { 0 } else { @newest + 1 }
    @slots[@newest] = Entry { start, peak }
    @count += 1
    @since_clear += 1
  }

  @all = proof_only(with_run(@all, Span { start, end, peak, runs: 1 }, gap))
  edit latest = @slots[@newest]
  latest.runs = latest.runs.saturating_add(1)
  latest.grow(end, peak)
  @has_grown = true
}

// Takes the latest run's new end and peak.
pub fn EventLog.extend_run(edit self, end: SampleNumber, peak: F32) {
  proved require @count > 0, @latest_end() <= end

  claim identical(@all, extended(old @all, end, peak))

  @all = proof_only(extended(@all, end, peak))
  @slots[@newest].grow(end, peak)
  @has_grown = true
}

fn Entry.grow(edit self, end: SampleNumber, peak: F32) {
  claim @end == end

  @end = end
  if peak > @peak { @peak = peak }
}

// This leaves the ring alone, so that an event which carries on isn't counted again.
pub fn EventLog.clear(edit self) {
  @since_clear = 0
  @has_grown = false
  @worst_earlier = none
}

pub fn EventLog.end_latest(edit self) { @ended_before = @slots[@newest].end }

// Returns an event that's still kept. No run that's yet to end can start before `next_start`.
pub fn EventLog.get(self, number: Int, next_start: SampleNumber) -> Event? {
  claim (result is not none) == (max(@all.size - @capacity(), 0) <= number < @all.size)
  claim if result is some(event) {
    event.shows(@all[number], next_start, @gap_for(@all[number].start))
  }

  if not (0 <= number < @count) { return none }
  age = @count - 1 - number
  if age >= @slots.size { return none }
  @shown(@slots[(@newest - age).floor_mod(@slots.size)], next_start)
}

pub fn EventLog.worst(self, next_start: SampleNumber) -> Event? {
  claim (result is not none) == @has_worst()
  claim if result is some(event) {
    any span in @all { event.shows(span, next_start, @gap_for(span.start)) }
  }

  @shown(try @worst_entry(), next_start)
}

fn EventLog.worst_entry(self) -> Entry? {
  if not @has_grown { return none }
  latest = @slots[@newest]

  // The earlier event wins a tie.
  if @worst_earlier is some(earlier) and earlier.peak >= latest.peak { earlier } else { latest }
}

fn EventLog.shown(self, entry: Entry, next_start: SampleNumber) -> Event {
  Event {
    start: entry.start,
    length: entry.end - entry.start,
    peak: F64(entry.peak),
    runs: entry.runs,
    is_over: not @reaches(entry, next_start),
  }
}

// Whether a run that starts there is near enough to join an event.
fn EventLog.reaches(self, entry: Entry, start: SampleNumber) -> Bool {
  // With no gap, an event that's been ended gets only the rest of a run that it already has.
  gap = if entry.start < @ended_before { 0 } else { @gap }
  start - entry.end <= gap
}

// The claims on a log are written in terms of these definitions.

pub spec fn EventLog.latest_end(self) -> Int { @slots[@newest].end }

pub spec fn EventLog.has_worst(self) -> Bool { @has_grown }

pub spec fn EventLog.capacity(self) -> Int { @slots.size }

// The gap that the event with this start now allows.
spec fn EventLog.gap_for(self, start: Int) -> Int {
  if start < @ended_before { 0 } else { @gap }
}

// Whether an event is exactly this span, and is over just if the next run can't join it.
internal spec fn Event.shows(self, span: Span, next_start: Int, gap: Int) -> Bool {
  @start == span.start
    and @length == span.end - span.start
    and identical(@peak, F64(span.peak))
    and @runs == min(span.runs, Int.max_value())
    and @is_over == (next_start - span.end > gap)
}

spec fn Entry.stores(self, span: Span) -> Bool {
  @start == span.start
    and @end == span.end
    and identical(@peak, span.peak)
    and @runs == min(span.runs, Int.max_value())
}

// How many events have begun since the one in a slot.
spec fn age_in(slot: Int, newest: Int, slots: Int) -> Int {
  if slot <= newest { newest - slot } else { newest - slot + slots }
}
