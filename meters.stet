// Turns fast samples of sound, vibration or current into meter readings that a person can follow.

pub module

// A panic or a hang in `feed` would stop the user's whole program.
must not panic
must terminate

// The laws that compare several calls, none of which is compiled.
part laws/calls, laws/events, laws/feeding, laws/likeness, laws/restart

import ./core/channel as channels { Channel, Likeness }
import ./core/events
import ./core/settings as options

pub type Settings = options.Settings
pub type InvalidSetting = options.InvalidSetting
pub type Reading = channels.Reading
pub type Event = events.Event

// Measures one or more channels, which are numbered from 0. Only `new` allocates memory.
pub type Meter {
  channels: List<Channel>,
  // The channel that the next interleaved sample belongs to.
  turn: Size = 0,
} where turn < channels.size
  // Running out of memory would stop the user's program, and `must not panic` doesn't cover that.
  claim @channels.size <= 65_535

pub fn Meter.new(settings: Settings) -> Meter fails InvalidSetting {
  claim succeeds == every setting: InvalidSetting { settings.meets(setting) }
  claim if fails InvalidSetting(refused) { not settings.meets(refused) }
  claim if not settings.meets(:channels) { fails InvalidSetting(:channels) }
  claim if succeeds {
    result.channel_count() == settings.channels and result.turn == 0
  }

  claim if succeeds {
    every channel in result.channels { channel.is_new_from(settings) }
  }

  silent = Channel.new(settings)
  Meter { channels: List.filled(settings.channels, silent) }
}

pub fn Meter.channel_count(self) -> Size { @channels.size }

// Takes interleaved samples: one for each channel in turn. A block may end partway through the
// channels, and the next one carries on from there, unless `start_frame` is called first.
pub fn Meter.feed(edit self, block: [F32]) {
  claim never allocates
  claim was_dealt(old self, block, self)

  for at, sample in block {
    invariant was_dealt(old self, block[..at], self)

    @channels[@turn].add(sample)
    @turn = if @turn + 1 == @channels.size { 0 } else { @turn + 1 }
  }
}

// Makes the next sample in `feed` channel 0's, and changes nothing else. The channels that missed
// an unfinished frame stay one sample behind.
pub fn Meter.start_frame(edit self) {
  claim never allocates
  claim identical(@channels, old @channels)

  @turn = 0
}

// Takes samples that all belong to one channel. It doesn't change whose turn it is in `feed`.
pub fn Meter.feed_channel(edit self, channel: Int, block: [F32]) {
  require 0 <= channel < @channel_count()

  claim never allocates
  claim identical((old @channels)[channel].after(block), @channels[channel])
  claim only_changed(channel, old self, self)

  @channels[channel].feed(block)
}

// Returns what a channel shows after the samples so far. Reading it changes nothing.
pub fn Meter.reading(self, channel: Int) -> Reading {
  require 0 <= channel < @channel_count()

  claim never allocates
  claim @channels[channel].is_shown_by(result)

  @channels[channel].reading()
}

// Returns how many events a channel has ever had. They're numbered from 0.
pub fn Meter.event_count(self, channel: Int) -> Int {
  require 0 <= channel < @channel_count()

  spec own = @channels[channel]

  claim never allocates
  claim if own.is_numbered() { result == own.true_event_count() }

  @channels[channel].event_count()
}

// Returns one of a channel's latest `events_kept` events, or none for any other number.
pub fn Meter.event(self, channel: Int, number: Int) -> Event? {
  require 0 <= channel < @channel_count()

  spec own = @channels[channel]
  spec count = @event_count(channel)

  claim never allocates
  claim (result is not none) == (max(count - own.events_kept(), 0) <= number < count)
  claim if own.is_numbered() and result is some(event) { own.is_true_event(number, event) }

  @channels[channel].event(number)
}

// Returns the event with the highest peak among those that have begun or grown since the last
// clear, even if the log has dropped it. The earliest wins a tie.
pub fn Meter.worst_event(self, channel: Int) -> Event? {
  require 0 <= channel < @channel_count()

  spec own = @channels[channel]

  claim never allocates
  claim (result is not none) == @reading(channel).is_latched
  claim if own.is_numbered() and result is some(event) {
    any number in 0..own.true_event_count() { own.is_true_event(number, event) }
  }

  @channels[channel].worst_event()
}

// Zeroes a channel's counts of overloads and events, forgets its worst event and opens its latch.
// A run or an event that carries on closes the latch again, but isn't counted twice. The log of
// events stays as it is.
pub fn Meter.clear_overloads(edit self, channel: Int) {
  require 0 <= channel < @channel_count()

  claim never allocates
  claim @reading(channel).overloads == 0 and not @reading(channel).is_latched
  claim @channels[channel].is_cleared_from((old @channels)[channel])
  claim only_changed(channel, old self, self)

  @channels[channel].clear_overloads()
}

// Forgets all that a channel's long-term level has taken in, and changes nothing else. The
// channel's next sample begins a new stretch.
pub fn Meter.restart_long_term(edit self, channel: Int) {
  require 0 <= channel < @channel_count()

  claim never allocates
  claim @reading(channel).long_term is none
  claim @channels[channel].is_restarted_from((old @channels)[channel])
  claim only_changed(channel, old self, self)

  @channels[channel].restart_long_term()
}

// Ends a channel's latest event, if it has one, so that the next run to be counted begins a new
// one. The event is over at once, unless the channel's last sample was in one of its runs. The next
// sample could carry that run on, so the event is then over when the run stops.
pub fn Meter.end_event(edit self, channel: Int) {
  require 0 <= channel < @channel_count()

  spec before = old self
  spec own = before.channels[channel]
  spec latest = before.event_count(channel) - 1

  claim never allocates
  claim identical(@reading(channel), before.reading(channel))
  claim @event_count(channel) == before.event_count(channel)
  claim if own.is_numbered() and before.event(channel, latest) is some(event) {
    identical(@event(channel, latest), some(Event { ..event, is_over: not own.is_in_run() }))
  }

  claim only_changed(channel, old self, self)

  @channels[channel].end_event()
}

// Returns how many decibels a level is above `reference`. Silence is minus infinity.
pub fn decibels(level: F64, reference: F64 = 1.0) -> F64 { 20.0 * (level / reference).log10() }

// The claims above are written in terms of these definitions.

// Whether each channel has had its own samples from an interleaved block, in order, and no others.
spec fn was_dealt(before: Meter, block: [F32], after: Meter) -> Bool {
  count = before.channels.size
  after.channels.size == count
    and after.turn == (before.turn + block.size) % count
    and every channel in 0..count {
      own = samples_of(channel, block, before.turn, count)
      identical(before.channels[channel].after(own), after.channels[channel])
    }
}

// One channel's samples, from a block that interleaves `count` channels and starts with `first`.
spec fn samples_of(channel: Int, block: [F32], first: Int, count: Int) -> [F32] {
  require count >= 1

  last = block.last() else return []
  earlier = samples_of(channel, block[..block.size - 1], first, count)
  if (first + block.size - 1) % count == channel { earlier + [last] } else { earlier }
}

spec fn only_changed(channel: Int, before: Meter, after: Meter) -> Bool {
  after.turn == before.turn
    and after.channels.size == before.channels.size
    and every other in 0..before.channels.size {
      other == channel or identical(after.channels[other], before.channels[other])
    }
}
