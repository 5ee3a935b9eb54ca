// Turns fast samples of sound, vibration or current into meter readings that a person can follow.

pub module

must only panic explicitly

import ./core/channel as channels { Channel }
import ./core/settings as options

pub type Settings = options.Settings
pub type InvalidSetting = options.InvalidSetting
pub type Reading = channels.Reading

// Measures one or more channels, which are numbered from 0. Only `new` allocates memory.
pub type Meter {
  channels: List<Channel>,
  // The channel that the next interleaved sample belongs to.
  turn: Size = 0,
} where turn < channels.size

pub fn Meter.new(settings: Settings) -> Meter fails InvalidSetting {
  claim if succeeds { result.channel_count() == settings.channels }

  silent = Channel.new(settings)
  Meter { channels: List.filled(settings.channels, silent) }
}

pub fn Meter.channel_count(self) -> Size { @channels.size }

// Takes interleaved samples: one for each channel in turn. A block may end partway through the
// channels, and the next one carries on from there.
pub fn Meter.feed(edit self, block: [F32]) {
  claim never allocates

  for sample in block { @add(sample) }
}

fn Meter.add(edit self, sample: F32) {
  @channels[@turn].add(sample)
  @turn = if @turn + 1 == @channels.size { 0 } else { @turn + 1 }
}

// Takes samples that all belong to one channel. It doesn't change whose turn it is in `feed`.
pub fn Meter.feed_channel(edit self, channel: Int, block: [F32]) {
  require 0 <= channel < @channel_count()

  claim never allocates

  edit target = @channels[channel]
  for sample in block { target.add(sample) }
}

// Returns what a channel shows after the samples so far. Reading it changes nothing.
pub fn Meter.reading(self, channel: Int) -> Reading {
  require 0 <= channel < @channel_count()

  claim never allocates

  @channels[channel].reading()
}

// Zeroes a channel's count of overloads, and opens its latch. A run that carries on closes the
// latch again, but isn't counted twice.
pub fn Meter.clear_overloads(edit self, channel: Int) {
  require 0 <= channel < @channel_count()

  claim never allocates
  claim @reading(channel).overloads == 0 and not @reading(channel).is_latched

  @channels[channel].clear_overloads()
}

// Returns how many decibels a level is above `reference`. Silence is minus infinity.
pub fn decibels(level: F64, reference: F64 = 1.0) -> F64 { 20.0 * (level / reference).log10() }
