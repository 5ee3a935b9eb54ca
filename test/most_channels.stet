// Meters two takes on the most channels that a meter can have, and restarts every other channel.

import meters { Meter, Settings }

const channels = 65_535

fn feed_stretch(edit meter: Meter, level: F32) {
  frame = List.filled(channels, level)
  for _ in 0..40 { meter.feed(frame) }
}

fn main() {
  var meter = Meter.new(Settings { sample_rate: 100.0, channels })
  feed_stretch(edit meter, 8.0)
  for channel in 0..channels by 2 { meter.restart_long_term(channel) }
  feed_stretch(edit meter, 0.5)

  for channel in 0..channels {
    reading = meter.reading(channel)
    long_term = if channel % 2 == 0 { 0.5 } else { 8.0 }
    is_right = reading.long_term == long_term and reading.peak == 8.0 and reading.overloads == 1
    if not is_right { panic("channel {channel} reads {reading}") }
  }
}
