// Meters an hour of 48 kHz stereo, to show that no count or average drifts over a long run.

import meters { Event, Meter, Settings }

const sample_rate = 48_000

// Two seconds of a square wave, which is five stretches. The right channel is half as loud.
fn tone(level: F32) -> List<F32> {
  frames = [level, level / 2.0, -level, -level / 2.0]
  List.filled_by(4 * sample_rate, i => frames[i % 4])
}

fn main() {
  var meter = Meter.new(Settings { sample_rate: F64(sample_rate), channels: 2 })

  // The loud tone overloads only the left channel, and the pause is far under the gate.
  loud = tone(1.1)
  pause = tone(0.001)
  for _ in 0..900 {
    meter.feed(pause)
    meter.feed(loud)
  }

  for channel, (level, overloads) in [(1.1, 900), (0.55, 0)] {
    reading = meter.reading(channel)
    is_right = reading.overloads == overloads
      and reading.events == overloads
      and reading.is_latched == (overloads > 0)
      and [reading.bar, reading.peak, reading.long_term else 0.0].all(x => x.is_near(level, 1e-7))
      and reading.rms.is_near(level * (1.0 - F64(-2.0 / 0.3).exp()).sqrt(), 1e-5)
    if not is_right { panic("channel {channel} reads {reading}") }
  }

  last = Event {
    start: 3598 * sample_rate,
    length: 2 * sample_rate,
    peak: F64(F32(1.1)),
    runs: 1,
    is_over: false,
  }

  if meter.event(0, 899) != last { panic("the last event isn't {last}") }
}
