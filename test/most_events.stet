// Overfills the longest log on each of the most channels, and reads every event back.

import meters { Event, Meter, Settings }

const channels = 65_535
const events_kept = 256
const count = 300

// Each event is one sample, and lower than the one before.
fn expected(number: Int) -> Event {
  Event { start: 2 * number, length: 1, peak: F64(count - number), runs: 1, is_over: true }
}

fn main() {
  check_events(divided_by_gaps())
  check_events(divided_by_ends())
}

fn divided_by_gaps() -> Meter {
  var meter = Meter.new(Settings { sample_rate: 1000.0, channels, event_gap: 0s, events_kept })
  block = List.filled_by(2 * count, i => F32(if i % 2 == 0 { expected(i / 2).peak } else { 0.0 }))
  for channel in 0..channels { meter.feed_channel(channel, block) }
  meter
}

fn divided_by_ends() -> Meter {
  var meter = Meter.new(Settings { sample_rate: 1000.0, channels, event_gap: 1h, events_kept })
  for channel in 0..channels {
    for number in 0..count {
      meter.feed_channel(channel, [F32(expected(number).peak), 0.0])
      meter.end_event(channel)
    }
  }

  meter
}

fn check_events(meter: Meter) {
  for channel in 0..channels {
    if meter.event_count(channel) != count or meter.worst_event(channel) != expected(0) {
      panic("channel {channel} has the wrong count or worst event")
    }

    for number in 0..count {
      event = meter.event(channel, number)
      is_right = if number < count - events_kept {
        event is none
      } else {
        event == expected(number)
      }

      if not is_right { panic("channel {channel} has the wrong event {number}") }
    }
  }
}
