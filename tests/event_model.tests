// Compares a meter's events with slow ones, which are worked out afresh from every sample so far.
// The model is written from the rules' words, and mustn't call the package.

import meters { Event, Meter, Settings }
import random { Rng }
import ./helpers { steady }

// One channel's samples, and how many of them came before its last clear and before each end.
data Recording { samples: List<F32> = [], cleared_at: Int = 0, ends: List<Int> = [] }

data Run { first: Int, last: Int }

fn runs_in(samples: [F32], settings: Settings) -> List<Run> {
  var runs = List<Run>(), first = 0
  for burst in samples.split_where(x => -settings.overload_level < x < settings.overload_level) {
    if burst.size >= settings.overload_run {
      runs.push(Run { first, last: first + burst.size - 1 })
    }

    first += burst.size + 1
  }

  runs
}

// Each event's runs. One sample lasts a millisecond.
fn groups_in(samples: [F32], ends: [Int], settings: Settings) -> List<List<Run>> {
  gap = settings.event_gap.micros().ceil_div(1000)
  runs = runs_in(samples, settings)

  // The next run to be counted after an end begins a new event.
  firsts = ends.filter_map(at => runs.find_where(run => run.first + settings.overload_run > at))

  var groups = List<List<Run>>()
  for i, run in runs {
    if i == 0 or firsts.has(i) or run.first - runs[i - 1].last - 1 > gap { groups.push([]) }
    groups[groups.size - 1].push(run)
  }

  groups
}

fn events_in(samples: [F32], ends: [Int], settings: Settings) -> List<Event> {
  // If anything could add to an event, then overloading from now on does.
  later = groups_in(samples + steady(F32.infinity(), settings.overload_run), ends, settings)

  var events = List<Event>()
  for number, runs in groups_in(samples, ends, settings) {
    inside = runs.flat_map(run => copy samples[run.first..run.last + 1])
    events.push(Event {
      start: runs[0].first,
      length: runs[runs.size - 1].last - runs[0].first + 1,
      peak: inside.filter(x => not x.is_nan()).map(x => F64(x).abs()).max() else 0.0,
      runs: runs.size,
      is_over: later[number] == runs,
    })
  }

  events
}

fn expect_events_agree(meter: Meter, channel: Int, recording: Recording, settings: Settings) {
  events = events_in(recording.samples, recording.ends, settings)
  expect meter.event_count(channel) == events.size
  for number in -1..=events.size {
    if max(events.size - settings.events_kept, 0) <= number < events.size {
      expect meter.event(channel, number) == events[number]
    } else {
      expect meter.event(channel, number) is none
    }
  }

  groups = groups_in(recording.samples, recording.ends, settings)
  expect meter.reading(channel).events
    == groups.count(runs => runs[0].first + settings.overload_run > recording.cleared_at)

  // The sort is stable, so the earliest wins a tie.
  recent = events.filter(event => event.start + event.length > recording.cleared_at)
  expect meter.worst_event(channel) == recent.sorted_by(event => -event.peak).first()
  expect meter.reading(channel).is_latched == (recent.size > 0)
}

// There are only a few loud values, so that peaks often tie.
fn any_sample(edit rng: Rng, loud_share: F64) -> F32 {
  if rng.float() >= loud_share { return [F32(0.0), -0.5, 0.999][rng.below(3)] }
  if rng.below(40) == 0 { return [F32.infinity(), -F32.infinity()][rng.below(2)] }
  [F32.nan(), 1.0, -1.0, 2.0, -3.0, 3.0, 4.5][rng.below(7)]
}

test "events agree with slow ones after any feeds, clears, restarts and ends" (seed: u32) {
  var rng = random.new(seed)
  settings = Settings {
    sample_rate: 1000.0,
    channels: 1 + rng.below(3),
    overload_level: [F32(1.0), 1.0, 2.0, F32.infinity()][rng.below(4)],
    overload_run: 1 + rng.below(4),
    event_gap: rng.below(12) * 500us,
    events_kept: 1 + rng.below(5),
  }

  loud_share = 0.2 + 0.6 * rng.float()
  longest_block = [1, 1, 6][rng.below(3)]
  end_share = [0.0, 0.1, 0.4][rng.below(3)]
  var meter = Meter.new(settings), dealt = 0
  var recordings = List.filled(settings.channels, Recording {})
  for _ in 0..120 {
    channel = rng.below(settings.channels)
    block = List.filled_by(1 + rng.below(longest_block), _ => any_sample(edit rng, loud_share))
    match rng.below(16) {
      0 => meter.restart_long_term(channel)
      1 => {
        meter.clear_overloads(channel)
        recordings[channel].cleared_at = recordings[channel].samples.size
      }
      2..=7 => {
        meter.feed_channel(channel, block)
        recordings[channel].samples += block
      }
      else => {
        meter.feed(block)
        for sample in block {
          recordings[dealt % settings.channels].samples.push(sample)
          dealt += 1
        }
      }
    }

    if rng.float() < end_share {
      meter.end_event(channel)
      recordings[channel].ends.push(recordings[channel].samples.size)
    }

    for shown, recording in recordings { expect_events_agree(meter, shown, recording, settings) }
  }
}
