// What the tests in this folder share.

import meters { Event, Meter, Settings }

// The defaults, at a rate where one sample lasts a millisecond.
pub const mono = Settings { sample_rate: 1000.0 }

pub fn steady(level: F32, samples: Size) -> List<F32> { List.filled(samples, level) }

pub fn fed(settings: Settings, samples: [F32]) -> Meter {
  var meter = Meter.new(settings)
  meter.feed(samples)
  meter
}

// Expects that a steady level would finish the first stretch that counts on exactly its last
// sample. The caller's meter isn't fed.
pub fn expect_first_stretch(take meter: Meter, level: F32, samples: Size) {
  meter.feed(steady(level, samples - 1))
  expect meter.reading(0).long_term is none

  meter.feed([level])
  expect meter.reading(0).long_term == F64(level)
}

// The long-term level after each part's level has lasted for its number of samples.
pub fn long_term_after(settings: Settings, parts: [(F32, Size)]) -> F64? {
  var meter = Meter.new(settings)
  for (level, samples) in parts { meter.feed(steady(level, samples)) }
  meter.reading(0).long_term
}

// Feeds a click and then silence, until the peak first sinks. It returns how many silent samples
// the click was held through, and gives up at a million.
pub fn time_a_click(edit meter: Meter) -> Int? {
  meter.feed([1.0])
  for held in 0..1_000_000 {
    meter.feed([0.0])
    if meter.reading(0).peak < 1.0 { return held }
  }

  none
}

// Runs join if no more than three samples lie between them.
pub const short_gap = Settings { ..mono, event_gap: 3ms }

pub fn open(start: Int, length: Int, peak: F64, runs: Int) -> Event {
  Event { start, length, peak, runs, is_over: false }
}

pub fn over(start: Int, length: Int, peak: F64, runs: Int) -> Event {
  Event { start, length, peak, runs, is_over: true }
}

// The events that a channel still has, oldest first.
pub fn kept(meter: Meter, channel: Int = 0) -> List<Event> {
  var events = List<Event>()
  for number in 0..meter.event_count(channel) {
    if meter.event(channel, number) is some(event) { events.push(event) }
  }

  events
}

// What's left of a step after one time constant, which is 1/e.
pub const left_over = 0.36787944117144233

// A sample rate, and how many samples it has in 80ms.
pub fn each_rate() -> (F64, Size) {
  each((37.5, 3), (1000.0, 80), (44_100.0, 3528), (48_000.0, 3840), (192_000.0, 15_360))
}
