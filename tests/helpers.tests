// What the tests in this folder share.

import meters { Meter, Settings }

// The defaults, at a rate where one sample lasts a millisecond.
pub const mono = Settings { sample_rate: 1000.0 }

pub fn steady(level: F32, samples: Size) -> List<F32> { List.filled(samples, level) }

pub fn fed(settings: Settings, samples: [F32]) -> Meter {
  var meter = Meter.new(settings)
  meter.feed(samples)
  meter
}

// Expects that a steady level would finish the first stretch that counts on exactly its last
// sample. The caller's meter isn't fed.
pub fn expect_first_stretch(take meter: Meter, level: F32, samples: Size) {
  meter.feed(steady(level, samples - 1))
  expect meter.reading(0).long_term is none

  meter.feed([level])
  expect meter.reading(0).long_term == F64(level)
}

// The long-term level after each part's level has lasted for its number of samples.
pub fn long_term_after(settings: Settings, parts: [(F32, Size)]) -> F64? {
  var meter = Meter.new(settings)
  for (level, samples) in parts { meter.feed(steady(level, samples)) }
  meter.reading(0).long_term
}
