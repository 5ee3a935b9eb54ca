// The average power of everything since the last restart, apart from silent and quiet stretches.

import ./histogram { Histogram }
import ./noise_floor { NoiseFloor, PowerSum }

pub type LongTerm {
  // How many samples make a stretch.
  pub readonly stretch: Size,
  // A stretch that isn't above this is silent.
  floor: NoiseFloor,
  // How many samples the unfinished stretch has had, and their powers.
  filled: Size = 0,
  sum: PowerSum = PowerSum.new(),
  finished: Histogram,
} where filled < stretch

pub fn LongTerm.new(stretch: Size, floor: NoiseFloor, gate_db: F64) -> LongTerm {
  require stretch >= 1

  LongTerm { stretch, floor, finished: Histogram.new(F64(10.0).pow(-gate_db / 10.0)) }
}

// Adds one sample's power.
pub fn LongTerm.add(edit self, power: F64) {
  @sum.add(power)
  if @filled + 1 < @stretch {
    @filled += 1
    return
  }

  // Silence stays out of the histogram, where it would lower the gate for everything else.
  // `mean > 0.0` leaves out nothing more, since even one tiny F32 in the longest stretch gives a
  // mean above 0. It's what proves that the histogram, which takes a logarithm, never gets a 0.
  mean = @sum.total / F64(@stretch)
  if mean > 0.0 and @sum.is_above(@floor, @stretch) { @finished.add(mean) }
  @start_stretch()
}

// Forgets every sample, including those of the unfinished stretch.
pub fn LongTerm.restart(edit self) {
  @finished.clear()
  @start_stretch()
}

fn LongTerm.start_stretch(edit self) {
  @filled = 0
  @sum = PowerSum.new()
}

// Returns none until a stretch that isn't silent has finished.
pub fn LongTerm.power(self) -> F64? { @finished.gated_mean() }

// The claims on a restart are written in terms of these definitions.

pub spec fn LongTerm.is_empty(self) -> Bool {
  @filled == 0 and @sum.is_empty() and @finished.is_empty()
}

pub spec fn LongTerm.has_rules_of(self, other: LongTerm) -> Bool {
  @stretch == other.stretch
    and identical(@floor, other.floor)
    and @finished.has_rules_of(other.finished)
}
