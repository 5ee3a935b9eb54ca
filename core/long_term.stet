// The average power of everything since the last restart, apart from silent and quiet stretches.

import ./histogram { Histogram }

pub type LongTerm {
  // How many samples make a stretch.
  stretch: Size,
  // A stretch with no more power than this is silent.
  silent_power: F64,
  // How many samples the unfinished stretch has had, and the total of their powers.
  filled: Size = 0,
  total: F64 = 0.0,
  // Whether any of them was above the noise floor. If none was, rounding can still lift their mean
  // over it.
  has_signal: Bool = false,
  finished: Histogram,
} where filled < stretch
  claim @silent_power >= 0.0

pub fn LongTerm.new(stretch: Size, noise_floor: F64, gate_db: F64) -> LongTerm {
  require stretch >= 1, noise_floor >= 0.0

  LongTerm {
    stretch,
    silent_power: noise_floor * noise_floor,
    finished: Histogram.new(F64(10.0).pow(-gate_db / 10.0)),
  }
}

// Adds one sample's power.
pub fn LongTerm.add(edit self, power: F64) {
  @total += power
  if power > @silent_power { @has_signal = true }
  if @filled + 1 < @stretch {
    @filled += 1
    return
  }

  // Silence stays out of the histogram, where it would lower the gate for everything else.
  mean = @total / F64(@stretch)
  if @has_signal and mean > @silent_power { @finished.add(mean) }
  @start_stretch()
}

// Forgets every sample, including those of the unfinished stretch.
pub fn LongTerm.restart(edit self) {
  @finished.clear()
  @start_stretch()
}

fn LongTerm.start_stretch(edit self) {
  @filled = 0
  @total = 0.0
  @has_signal = false
}

// Returns none until a stretch that isn't silent has finished.
pub fn LongTerm.power(self) -> F64? { @finished.gated_mean() }

// The claims on a restart are written in terms of these definitions.

pub spec fn LongTerm.is_empty(self) -> Bool {
  @filled == 0 and identical(@total, 0.0) and not @has_signal and @finished.is_empty()
}

pub spec fn LongTerm.has_rules_of(self, other: LongTerm) -> Bool {
  @stretch == other.stretch
    and identical(@silent_power, other.silent_power)
    and @finished.has_rules_of(other.finished)
}
