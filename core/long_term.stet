// The average power of everything since the last restart, apart from silent and quiet stretches.

import ./histogram { Histogram }

// The noise floor, its square and a stretch's total are all rounded, which together can put a
// stretch that's at the floor over it, but by less than this share of its power.
const floor_margin = 1e-15

pub type LongTerm {
  // How many samples make a stretch.
  pub readonly stretch: Size,
  // A stretch with no more power than this is silent.
  silent_power: F64,
  // How many samples the unfinished stretch has had, and the total of their powers.
  filled: Size = 0,
  total: F64 = 0.0,
  // What rounding has left out of that total, which can decide a stretch that's just at the floor.
  lost: F64 = 0.0,
  // Whether any of them was above the noise floor. If none was, the stretch is silent, even if it's
  // so long that `lost` has been rounded too.
  has_signal: Bool = false,
  finished: Histogram,
} where filled < stretch
  claim @silent_power >= 0.0

pub fn LongTerm.new(stretch: Size, noise_floor: F64, gate_db: F64) -> LongTerm {
  require stretch >= 1, noise_floor >= 0.0

  LongTerm {
    stretch,
    silent_power: noise_floor * noise_floor,
    finished: Histogram.new(F64(10.0).pow(-gate_db / 10.0)),
  }
}

// Adds one sample's power.
pub fn LongTerm.add(edit self, power: F64) {
  @lost += rounding_error(@total, power)
  @total += power
  if power > @silent_power { @has_signal = true }
  if @filled + 1 < @stretch {
    @filled += 1
    return
  }

  // Silence stays out of the histogram, where it would lower the gate for everything else.
  mean = @total / F64(@stretch)
  if mean > 0.0 and @is_above_floor() { @finished.add(mean) }
  @start_stretch()
}

// Returns exactly what `a + b` loses when it's rounded. This is Knuth's two-sum.
fn rounding_error(a: F64, b: F64) -> F64 {
  sum = a + b
  from_b = sum - a
  (a - (sum - from_b)) + (b - from_b)
}

fn LongTerm.is_above_floor(self) -> Bool {
  @has_signal and @total + @lost > @silent_power * F64(@stretch) * (1.0 + floor_margin)
}

// Forgets every sample, including those of the unfinished stretch.
pub fn LongTerm.restart(edit self) {
  @finished.clear()
  @start_stretch()
}

fn LongTerm.start_stretch(edit self) {
  @filled = 0
  @total = 0.0
  @lost = 0.0
  @has_signal = false
}

// Returns none until a stretch that isn't silent has finished.
pub fn LongTerm.power(self) -> F64? { @finished.gated_mean() }

// The claims on a restart are written in terms of these definitions.

pub spec fn LongTerm.is_empty(self) -> Bool {
  @filled == 0
    and identical((@total, @lost), (0.0, 0.0))
    and not @has_signal
    and @finished.is_empty()
}

pub spec fn LongTerm.has_rules_of(self, other: LongTerm) -> Bool {
  @stretch == other.stretch
    and identical(@silent_power, other.silent_power)
    and @finished.has_rules_of(other.finished)
}
