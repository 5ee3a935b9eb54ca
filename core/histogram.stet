// Averages any number of powers in a fixed space, leaving out those far below the rest.
//
// Which ones to leave out depends on powers that haven't arrived yet, so they're sorted into bins
// and judged when the average is read. The bins hang down from the highest power so far, so that
// samples can be in any unit.

const bin_width_db = 0.5

// A mean of up to 10^12 powers is at most this far below the highest.
const deepest_mean_db = 120.0

// A bin keeps its powers' total, so its width affects only which ones are left out. Its count is
// only ever a divisor, and is exact up to 2^53.
type Bin { count: F64 = 0.0, total: F64 = 0.0 }

fn Bin.merge(edit self, other: Bin) {
  @count += other.count
  @total += other.total
}

fn Bin.mean(self) -> F64? {
  if @count == 0.0 { none } else { @total / @count }
}

pub type Histogram {
  // A power is left out if it's less than this share of the mean of them all.
  gate: F64,
  // The step of the first bin.
  top: F64 = -F64.infinity(),
  // Loudest first. The last bin also takes everything below it.
  bins: List<Bin>,
} where bins.size >= 1

pub fn Histogram.new(gate: F64) -> Histogram {
  Histogram { gate, bins: List.filled(bins_needed(gate), Bin {}) }
}

// The last bin mixes powers of any size, so all of it has to lie below the gate.
fn bins_needed(gate: F64) -> Size {
  if gate == 0.0 { return 1 }  // Nothing is left out.
  (deepest_mean_db / bin_width_db - step_of(gate) + 2.0).to_int_clamped(1, 1 << 56)
}

pub fn Histogram.add(edit self, power: F64) {
  proved require power > 0.0

  step = step_of(power)
  if step > @top { @raise_top(step) }
  @bins[@bin_at(@top - step)].merge(Bin { count: 1.0, total: power })
}

// Forgets every power, and keeps the gate.
pub fn Histogram.clear(edit self) {
  @top = -F64.infinity()
  @bins.fill(Bin {})
}

// A level in whole bin widths above a power of 1.
fn step_of(power: F64) -> F64 { (10.0 * power.log10() / bin_width_db).floor() }

// The bin for what's `depth` steps below the top.
fn Histogram.bin_at(self, depth: F64) -> Size { depth.to_int_clamped(0, @bins.size - 1) }

fn Histogram.raise_top(edit self, top: F64) {
  require top > @top

  claim @top == top

  shift = @bin_at(top - @top)
  last = @bins.size - 1
  for i in reverse 0..last {
    bin = replace(edit @bins[i], Bin {})
    @bins[min(i + shift, last)].merge(bin)
  }

  @top = top
}

// Returns the mean of the powers that are at least `gate` times the mean of them all, or none if
// there are no powers. The powers in one bin are kept or left out together, by their mean.
pub fn Histogram.gated_mean(self) -> F64? {
  claim if @is_empty() { result is none }

  var all = Bin {}
  for bin in @bins { all.merge(bin) }
  threshold = @gate * (try all.mean())

  // The loudest bin isn't judged, since rounding could put even that one under a gate of 1.
  var kept = @bins[0]
  for bin in @bins[1..] {
    if bin.mean() is some(mean) and mean >= threshold { kept.merge(bin) }
  }

  kept.mean()
}

// The claims on a restart are written in terms of these definitions.

pub spec fn Histogram.is_empty(self) -> Bool {
  @top == -F64.infinity() and every bin in @bins { identical(bin, Bin {}) }
}

pub spec fn Histogram.has_rules_of(self, other: Histogram) -> Bool {
  identical(@gate, other.gate) and @bins.size == other.bins.size
}
