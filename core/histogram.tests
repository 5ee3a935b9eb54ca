fn gated(powers: [F64], gate: F64) -> F64? {
  var histogram = Histogram.new(gate)
  for power in powers { histogram.add(power) }
  histogram.gated_mean()
}

expect gated([], 0.1) is none
expect gated([3.0, 5.0], 0.1) == 4.0
expect gated([0.1, 0.1, 0.1], 1.0) is some(mean) and mean.is_near(0.1, 1e-15)

test "a quiet power is left out, whether it comes before or after the loud ones" {
  expect gated([3.0, 5.0, 0.01], 0.1) == 4.0
  expect gated([0.01, 3.0, 5.0], 0.1) == 4.0
}

test "powers below the last bin are still counted" {
  expect gated([1e-300, 1e-200, 3.0], 0.0) == 1.0
  expect gated([3.0, 1e-200, 1e-300], 0.0) == 1.0

  // They lower the mean enough to let 0.125 through the gate.
  expect gated([1e-300, 1e-200, 3.875, 0.125], 0.1) == 2.0
  expect gated([3.875, 0.125, 1e-200, 1e-300], 0.1) == 2.0
}

fn power_at(db: F64) -> F64 { F64(10.0).pow(db / 10.0) }

// How many are kept of a loud power and two that are 0.2 dB each side of a gate, at `gate_db`.
fn kept_around(gate_db: F64) -> F64 {
  loud = power_at(0.25)
  powers = [loud, power_at(gate_db + 0.2), power_at(gate_db - 0.2)]
  mean = gated(powers, power_at(gate_db) / (loud / 3.0)) else panic("there are powers")
  (loud / mean).round()
}

test "powers each side of the gate are told apart, however deep it is" {
  expect kept_around(each(-127.0, -127.5, -3000.0)) == 2.0
}

test "powers each side of the gate are told apart among 10^12 that pull the mean down" {
  gate_db = each(0.0, -10.0, -10.3, -120.0)
  loud_db = each(0.0, 0.25, 0.49)
  var histogram = Histogram.new(power_at(gate_db))
  histogram.add(power_at(loud_db))
  for offset_db in [0.01, -0.5] {
    histogram.add(power_at(loud_db - 120.0 + gate_db + offset_db))
  }

  histogram.bins[histogram.bins.size - 1].merge(Bin { count: 1e12 - 3.0, total: 1e-200 })
  expect histogram.gated_mean() is some(mean) and (power_at(loud_db) / mean).round() == 2.0
}

test "the histogram is small, unless the gate is very deep" {
  expect Histogram.new(0.1).bins.size == 262
  expect Histogram.new(0.0).bins.size == 1
  expect Histogram.new(5e-324).bins.size == 6709
}

expect gated([5e-324, 1e308], 0.1) == 1e308

// No F32s can add up to an infinite power, but if a slip let one in, it would show.
expect gated([1.0, F64.infinity(), 1.0], 0.1) == F64.infinity()

fn mean_from(powers: [F64], lowest: F64) -> F64 {
  kept = powers.filter(power => power >= lowest)
  kept.sum() / F64(kept.size)
}

test "only a power within 0.5 dB of the gate is misjudged, in any unit" (
  levels: List<u8>,
  unit: i8,
) {
  if levels.is_empty() { return }

  // The narrow spread puts several powers in a bin, and the wide one outruns the bins.
  spread_db = each(30.0, 300.0)
  powers = levels.map(level => F64(10.0).pow(F64(unit) + F64(level) / 255.0 * spread_db / 10.0))
  threshold = 0.1 * mean_from(powers, 0.0)
  half_db = 1.12202

  mean = gated(powers, 0.1) else panic("there are powers")
  expect mean >= mean_from(powers, threshold / half_db) * (1.0 - 1e-12)
  expect mean <= mean_from(powers, threshold * half_db) * (1.0 + 1e-12)
}
