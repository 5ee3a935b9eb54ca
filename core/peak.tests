import random

fn values(hold: Size, samples: [F32]) -> List<F64> {
  var peak = Peak.new(hold, 0.5), shown = List<F64>()
  for sample in samples {
    peak.add(sample)
    shown.push(peak.value())
  }

  shown
}

test "a peak is held, and then sinks" {
  expect values(2, [-8.0, 0.0, 0.0, 0.0, 0.0]) == [8.0, 8.0, 8.0, 4.0, 2.0]
  expect values(0, [8.0, 0.0, 3.0]) == [8.0, 4.0, 3.0]
}

test "a lower peak that arrives during a hold gets its own" {
  expect values(2, [8.0, 0.0, 7.0, 0.0, 0.0, 0.0]) == [8.0, 8.0, 8.0, 7.0, 7.0, 3.5]
}

test "a peak ignores a NaN, and holds an infinity and then drops it" {
  expect values(1, [8.0, F32.nan(), F32.nan()]) == [8.0, 8.0, 4.0]
  expect values(1, [F32.infinity(), 1.0, 0.0]) == [F64.infinity(), F64.infinity(), 1.0]
}

test "a peak that shares a slot with an infinity still sinks" {
  var samples = List.filled(140, F32(0.0))
  samples[0] = F32.infinity()
  samples[1] = 8.0
  expect values(128, samples)[130..132] == [4.0, 2.0]
}

test "a hold is never short, and runs over by at most 1/32" {
  for hold in 0..300 {
    for lead_in in 0..5 {
      var peak = Peak.new(hold, 0.5)
      for _ in 0..lead_in { peak.add(0.0) }
      peak.add(1.0)
      for _ in 0..hold { peak.add(0.0) }
      expect peak.value() == 1.0

      for _ in 0..=hold / 32 { peak.add(0.0) }
      expect peak.value() < 1.0
    }
  }
}

test "any hold takes little memory" (hold: Size) { expect Peak.new(hold, 0.5).slots.size <= 65 }

// The highest of all the samples, if each loses 1% a sample after exactly `hold`.
fn ideal(samples: [F32], hold: Int) -> F64 {
  var highest = 0.0
  for i, sample in samples {
    age = samples.size - 1 - i
    highest = max(highest, F64(sample.abs()) * 0.99.powi(max(age - hold, 0)))
  }

  highest
}

test "a peak lies between an ideal hold and one that's 1/32 longer" (hold: u8, seed: u8) {
  var rng = random.new(seed), peak = Peak.new(hold, 0.01), samples = List<F32>()
  for i in 0..600 {
    // The high power leaves a few spikes among small samples.
    samples.push(F32((2.0 * rng.float() - 1.0).powi(101)))
    peak.add(samples[i])
    if i % 23 != 0 { continue }

    expect peak.value() >= ideal(samples, hold) - 1e-12
    expect peak.value() <= ideal(samples, Int(hold) + hold / 32) + 1e-12
  }
}
