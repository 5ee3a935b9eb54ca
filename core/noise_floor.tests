// One test for each of the four parts that noise_floor.stet lists, which fails without that part.

fn sum_of(samples: [F32]) -> PowerSum {
  var sum = PowerSum.new()
  for sample in samples { sum.add(F64(sample) * F64(sample)) }
  sum
}

test "the floor is raised to a sample that's written as the same number, and is never lowered" {
  higher = F64(F32(0.1))
  expect higher > 0.1 and NoiseFloor.new(0.1).power == higher * higher

  lower = F64(F32(0.01))
  expect lower < 0.01 and NoiseFloor.new(0.01).power > lower * lower
}

test "what a total loses to rounding is put back before it's compared with the floor" {
  // The floor is half of the pulses' level, and they last for a quarter of the stretch.
  floor = NoiseFloor.new(0.15)
  sum = sum_of(List.filled(4800, F32(0.3)))
  expect sum.total > floor.power * 19_200.0 * (1.0 + floor_margin)
  expect not sum.is_above(floor, 19_200)
}

test "the margin keeps out a stretch that's at a floor whose square rounds down" {
  // 441 samples of 1 among 10,000 have an rms of 0.21.
  floor = NoiseFloor.new(0.21)
  sum = sum_of(List.filled(441, F32(1.0)))
  expect sum.total + sum.lost > floor.power * 10_000.0
  expect not sum.is_above(floor, 10_000)
}

test "a stretch with no sample above the floor is kept out, even if its sum has drifted over" {
  // This is what 4.5 billion samples of 0.95 add up to, which would take too long to feed here.
  idle: F32 = 0.95
  floor = NoiseFloor.new(F64(idle))
  samples = 4_500_000_000
  sum = PowerSum { ..sum_of([idle]), total: 4_061_250_225.8417253, lost: -327.76566253742578 }

  expect sum.total + sum.lost > floor.power * F64(samples) * (1.0 + floor_margin)
  expect not sum.is_above(floor, samples)
}
