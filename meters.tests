// The other tests are in tests/, which has a file for each subject.

import ./tests/helpers { mono }

test "a new meter shows silence" {
  expect Meter.new(mono).reading(0) == Reading {
    bar: 0.0,
    rms: 0.0,
    peak: 0.0,
    long_term: none,
    overloads: 0,
    is_latched: false,
    events: 0,
  }
}

expect decibels(1.0) == 0.0
expect decibels(0.5).is_near(-6.0206, 1e-4)
expect decibels(50.0, reference: 5.0) == 20.0
expect decibels(0.0) == -F64.infinity()
