// A value that trails its input, at one speed on the way up and another on the way down.

// This is far below the square of any F32. A fading value stops here, as it would otherwise stick
// among the subnormal numbers, where arithmetic is slow, and never reach 0.
const negligible = 1e-200

// `rise` and `fall` are the shares of the gap to the input that one sample closes.
pub type Follower { rise: F64, fall: F64, pub readonly value: F64 = 0.0 }

pub fn Follower.new(attack: Duration, release: Duration, sample_rate: F64) -> Follower {
  Follower {
    rise: share_per_sample(attack, sample_rate),
    fall: share_per_sample(release, sample_rate),
  }
}

pub fn Follower.add(edit self, input: F64) {
  @value = approach(@value, input, if input > @value { @rise } else { @fall })
}

// Returns the share of a gap that each sample must close, to leave 1/e of it after `time_constant`.
pub fn share_per_sample(time_constant: Duration, sample_rate: F64) -> F64 {
  if time_constant == 0s { return 1.0 }
  exponent = -1.0 / (time_constant.float_seconds() * sample_rate)
  -exponent.expm1()
}

// Moves a value that isn't negative toward `target`. Weighting the two, and not adding a share of
// their difference, makes a share of 1 land exactly on a target of any size.
pub fn approach(value: F64, target: F64, share: F64) -> F64 {
  next = value * (1.0 - share) + target * share
  if next < negligible { 0.0 } else { next }
}
