// Decides whether a stretch's rms is above the noise floor.
//
// Users set the floor to the very level that their source idles at, so a stretch that's just at the
// floor is common, and rounding mustn't put it over. Each of these deals with one kind of rounding:
//
// 1. The floor is an F64, but a sample that's written as the same number is an F32, and may be a
//    little higher. `highest_at_floor` raises the floor to that sample.
// 2. A stretch's total is rounded at every sample. `lost` keeps what that leaves out, so that the
//    error doesn't grow with the stretch's length.
// 3. The floor, its square and the comparison are rounded too. `floor_margin` allows for those, and
//    with `lost` it can be so small that one sample which is a step larger is still heard.
// 4. Over billions of samples, `lost` is itself rounded by more than the margin. `has_signal` keeps
//    such a stretch out if none of its samples was above the floor, which takes no adding up.

// A stretch has to be over the floor by this share of its power.
const floor_margin = 1e-15

// `power` is the square of the highest level that's at the floor.
pub type NoiseFloor { power: F64 }
  claim @power >= 0.0

pub fn NoiseFloor.new(noise_floor: F64) -> NoiseFloor {
  require noise_floor >= 0.0

  level = highest_at_floor(noise_floor)
  NoiseFloor { power: level * level }
}

fn highest_at_floor(noise_floor: F64) -> F64 {
  // This reads the floor's digits, since `F32(noise_floor)` rounds twice and can be a step off.
  if "{noise_floor}".to_f32() is some(sample) and F64(sample) > noise_floor { return F64(sample) }
  noise_floor
}

// The powers of one stretch's samples, added up.
pub type PowerSum {
  pub readonly total: F64 = 0.0,
  // What rounding has left out of the total.
  lost: F64 = 0.0,
  // The highest of the powers.
  highest: F64 = 0.0,
}

pub fn PowerSum.new() -> PowerSum { PowerSum {} }

pub fn PowerSum.add(edit self, power: F64) {
  @lost += rounding_error(@total, power)
  @total += power
  if power > @highest { @highest = power }
}

// Returns exactly what `a + b` loses when it's rounded. This is Knuth's two-sum.
fn rounding_error(a: F64, b: F64) -> F64 {
  sum = a + b
  from_b = sum - a
  (a - (sum - from_b)) + (b - from_b)
}

// Whether a stretch of this many samples, with this sum, is above the floor.
pub fn PowerSum.is_above(self, floor: NoiseFloor, samples: Size) -> Bool {
  has_signal = @highest > floor.power
  has_signal and @total + @lost > floor.power * F64(samples) * (1.0 + floor_margin)
}

pub spec fn PowerSum.is_empty(self) -> Bool {
  identical((@total, @lost, @highest), (0.0, 0.0, 0.0))
}
