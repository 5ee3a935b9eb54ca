// Holds each peak for a time, and then lets it sink.
//
// One value and a timer aren't enough, since a lower peak that arrives during a hold needs its own
// full hold afterward. So time is cut into slots, and each remembers its highest sample. That takes
// the same memory for any hold time, and the price is that a hold may run over by 1/32.

import ./follower { approach }

const slots_per_hold = 64

pub type Peak {
  // A sample is held until more than this many others have followed it.
  pub readonly hold: Size,
  // How many samples a slot covers.
  span: Size,
  // Each slot's highest finite magnitude, newest first.
  slots: List<F64>,
  // How many samples the newest slot has had.
  filled: Size = 0,
  // What's left of the peaks whose hold is over, and the share of it that each sample takes away.
  sinking: F64 = 0.0,
  fall: F64,
  // How many more samples it takes to end the last infinity's hold. An infinity can't sink, so it
  // stays out of the slots, where it would replace a peak that can.
  infinite_for: Int = 0,
} where span >= 1 and filled <= span and slots.size >= 1
  claim @slots.size <= 65
  claim (@slots.size - 1) * @span >= @hold
  claim every slot in @slots { 0.0 <= slot < F64.infinity() }

pub fn Peak.new(hold: Size, fall: F64) -> Peak {
  span = max(hold.ceil_div(slots_per_hold), 1)
  Peak { hold, span, slots: List.filled(hold.ceil_div(span) + 1, 0.0), fall }
}

pub fn Peak.add(edit self, sample: F32) {
  claim every earlier: [F32] {
    if (old self).holds(earlier) { @holds(earlier + [sample]) }
  }

  if @filled == @span {
    expired = start_slot(edit @slots)
    @sinking = max(@sinking, expired)
    @filled = 0
  }

  if @infinite_for > 0 { @infinite_for -= 1 }

  // A NaN fails this test, and so is ignored.
  magnitude = F64(sample.abs())
  if magnitude > @slots[0] {
    if magnitude.is_finite() { @slots[0] = magnitude } else { @infinite_for = @hold + 1 }
  }

  @filled += 1
  @sinking = approach(@sinking, 0.0, @fall)
}

// Puts an empty slot at the front, and returns the oldest, which it pushes out.
fn start_slot(edit slots: [F64]) -> F64 {
  require slots.size >= 1

  claim slots[0] == 0.0 and every k in 1..slots.size { identical(slots[k], (old slots)[k - 1]) }

  oldest = slots[slots.size - 1]
  for k in reverse 1..slots.size { slots[k] = slots[k - 1] }
  slots[0] = 0.0
  oldest
}

pub fn Peak.value(self) -> F64 {
  claim every samples: [F32] {
    if @holds(samples) { covers_recent(result, samples, @hold) }
  }

  // No sample that's within the hold has been pushed out yet.
  prove every age in 0..=@hold {
    if @filled >= 1 { 0 <= slot_of(age, @filled, @span) < @slots.size }
  }

  if @infinite_for > 0 { return F64.infinity() }
  held = @slots.max() else never
  if @sinking > held { @sinking } else { held }
}

// The claims on a peak are written in terms of these definitions.

// Whether each of these samples is still in its slot if that's kept, or for an infinity, has the
// rest of its hold to come.
pub spec fn Peak.holds(self, samples: [F32]) -> Bool {
  (@filled >= 1 or samples.size == 0)
    and every i, sample in samples {
      k = slot_of(samples.size - 1 - i, @filled, @span)
      if k < @slots.size and sample.is_finite() { @slots[k] >= F64(sample.abs()) }
    }
    and every i, sample in samples {
      if sample.abs() == F32.infinity() { @infinite_for > @hold - (samples.size - 1 - i) }
    }
}

// Whether `peak` is at least the magnitude of the last sample and of the `hold` before it.
pub spec fn covers_recent(peak: F64, samples: [F32], hold: Int) -> Bool {
  every i, sample in samples {
    if samples.size - 1 - i <= hold and not sample.is_nan() { peak >= F64(sample.abs()) }
  }
}

// The slot for a sample that `age` others have followed.
spec fn slot_of(age: Int, filled: Size, span: Size) -> Int {
  require span >= 1

  (age + span - filled) / span
}
