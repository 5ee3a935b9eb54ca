// Two channels that are alike in some way stay so if they're given the same samples or calls.
// That's how the laws show that a restart or an end changes nothing else. Nothing here is compiled.

part of meters

// The same calls keep two meters in step, and keep a channel of one like that of the other.
proof fn calls_keep_likeness(
  one: Meter,
  other: Meter,
  calls: [Call],
  channel: Size,
  likeness: Likeness,
) {
  require are_alike(one, other, channel, likeness)

  claim are_alike(one.after(calls), other.after(calls), channel, likeness)

  if calls.last() is some(last) {
    earlier = calls[..calls.size - 1]
    calls_keep_likeness(one, other, earlier, channel, likeness)
    call_keeps_likeness(one.after(earlier), other.after(earlier), last, channel, likeness)
  }
}

proof fn call_keeps_likeness(
  one: Meter,
  other: Meter,
  call: Call,
  channel: Size,
  likeness: Likeness,
) {
  require are_alike(one, other, channel, likeness)

  claim are_alike(called(one, call), called(other, call), channel, likeness)

  samples = samples_given(one, call, channel)
  samples_keep_likeness(one.channels[channel], other.channels[channel], samples, likeness)
}

proof fn samples_keep_likeness(one: Channel, other: Channel, samples: [F32], likeness: Likeness) {
  require one.is_like(other, likeness)

  claim one.after(samples).is_like(other.after(samples), likeness)

  if samples.size > 0 {
    samples_keep_likeness(one, other, samples[..samples.size - 1], likeness)
  }
}

// Whether `feed` deals alike to two meters, and one of their channels has this likeness.
spec fn are_alike(one: Meter, other: Meter, channel: Size, likeness: Likeness) -> Bool {
  channel < one.channels.size
    and one.channels.size == other.channels.size
    and one.turn == other.turn
    and one.channels[channel].is_like(other.channels[channel], likeness)
}
