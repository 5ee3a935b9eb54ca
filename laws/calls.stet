// The terms in which the laws speak of making calls. Nothing here is compiled.

part of meters

// The calls that change a meter.
type Call =
  | feed(List<F32>)
  | start_frame
  | feed_channel(Size, List<F32>)
  | clear_overloads(Size)
  | restart_long_term(Size)
  | end_event(Size)

// Lets a claim make a call. One that names a missing channel would panic, so it's left out.
fn called(take meter: Meter, call: Call) -> Meter {
  count = meter.channel_count()
  match call {
    :feed(block) => meter.feed(block)
    :start_frame => meter.start_frame()
    :feed_channel(channel, block) => if channel < count { meter.feed_channel(channel, block) }
    :clear_overloads(channel) => if channel < count { meter.clear_overloads(channel) }
    :restart_long_term(channel) => if channel < count { meter.restart_long_term(channel) }
    :end_event(channel) => if channel < count { meter.end_event(channel) }
  }

  meter
}

// What the meter becomes if these calls are made in order.
spec fn Meter.after(self, calls: [Call]) -> Meter {
  claim result.channels.size == @channels.size

  last = calls.last() else return self
  called(@after(calls[..calls.size - 1]), last)
}

// The samples that one call gives a channel.
spec fn samples_given(meter: Meter, call: Call, channel: Size) -> [F32] {
  match call {
    :feed(block) => samples_of(channel, block, meter.turn, meter.channels.size)
    :feed_channel(named, block) if named == channel => block
    else => []
  }
}
