// An event that's over never changes, whatever calls follow. Nothing here is compiled.

part of meters

// The ways to ask for an event.
type Lookup = number(Int) | worst

// Once an event is over, it's the same whenever and however it's seen again.
pub proof fn over_is_final(
  meter: Meter,
  channel: Size,
  first: Lookup,
  later: [Call],
  second: Lookup,
) {
  require channel < meter.channel_count(), meter.after(later).channels[channel].is_numbered()

  claim if meter.look_up(channel, first) is some(event)
      and event.is_over
      and meter.after(later).look_up(channel, second) is some(again)
      and (again.start == event.start or (first is :number(_) and second == first)) {
    identical(again, event)
  }

  channel_carries_on(meter, channel, later)
  if meter.look_up(channel, first) is some(event)
      and meter.after(later).look_up(channel, second) is some(again) {
    channels.event_carries_on(
      meter.channels[channel],
      meter.after(later).channels[channel],
      event,
      again,
    )
  }
}

spec fn Meter.look_up(self, channel: Size, lookup: Lookup) -> Event? {
  require channel < @channel_count()

  match lookup {
    :number(number) => @event(channel, number)
    :worst => @worst_event(channel)
  }
}

proof fn channel_carries_on(meter: Meter, channel: Size, calls: [Call]) {
  require channel < meter.channels.size

  claim meter.after(calls).channels[channel].carries_on_from(meter.channels[channel])

  if calls.size > 0 { channel_carries_on(meter, channel, calls[..calls.size - 1]) }
}
