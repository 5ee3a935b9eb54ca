// What becomes of an event that's over or has been ended, whatever calls come before and after.
// Nothing here is compiled.

part of meters

// Once an event is over, it's the same whenever and however it's seen again.
pub proof fn over_is_final(
  meter: Meter,
  channel: Size,
  first: Lookup,
  later: [Call],
  second: Lookup,
) {
  require channel < meter.channel_count(), meter.after(later).channels[channel].is_numbered()

  claim if meter.look_up(channel, first) is some(event)
      and event.is_over
      and meter.after(later).look_up(channel, second) is some(again)
      and (again.start == event.start or (first is :number(_) and second == first)) {
    identical(again, event)
  }

  channel_carries_on(meter, channel, later)
  if meter.look_up(channel, first) is some(event)
      and meter.after(later).look_up(channel, second) is some(again) {
    channels.event_carries_on(
      meter.channels[channel],
      meter.after(later).channels[channel],
      event,
      again,
    )
  }
}

// An event that's been ended never gets another run, whenever and however it's seen again.
pub proof fn ended_takes_no_runs(meter: Meter, channel: Size, later: [Call], lookup: Lookup) {
  require channel < meter.channel_count()
  require called(meter, :end_event(channel)).after(later).channels[channel].is_numbered()

  spec ended = called(meter, :end_event(channel))
  spec latest = meter.event_count(channel) - 1

  claim if meter.event(channel, latest) is some(event)
      and ended.after(later).look_up(channel, lookup) is some(again)
      and (again.start == event.start or lookup == :number(latest)) {
    again.runs == event.runs
  }

  channel_carries_on(ended, channel, later)
  if ended.event(channel, latest) is some(event)
      and ended.after(later).look_up(channel, lookup) is some(again) {
    channels.event_carries_on(
      ended.channels[channel],
      ended.after(later).channels[channel],
      event,
      again,
    )
  }
}

// Every reading but `events` is what it would have been without the end, as is every other channel.
pub proof fn end_keeps_the_rest(meter: Meter, channel: Size, later: [Call], shown: Size) {
  require shown < meter.channel_count()

  spec ended = called(meter, :end_event(channel)).after(later)
  spec usual = meter.after(later)
  spec reading = ended.reading(shown)

  claim identical(reading, Reading { ..usual.reading(shown), events: reading.events })
  claim shown == channel or identical(ended.channels[shown], usual.channels[shown])

  likeness: Likeness = if shown == channel { :all_but_events } else { :all }
  calls_keep_likeness(called(meter, :end_event(channel)), meter, later, shown, likeness)
}

// The ways to ask for an event.
type Lookup = number(Int) | worst

spec fn Meter.look_up(self, channel: Size, lookup: Lookup) -> Event? {
  require channel < @channel_count()

  match lookup {
    :number(number) => @event(channel, number)
    :worst => @worst_event(channel)
  }
}

proof fn channel_carries_on(meter: Meter, channel: Size, calls: [Call]) {
  require channel < meter.channels.size

  claim meter.after(calls).channels[channel].carries_on_from(meter.channels[channel])

  if calls.size > 0 { channel_carries_on(meter, channel, calls[..calls.size - 1]) }
}
