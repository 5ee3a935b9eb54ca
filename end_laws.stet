// What ending an event does, whatever calls come before and after it. Nothing here is compiled.

part of meters

// An event that's been ended never gets another run, whenever and however it's seen again.
pub proof fn ended_takes_no_runs(meter: Meter, channel: Size, later: [Call], lookup: Lookup) {
  require channel < meter.channel_count()
  require called(meter, :end_event(channel)).after(later).channels[channel].is_numbered()

  spec ended = called(meter, :end_event(channel))
  spec latest = meter.event_count(channel) - 1

  claim if meter.event(channel, latest) is some(event)
      and ended.after(later).look_up(channel, lookup) is some(again)
      and (again.start == event.start or lookup == :number(latest)) {
    again.runs == event.runs
  }

  channel_carries_on(ended, channel, later)
  if ended.event(channel, latest) is some(event)
      and ended.after(later).look_up(channel, lookup) is some(again) {
    channels.event_carries_on(
      ended.channels[channel],
      ended.after(later).channels[channel],
      event,
      again,
    )
  }
}

// Every reading but `events` is what it would have been without the end, as is every other channel.
pub proof fn end_keeps_the_rest(meter: Meter, channel: Size, later: [Call], shown: Size) {
  require shown < meter.channel_count()

  spec ended = called(meter, :end_event(channel)).after(later)
  spec usual = meter.after(later)
  spec reading = ended.reading(shown)

  claim identical(reading, Reading { ..usual.reading(shown), events: reading.events })
  claim shown == channel or identical(ended.channels[shown], usual.channels[shown])

  end_stays_apart(meter, channel, later, shown)
}

proof fn end_stays_apart(meter: Meter, channel: Size, later: [Call], shown: Size) {
  require shown < meter.channels.size

  spec ended = called(meter, :end_event(channel))

  claim ended.after(later).turn == meter.after(later).turn
  claim ended.after(later).channels[shown].has_all_but_events_of(meter.after(later).channels[shown])
  claim shown == channel
    or identical(ended.after(later).channels[shown], meter.after(later).channels[shown])

  if later.last() is some(last) {
    earlier = later[..later.size - 1]
    end_stays_apart(meter, channel, earlier, shown)
    call_ignores_events(ended.after(earlier), meter.after(earlier), last, shown)
    if shown != channel {
      call_stays_apart(ended.after(earlier), meter.after(earlier), last, shown)
    }
  }
}

// A channel's events don't affect its other readings.
proof fn call_ignores_events(one: Meter, other: Meter, call: Call, shown: Size) {
  require shown < one.channels.size, one.channels.size == other.channels.size
  require one.turn == other.turn, one.channels[shown].has_all_but_events_of(other.channels[shown])

  claim called(one, call).turn == called(other, call).turn
  claim called(one, call).channels[shown].has_all_but_events_of(called(other, call).channels[shown])

  samples_ignore_events(
    one.channels[shown],
    other.channels[shown],
    since_restart(one, [call], shown),
  )
}

proof fn samples_ignore_events(one: Channel, other: Channel, samples: [F32]) {
  require one.has_all_but_events_of(other)

  claim one.after(samples).has_all_but_events_of(other.after(samples))

  if samples.size > 0 {
    samples_ignore_events(one, other, samples[..samples.size - 1])
  }
}
