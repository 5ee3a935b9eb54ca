// What a restart does, whatever calls come before and after it. Nothing here is compiled.

part of meters

// A channel's long-term level is a new meter's, for just its own samples since its last restart.
pub proof fn restart_forgets(settings: Settings, calls: [Call], channel: Size) {
  require channel < settings.channels

  claim if Meter.new(settings) returns fresh {
    identical(
      fresh.after(calls).reading(channel).long_term,
      fresh.channels[channel].after(since_restart(fresh, calls, channel)).reading().long_term,
    )
  }

  if Meter.new(settings) returns fresh { long_term_starts_over(fresh, calls, channel) }
}

// Every other reading is what it would have been without the restart.
pub proof fn restart_keeps_the_rest(meter: Meter, channel: Size, later: [Call], shown: Size) {
  require shown < meter.channel_count()

  spec reading = called(meter, :restart_long_term(channel)).after(later).reading(shown)
  spec usual = meter.after(later).reading(shown)

  claim identical(reading, Reading { ..usual, long_term: reading.long_term })
  claim shown == channel or identical(reading, usual)

  restart_stays_apart(meter, channel, later, shown)
}

// The samples that `calls` give a channel after the last of them that restarts it.
spec fn since_restart(meter: Meter, calls: [Call], channel: Size) -> [F32] {
  last = calls.last() else return []
  earlier = calls[..calls.size - 1]
  if last is :restart_long_term(named) and named == channel { return [] }
  since_restart(meter, earlier, channel) + samples_given(meter.after(earlier), last, channel)
}

proof fn long_term_starts_over(fresh: Meter, calls: [Call], channel: Size) {
  require channel < fresh.channels.size, fresh.channels[channel].has_empty_long_term()

  spec start = fresh.channels[channel]

  claim fresh.after(calls).channels[channel]
    .has_long_term_of(start.after(since_restart(fresh, calls, channel)))

  if calls.last() is some(last) {
    earlier = calls[..calls.size - 1]
    long_term_starts_over(fresh, earlier, channel)
    before = fresh.after(earlier)
    samples = since_restart(fresh, earlier, channel)
    added = samples_given(before, last, channel)
    channel_resumes(start, samples, added)
    readings_stay_apart(before.channels[channel], start.after(samples), added)

    // The last call either restarts the channel or adds to its samples.
    after = called(before, last).channels[channel]
    if last is :restart_long_term(named) and named == channel {
      prove after.has_long_term_of(start)
    } else {
      prove after.has_long_term_of(before.channels[channel].after(added))
      prove identical(since_restart(fresh, calls, channel), samples + added)
    }
  }
}

proof fn restart_stays_apart(meter: Meter, channel: Size, later: [Call], shown: Size) {
  require shown < meter.channels.size

  spec restarted = called(meter, :restart_long_term(channel))

  claim restarted.after(later).turn == meter.after(later).turn
  claim restarted.after(later).channels[shown].has_the_rest_of(meter.after(later).channels[shown])
  claim shown == channel
    or identical(restarted.after(later).channels[shown], meter.after(later).channels[shown])

  if later.last() is some(last) {
    earlier = later[..later.size - 1]
    restart_stays_apart(meter, channel, earlier, shown)
    call_stays_apart(restarted.after(earlier), meter.after(earlier), last, shown)
  }
}

proof fn call_stays_apart(one: Meter, other: Meter, call: Call, shown: Size) {
  require shown < one.channels.size, one.channels.size == other.channels.size
  require one.turn == other.turn, one.channels[shown].has_the_rest_of(other.channels[shown])

  claim called(one, call).turn == called(other, call).turn
  claim called(one, call).channels[shown].has_the_rest_of(called(other, call).channels[shown])
  claim if identical(one.channels[shown], other.channels[shown]) {
    identical(called(one, call).channels[shown], called(other, call).channels[shown])
  }

  readings_stay_apart(one.channels[shown], other.channels[shown], samples_given(one, call, shown))
}

// The long-term level and the other readings don't affect each other.
proof fn readings_stay_apart(one: Channel, other: Channel, samples: [F32]) {
  claim if one.has_long_term_of(other) { one.after(samples).has_long_term_of(other.after(samples)) }
  claim if one.has_the_rest_of(other) { one.after(samples).has_the_rest_of(other.after(samples)) }

  if samples.size > 0 { readings_stay_apart(one, other, samples[..samples.size - 1]) }
}
