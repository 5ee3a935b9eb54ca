// What a restart does, whatever calls come before and after it. Nothing here is compiled.

part of meters

// A channel's long-term level is a new meter's, for just its own samples since its last restart.
pub proof fn restart_forgets(settings: Settings, calls: [Call], channel: Size) {
  require channel < settings.channels

  claim if Meter.new(settings) returns fresh {
    identical(
      fresh.after(calls).reading(channel).long_term,
      fresh.channels[channel].after(since_restart(fresh, calls, channel)).reading().long_term,
    )
  }

  if Meter.new(settings) returns fresh { long_term_starts_over(fresh, calls, channel) }
}

// Every other reading is what it would have been without the restart.
pub proof fn restart_keeps_the_rest(meter: Meter, channel: Size, later: [Call], shown: Size) {
  require shown < meter.channel_count()

  spec restarted = called(meter, :restart_long_term(channel))
  spec reading = restarted.after(later).reading(shown)
  spec usual = meter.after(later).reading(shown)

  claim identical(reading, Reading { ..usual, long_term: reading.long_term })
  claim shown == channel or identical(reading, usual)

  likeness: Likeness = if shown == channel { :all_but_long_term } else { :all }
  calls_keep_likeness(restarted, meter, later, shown, likeness)
}

// The samples that `calls` give a channel after the last of them that restarts it.
spec fn since_restart(meter: Meter, calls: [Call], channel: Size) -> [F32] {
  last = calls.last() else return []
  earlier = calls[..calls.size - 1]
  if last is :restart_long_term(named) and named == channel { return [] }
  since_restart(meter, earlier, channel) + samples_given(meter.after(earlier), last, channel)
}

proof fn long_term_starts_over(fresh: Meter, calls: [Call], channel: Size) {
  require channel < fresh.channels.size, fresh.channels[channel].has_empty_long_term()

  spec start = fresh.channels[channel]

  claim fresh.after(calls).channels[channel]
    .is_like(start.after(since_restart(fresh, calls, channel)), :long_term)

  if calls.last() is some(last) {
    earlier = calls[..calls.size - 1]
    long_term_starts_over(fresh, earlier, channel)
    before = fresh.after(earlier)
    samples = since_restart(fresh, earlier, channel)
    added = samples_given(before, last, channel)
    channel_resumes(start, samples, added)
    samples_keep_likeness(before.channels[channel], start.after(samples), added, :long_term)

    // The last call either restarts the channel or adds to its samples.
    after = called(before, last).channels[channel]
    if last is :restart_long_term(named) and named == channel {
      prove after.is_like(start, :long_term)
    } else {
      prove after.is_like(before.channels[channel].after(added), :long_term)
      prove identical(since_restart(fresh, calls, channel), samples + added)
    }
  }
}
