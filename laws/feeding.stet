// What feeding does, however the samples are divided and dealt. Nothing here is compiled.

part of meters

// Cutting a block in two, anywhere, leaves the meter exactly the same. Any other way of dividing it
// is a series of such cuts.
pub proof fn feed_ignores_cuts(meter: Meter, samples: [F32], cut: Size) {
  require cut <= samples.size

  claim if called(meter, :feed(samples)) returns whole
      and called(meter, :feed(samples[..cut])) returns halfway
      and called(halfway, :feed(samples[cut..])) returns divided {
    identical(divided, whole)
  }

  if called(meter, :feed(samples)) returns whole
      and called(meter, :feed(samples[..cut])) returns halfway
      and called(halfway, :feed(samples[cut..])) returns divided {
    dealing_resumes(meter, samples, cut, halfway, divided, whole)
  }
}

// The same, for a block of one channel's samples.
pub proof fn feed_channel_ignores_cuts(meter: Meter, channel: Size, samples: [F32], cut: Size) {
  require channel < meter.channel_count(), cut <= samples.size

  claim if called(meter, :feed_channel(channel, samples)) returns whole
      and called(meter, :feed_channel(channel, samples[..cut])) returns halfway
      and called(halfway, :feed_channel(channel, samples[cut..])) returns divided {
    identical(divided, whole)
  }

  channel_resumes(meter.channels[channel], samples[..cut], samples[cut..])
}

// Whatever came before a frame was started, `feed` then deals from channel 0.
pub proof fn frame_deals_from_0(meter: Meter, block: [F32], channel: Size) {
  require channel < meter.channel_count()

  spec own = samples_of(channel, block, 0, meter.channel_count())

  claim if called(called(meter, :start_frame), :feed(block)) returns after {
    identical(after.channels[channel], meter.channels[channel].after(own))
  }
}

// A NaN or an infinity does just what a 0 would to the bar and the averages, whatever follows it.
pub proof fn bad_sample_is_silence(meter: Meter, channel: Size, bad: F32, later: [F32]) {
  require channel < meter.channel_count(), not bad.is_finite()

  spec before = meter.channels[channel]

  claim before.after([bad]).after(later).is_like(before.after([0.0]).after(later), :averages)

  samples_keep_likeness(before.after([bad]), before.after([0.0]), later, :averages)
}

proof fn dealing_resumes(
  meter: Meter,
  samples: [F32],
  cut: Size,
  halfway: Meter,
  divided: Meter,
  whole: Meter,
) {
  require cut <= samples.size
  require was_dealt(meter, samples, whole)
  require was_dealt(meter, samples[..cut], halfway), was_dealt(halfway, samples[cut..], divided)

  claim identical(divided, whole)

  count = meter.channels.size
  prove divided.turn == whole.turn
  prove every channel in 0..count {
    identical(divided.channels[channel], whole.channels[channel])
  } by {
    samples_resume(channel, samples, cut, meter.turn, count)

    // The cut divides this channel's samples in two as well, and it carries on across that.
    channel_resumes(
      meter.channels[channel],
      samples_of(channel, samples[..cut], meter.turn, count),
      samples_of(channel, samples[cut..], halfway.turn, count),
    )
  }
}

proof fn samples_resume(channel: Int, block: [F32], cut: Size, first: Size, count: Size) {
  require cut <= block.size, count >= 1

  claim identical(
    samples_of(channel, block, first, count),
    samples_of(channel, block[..cut], first, count)
      + samples_of(channel, block[cut..], (first + cut) % count, count),
  )

  if cut < block.size {
    samples_resume(channel, block[..block.size - 1], cut, first, count)
  }
}

proof fn channel_resumes(channel: Channel, earlier: [F32], later: [F32]) {
  claim identical(channel.after(earlier).after(later), channel.after(earlier + later))

  if later.size > 0 { channel_resumes(channel, earlier, later[..later.size - 1]) }
}
