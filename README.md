# meters

A bar that shows sound, vibration or motor current can't be read if it follows every sample. This Stet package turns those samples into readings that a person can follow: a steady bar, average power, a held peak, an overload latch, a log of overload events and a long-term level that ignores quiet stretches.

## Getting started
Add the package to your project with `stet add PATH_TO_THIS_FOLDER local/meters`. Then make a meter, feed it blocks of samples as they arrive, and take a reading whenever you want to draw one. The readings are the same however you divide the samples into blocks.

```stet
import local/meters { Meter, Settings, decibels }

fn main() {
  var meter = Meter.new(Settings { sample_rate: 48_000.0, channels: 2, release: 500ms })

  // Samples are interleaved: left, right, left, right. The right channel clips once.
  meter.feed([0.25, 1.0, -0.25, 1.0])
  for _ in 0..48_000 { meter.feed([0.25, 0.0]) }

  left = meter.reading(0)
  right = meter.reading(1)
  Console.print("left: {decibels(left.bar).to_fixed(1)} dB")  // left: -12.0 dB
  Console.print("right: peak {right.peak}, {right.overloads} overload")  // right: peak 1, 1 overload
  meter.clear_overloads(1)
}
```

Samples are `F32`s in any unit, and levels come back in that unit. Channels are numbered from 0, and naming one that the meter doesn't have is a panic.

demo/main.stet draws a meter for a motor that starts, snags and stops, and reports the snag as an event. Build it with `stet build demo/main.stet -o tmp/demo`, and run `tmp/demo`.

## Readings and their settings
You have to give `sample_rate`, in samples per second for each channel. `channels` may be from 1 to 65,535, and is 1 unless you set it. Each of the other settings is beside the reading that it affects.

| Reading | What it shows | Settings and defaults |
|-|-|-|
| `bar` | The samples' magnitude, rising by the attack time and falling by the release time. | `attack: 10ms`\*, `release: 300ms`\* |
| `rms` | The square root of the recent average power. | `averaging: 300ms`\* |
| `peak` | The highest magnitude within the hold time, which then sinks. A hold may run over by 1/32, and is never short. | `peak_hold: 1.5s`, `peak_release: 500ms`\* |
| `overloads` | The runs counted since the last clear. A run is `overload_run` or more samples in a row whose magnitude is at least `overload_level`. | `overload_level: 1.0`, `overload_run: 1` |
| `is_latched` | Whether there's been an overload since the last clear. Light the lamp by this. | The same |
| `events` | The [events](#overload-events) whose first run was counted since the last clear. | `event_gap: 100ms` |
| `long_term` | The rms of the finished stretches of signal, apart from the quiet ones. See [The long-term level](#the-long-term-level). | `stretch: 400ms`, `gate_db: 10.0`, `noise_floor: 0.0` |

The times marked \* are time constants. Each is how long a value takes to cover 63% of a step, and `0s` means at once.

Check these three things before you rely on the defaults:
- **If your audio was made of integers, lower `overload_level`,** or positive clipping is missed. Set it to `32767.0 / 32768.0` for 16-bit audio that you scale by 1/32768, and to `8388607.0 / 8388608.0` for 24-bit audio that you scale by 1/8388608.
- **If the source's pauses aren't silent, set `noise_floor` to their level or above,** or they can [pull `long_term` down](#pauses-and-the-noise-floor).
- **If you feed one meter several recordings,** read [Between takes](#between-takes).

## Calls
| Call | What it does |
|-|-|
| `Meter.new(settings)` | Makes a meter, or fails with an `InvalidSetting` that names the setting. |
| `feed(block)` | Takes any number of interleaved samples. A block may end partway through the channels, and the next one carries on from there. |
| `start_frame()` | Makes the next sample in `feed` channel 0's, and changes nothing else. See [Between takes](#between-takes). |
| `feed_channel(channel, block)` | Takes samples for one channel, and doesn't change whose turn it is in `feed`. |
| `reading(channel)` | Returns a `Reading`, and changes nothing. |
| `event_count(channel)` | Returns how many events the channel has ever had. They're numbered from 0. |
| `event(channel, number)` | Returns that `Event` if it's among the latest `events_kept`, and otherwise none. |
| `worst_event(channel)` | Returns the event with the highest peak among those that have begun or grown since the last clear, or none. It's judged and shown whole, even if the log has dropped it. The earliest wins a tie. |
| `clear_overloads(channel)` | Zeroes `overloads` and `events`, forgets the worst event and opens the latch. It leaves the log alone, and doesn't end an event. A run or an event that carries on closes the latch again, but isn't counted twice. |
| `restart_long_term(channel)` | Forgets all that `long_term` has taken in, including the unfinished stretch, and changes nothing else. The channel's next sample begins a new stretch. Call it at any time, such as before the next take or shift. |
| `end_event(channel)` | Ends the latest event without waiting out `event_gap`, so that the next run to be counted begins a new one. The event is over at once, or if one of its runs is still going, when that run stops. It does nothing if there's no event, or the latest is already over. See [Between takes](#between-takes). |
| `decibels(level, reference = 1.0)` | Converts a level to dB. Silence is minus infinity. |

## The long-term level
`long_term` tells you how strong the source is while it's active. The meter cuts each channel's samples into stretches that last for `stretch`. They follow one another from the channel's first sample, or its first since `restart_long_term`, and don't overlap. The level is then worked out in three steps:
1. The stretches whose rms is at or below `noise_floor` are left out. They have no effect on `long_term` at all.
2. The gate is set `gate_db` under the mean power of the rest, and the stretches under the gate are left out too.
3. `long_term` is the rms of the stretches that remain. It's none until there is one.

### Pauses and the noise floor
A pause above the noise floor lowers the gate, even if it's left out of the average itself, and so can let quieter stretches in. A minute of 1 and a minute of 0.2 read 1, but after a minute's pause at 0.001 they read 0.72. And if the source idles nearly all the time, the idling becomes the long-term level. A motor that runs at 1 and idles at 0.1 reads 1 if it idles 8 times as long as it runs, and 0.32 at 10 times.

To prevent both, set `noise_floor` to the pauses' level or above. A floor of 0.1 leaves out idling at 0.1.

### Short bursts, and the end of a take
A stretch that's partly a pause counts for less, so the level of short bursts depends on where they start. Bursts of 0.5 that last 400 ms read 0.5 if each fills one stretch, and 0.354 if they start 200 ms later, so that each is shared between two.

The unfinished stretch doesn't count, even after `end_event` or `start_frame`, and a restart drops it for good. So `long_term` isn't the rms of everything that you fed. At 1,000 Hz, 400 samples of 0.1 and 399 of 0.9 read 0.1, and one more sample of 0.9 makes that 0.9.

### Stretches near the gate
A stretch within 0.5 dB of the gate may be kept or left out, depending on the samples' unit, and that can move `long_term` by much more than 0.5 dB. For example, 4 s of 1, 20 s of 0.1 and 20 s of 0.104 read 0.317. With each sample multiplied by 32,768, they read 0.419 times 32,768, which is 2.4 dB higher.

## Overload events
Each half cycle of a stalled motor or a clipped note is a run, so one incident can be hundreds of `overloads`. An event gathers them. As soon as a run is counted, it joins the channel's latest event if no more than `event_gap` lies between them and you haven't ended that event, and otherwise begins a new one. A burst that's too short to be a run is just part of the gap.

| Field | What it shows, up to date after every sample |
|-|-|
| `start` | The number of its first sample, counting that channel's samples from 0 since the meter was made. |
| `length` | How many samples there are from its first run's first to its latest run's last, both included. |
| `peak` | The highest magnitude in its runs. An infinity counts. A NaN has none, so an event of only NaNs has a peak of 0. |
| `runs` | How many runs it has. |
| `is_over` | Whether it's final, because no later samples could add to it. |

`event_gap` may be from `0s`, where each run is its own event, to 2^56 samples. Each channel keeps its latest `events_kept` events, which may be from 1 to 256, and is 16 unless you set it.

To print each finished event once, remember the number of the next one to print. If the log no longer has it, it was dropped, so look more often or keep more.

```stet
import local/meters { Meter, Settings }

const sample_rate = 1000.0

fn seconds(samples: Int) -> Text { "{(F64(samples) / sample_rate).to_fixed(3)} s" }

// Prints the finished events from `next` on, and moves it past them. Keep one for each channel.
fn print_finished(meter: Meter, channel: Int, edit next: Int) {
  require 0 <= channel < meter.channel_count()

  for number in next..meter.event_count(channel) {
    if meter.event(channel, number) is some(event) {
      if not event.is_over { return }
      when = "at {seconds(event.start)} for {seconds(event.length)}"
      Console.print("event {number}: {when}, peak {event.peak}")
    } else {
      Console.print("event {number} was dropped")
    }

    next = number + 1
  }
}

fn main() {
  var meter = Meter.new(Settings { sample_rate, event_gap: 1ms, events_kept: 2 })
  var next = 0

  meter.feed([0.0, 2.0, 0.0, -3.0, 0.0, 0.0])
  print_finished(meter, 0, edit next)  // event 0: at 0.001 s for 0.003 s, peak 3

  // This block has more events than the log keeps, and its last isn't over yet.
  meter.feed([4.0, 0.0, 0.0, 5.0, 0.0, 0.0, 6.0])
  print_finished(meter, 0, edit next)
  // event 1 was dropped
  // event 2: at 0.009 s for 0.001 s, peak 5

  meter.feed([7.0, 0.0, 0.0])
  print_finished(meter, 0, edit next)  // event 3: at 0.012 s for 0.002 s, peak 7

  // This take clips just before it stops, and the next one clips as it starts.
  meter.feed([8.0, 0.0])
  meter.end_event(0)
  print_finished(meter, 0, edit next)  // event 4: at 0.016 s for 0.001 s, peak 8

  meter.feed([9.0, 0.0])
  meter.end_event(0)
  print_finished(meter, 0, edit next)  // event 5: at 0.018 s for 0.001 s, peak 9
}
```

## Between takes
A take is one recording, shift or other spell of feeding, and one meter can measure many in a row.

Only samples move time on, so a pause in feeding doesn't end an event. After a take's last block, call `end_event` for each channel and then print, as the example above does. It takes up no sample, and doesn't change whose turn it is in `feed`. It isn't a clear, and neither a clear nor a restart undoes it.

**Call `start_frame` before each take's first block.** A frame is one sample for each channel. If a take stopped partway through one, as a file that's cut short may, the next take's samples would otherwise go to the wrong channels. An end, a clear or a restart doesn't put that right. `start_frame` adds and drops no sample, so the channels that missed the cut frame stay one sample behind. If it's channel 0's turn already, it does nothing. Don't call it between the blocks of one take, since those may end partway through a frame.

**An end doesn't cut a run in two,** since each run is counted once, and is whole in one event.
- If a take's very last sample is in a counted run, its event takes no more runs, but isn't over until the channel's next sample that isn't overloaded. So the loop doesn't print it yet, and any overloaded samples at the very start of the next take lengthen it. `meter.event(channel, next)` gives it as it stands, like any event that's still open.
- If a take stops in a burst that's too short to be a run, the event before it is over at once. Should the next take make that burst a run, it begins a new event, which starts where the burst did.

## Fine print
### What's measured
Samples are measured as they are, with no frequency weighting, offset removal or oversampling. So `long_term` isn't LUFS, and `peak` isn't a true peak.

The bar follows each sample's magnitude, so a wave's height on it depends on the attack and release. A sine of amplitude 1 reads 0.93 by default, 0.64 if the two are equal, and 0.21 if they're swapped.

### Bad and huge samples
A NaN or an infinity is one overloaded sample like any other, so a lone one doesn't latch if `overload_run` is above 1. The bar and the averages take it as silence.

Finite samples aren't capped, so a real surge counts in full. One huge sample, such as a glitch 10,000 times the signal, can take over `long_term` until you call `restart_long_term`. `bar`, `rms` and `peak` fall from a huge sample only at their usual speeds, even after a clear or a restart. At 1,000 Hz with the defaults, one sample of 2^127 among samples of 0.5 keeps `bar` above 1 for over 25 s, and the other two for longer.

### Memory and speed
A channel takes about 5 KB however long it runs, plus 32 bytes for each dB of a finite `gate_db` above 10, and 32 bytes for each of `events_kept`. So 65,535 channels take about 370 MB by default, and 880 MB if each keeps 256 events. There's no limit on the total. Only `new` allocates. A sample took about 13 ns on one x86-64 core, so an hour of 48 kHz stereo takes about 5 seconds.

### Rounding
`peak_hold`, `stretch` and `event_gap` are counted in whole samples. A time that comes to a whole number of them, at the rate as you wrote it, is that many, so 100 s at 1.1 Hz is 110. Other times round up. Since an `F64` can't hold a rate like 1.1 exactly, there's a margin: a time that's over a whole number of samples by less than one part in 10^15 may count as that number, and a count above 10^15 may be off by that share.

A sample that you write as the same number as `noise_floor`, in up to 15 digits, is at the floor, and the next larger `F32` is above it. To allow for rounding, a stretch whose rms is over the floor by less than one part in 10^15 may be taken to be at it.

## What's proved, and what's only tested
Stet's prover shows that these hold for any samples and settings.
- No call panics or loops forever, as long as you name a channel that the meter has, and `new` doesn't run out of memory. So a program that says `must not panic` can use the package.
- `new` accepts exactly the settings that meet the requirements in core/settings.stet, and a refusal names one that doesn't. A channel count outside 1 to 65,535 is always refused as `channels`.
- `new` turns a `peak_hold`, `stretch` or `event_gap` that comes to a whole number of samples into just that many, if it's up to 10^11 samples and 285 years. Any other becomes at least its time and at most one sample more, give or take one part in 10^14. The hold and the gap below are these counts.
- Cutting a block in two, anywhere, leaves the meter exactly the same, with `feed` and with `feed_channel` (laws/feeding.stet).
- Each channel gets just its own samples, in order, and `feed` starts with channel 0. Feeding or clearing one channel leaves the others alone.
- After `start_frame`, `feed` deals from channel 0, whatever came before. The call itself leaves every channel exactly as it was, so it changes no reading or event.
- A reading's peak is never below the magnitude of a sample within the last `peak_hold`, apart from a NaN, which has none.
- `overloads` is exactly the number of runs that have reached `overload_run` since the last clear, up to the largest Int, where it stays.
- The latch closes when a run is counted or a counted run carries on, and at no other time. Only a clear opens it.
- A NaN or an infinity does just what a 0 would to the bar and the averages that the meter keeps, whatever samples follow it. That a reading shows those values is only tested.
- A restart makes `long_term` none. Whatever calls came before or follow, it's then exactly what a new meter with the same settings would show for only that channel's later samples (laws/restart.stet).
- A restart changes no other reading and no event on any channel, then or after any later calls.
- `end_event` leaves the reading and `event_count` as they were. After any later calls, every reading is what it would have been without it, apart from that channel's `events`, and the other channels are exactly the same (laws/events.stet).
- There's a worst event exactly when the latch is closed.
- `event` gives an event for just the latest `events_kept` numbers.

It shows that these hold for a channel's first 2^63 - 1 samples, which is 6 million years at 48 kHz.
- `event_count`, and the `start`, `length`, `peak` and `runs` of every event that you're shown, are exactly as [Overload events](#overload-events) defines them, whatever clears and restarts came between. Every counted run is in exactly one event (core/spans.stet).
- Once an event is over, it's the same whenever you see it again, by its number or as the worst (laws/events.stet).
- An event that you've ended never gets another run, whatever calls follow (laws/events.stet).
- `end_event` makes the latest event over, and leaves its other fields as they were. But if the channel's last sample was in a counted run, the event isn't over yet, and the rest of that run can still add to its `length` and `peak`.

The compiler also checks that feeding, starting a frame, reading, clearing, restarting and ending an event never allocate, except in a JavaScript build.

The channel that you name is **checked at run time,** unless your program proves that it's in range.

The rest is **only tested:**
- The values of `bar`, `rms` and `long_term`, which are compared with a slow model at rates from 3 Hz to 2 MHz, and that they stay finite.
- That a stretch at or below `noise_floor` never changes `long_term`, and which samples are at the floor.
- That the time constants last as long as you set, and that a stretch finishes after its count of samples.
- That a peak is no higher than it should be, that it's let go in time, and how it sinks. These are compared with a slow model too.
- Which event is the worst, a reading's `events`, and that an event is over as soon as nothing could add to it. These have a slow model as well.
- Which of several bad settings is named, apart from `channels`.
- The defaults, the examples above, and `decibels`.
