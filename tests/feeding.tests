// How samples reach their channels: blocks, `feed_channel` and `start_frame`.

import meters { Meter, Settings }
import random
import ./generators { any_blocks, any_quick_settings, any_signal }
import ./helpers { fed, kept, mono, open, steady }

test "a block may end partway through the channels" {
  var meter = Meter.new(Settings { ..mono, channels: 3, attack: 0s })
  meter.feed([1.0, 2.0])
  meter.feed_channel(1, [5.0])
  meter.feed([3.0, 4.0])
  expect [0, 1, 2].map(channel => meter.reading(channel).bar) == [4.0, 5.0, 3.0]
}

test "the last of 65,535 channels works like any other" {
  var meter = Meter.new(Settings { ..mono, channels: 65_535 })
  meter.feed_channel(65_534, steady(0.5, 400))
  expect meter.reading(65_534).long_term == 0.5

  meter.restart_long_term(65_534)
  expect meter.reading(65_534).long_term is none
}

test "readings don't depend on the blocks" (seed: u32) {
  var rng = random.new(seed)
  settings = any_quick_settings(edit rng)
  samples = any_signal(edit rng, 700)

  var whole = Meter.new(settings), divided = Meter.new(settings)
  whole.feed(samples)
  for block in any_blocks(edit rng, samples) { divided.feed(block) }
  for channel in 0..settings.channels { expect divided.reading(channel) == whole.reading(channel) }
}

test "a channel reads as it would alone, whether it's interleaved or fed by itself" (seed: u32) {
  var rng = random.new(seed)
  settings = any_quick_settings(edit rng)
  signals = List.filled_by(settings.channels, _ => any_signal(edit rng, 300))

  var interleaved = Meter.new(settings), separate = Meter.new(settings)
  for i in 0..300 { interleaved.feed(signals.map(signal => signal[i])) }
  for channel, signal in signals {
    for block in any_blocks(edit rng, signal) { separate.feed_channel(channel, block) }
  }

  for channel, signal in signals {
    var alone = Meter.new(Settings { ..settings, channels: 1 })
    alone.feed(signal)
    expect interleaved.reading(channel) == alone.reading(0)
    expect separate.reading(channel) == alone.reading(0)
  }
}

// A stereo take that was cut short in its second frame, after which both channels were reset.
fn after_cut_take() -> Meter {
  var meter = fed(Settings { ..mono, channels: 2 }, [0.0, 0.0, 0.0])
  for channel in 0..2 {
    meter.end_event(channel)
    meter.clear_overloads(channel)
    meter.restart_long_term(channel)
  }

  meter
}

test "starting a frame keeps a take that was cut short from swapping the next one's channels" {
  var meter = after_cut_take()
  meter.start_frame()
  meter.feed([2.0, 0.0, 0.0, 0.0])
  expect meter.reading(0).overloads == 1 and kept(meter, 0) == [open(2, 1, 2.0, 1)]
  expect meter.reading(1).overloads == 0 and kept(meter, 1).is_empty()
}

test "unless a frame is started, the next take carries on where the last one stopped" {
  var meter = after_cut_take()
  meter.feed([2.0, 0.0, 0.0, 0.0])
  expect meter.reading(0).overloads == 0 and kept(meter, 0).is_empty()
  expect meter.reading(1).overloads == 1 and kept(meter, 1) == [open(1, 1, 2.0, 1)]
}

test "starting a frame adds and drops no sample, and does nothing on channel 0's turn" {
  var meter = Meter.new(Settings { ..mono, channels: 3 })
  meter.start_frame()
  meter.feed([0.0, 2.0, 0.0])
  meter.start_frame()
  meter.feed([0.0, 3.0])
  meter.start_frame()
  meter.start_frame()
  meter.feed([4.0, 5.0, 6.0])
  for channel, event in [open(2, 1, 4.0, 1), open(0, 3, 5.0, 1), open(1, 1, 6.0, 1)] {
    expect meter.reading(channel).overloads == 1 and kept(meter, channel) == [event]
  }
}

test "a run carries on through a new frame, and through another channel's samples" {
  var meter = fed(Settings { ..mono, channels: 2, overload_run: 2 }, [2.0])
  meter.start_frame()
  meter.feed_channel(1, [3.0])
  meter.feed([4.0, 0.0])
  expect meter.reading(0).overloads == 1 and kept(meter, 0) == [open(0, 2, 4.0, 1)]
  expect meter.reading(1).overloads == 0 and meter.reading(1).peak == 3.0
}

test "each take's samples reach their own channels, wherever the last one was cut" (seed: u32) {
  var rng = random.new(seed)
  settings = any_quick_settings(edit rng)

  var meter = Meter.new(settings), separate = Meter.new(settings)
  for _ in 0..6 {
    samples = any_signal(edit rng, rng.below(60))
    for block in any_blocks(edit rng, samples) { meter.feed(block) }
    for i, sample in samples { separate.feed_channel(i % settings.channels, [sample]) }

    meter.start_frame()
    for channel in 0..settings.channels {
      expect meter.reading(channel) == separate.reading(channel)
      for number in 0..=separate.event_count(channel) {
        expect meter.event(channel, number) == separate.event(channel, number)
      }
    }
  }
}
