// Meters the current of a motor that starts, runs, snags for a moment and stops. It prints four
// readings a second, where # is the bar and | is the held peak, and each event once it's over.

import math { tau }
import meters { Event, Meter, Reading, Settings }

const sample_rate = 2000
const block_size = 500
const bar_width = 32  // A column is one amp.

// The amplitude of the current, in amps.
table amplitude(ms: Int) -> F64 {
  500..=799   => 18.0
  800..=2599  => 10.0
  2600..=2609 => 28.0
  2610..=4799 => 10.0
  else        => 0.1
}

fn current(sample_number: Int) -> F32 {
  seconds = F64(sample_number) / F64(sample_rate)
  F32(amplitude(sample_number * 1000 / sample_rate) * (tau * 50.0 * seconds).sin())
}

fn columns(amps: F64) -> Int { amps.round().to_int_clamped(0, bar_width - 1) }

fn draw(reading: Reading) -> Text {
  bar = "#".repeat(columns(reading.bar)).pad_end(columns(reading.peak)) + "|"
  lamp = if reading.is_latched { "  OVERLOAD x{reading.overloads}" } else { "" }
  "[{bar.pad_end(bar_width)}] {reading.rms.to_fixed(1).pad_start(4)} A rms{lamp}"
}

fn describe(event: Event) -> Text {
  seconds = F64(event.start) / F64(sample_rate)
  ms = 1000.0 * F64(event.length) / F64(sample_rate)
  amps = event.peak.to_fixed(1)
  "An overload at {seconds.to_fixed(3)}s lasted {ms.to_fixed(1)} ms and reached {amps} A."
}

fn main() {
  var meter =
    Meter.new(Settings { sample_rate: F64(sample_rate), peak_hold: 1s, overload_level: 25.0 })

  var reported = 0
  for start in 0..8 * sample_rate by block_size {
    meter.feed(List.filled_by(block_size, i => current(start + i)))
    seconds = F64(start + block_size) / F64(sample_rate)
    Console.print("{seconds.to_fixed(2)}s {draw(meter.reading(0))}")

    // A block is too short to hold more events than the log keeps, so none is ever dropped.
    while meter.event(0, reported) is some(event) and event.is_over {
      Console.print(describe(event))
      reported += 1
    }

    if seconds == 6.0 {
      Console.print("The operator clears the overload.")
      meter.clear_overloads(0)
    }
  }

  if meter.reading(0).long_term is some(amps) {
    Console.print("While it ran, the motor drew {amps.to_fixed(1)} A rms.")
  }
}
