// Which stretches are at or below the noise floor, and that those never change the long-term level.

import meters { Meter, Settings }
import random
import ./generators { any_quick_settings, any_signal }
import ./helpers { long_term_after, mono, steady }

test "the noise floor is a level, and only what's above it counts" {
  expect long_term_after(Settings { ..mono, noise_floor: 0.25 }, [(0.25, 400)]) is none
  expect long_term_after(Settings { ..mono, noise_floor: 0.2499 }, [(0.25, 400)]) == 0.25
  expect long_term_after(Settings { ..mono, noise_floor: 0.25 }, [(0.5, 100), (0.0, 300)]) is none

  // This floor's power is infinite.
  expect long_term_after(Settings { ..mono, noise_floor: 1e200 }, [(F32.max_value(), 800)]) is none
}

test "a noise floor may be above every sample" {
  expect long_term_after(Settings { ..mono, noise_floor: 1e300 }, [(1e38, 400)]) is none
}

test "a noise floor leaves out idling, even when that's nearly all there is" {
  mostly_idle: List<(F32, Size)> = [(2.0, 400), (0.25, 40_000)]
  expect long_term_after(mono, mostly_idle) is some(level) and level < 0.4
  expect long_term_after(Settings { ..mono, noise_floor: 0.25 }, mostly_idle) == 2.0
}

test "a pause above the noise floor lowers the gate, and one at the floor doesn't" {
  parts: List<(F32, Size)> = [(1.0, 60_000), (0.2, 60_000), (0.001, 60_000)]
  expect long_term_after(mono, parts[..2]) == 1.0
  expect long_term_after(mono, parts) is some(level) and level.is_near(0.721, 0.0005)
  expect long_term_after(Settings { ..mono, noise_floor: 0.001 }, parts) == 1.0
}

test "stretches at or below the floor change no long-term level, then or later" (seed: u32) {
  var rng = random.new(seed)
  thousandths = rng.below(1000)
  settings = Settings { ..any_quick_settings(edit rng), noise_floor: F64(thousandths) / 1000.0 }
  idle = F32(thousandths) / 1000.0
  length = settings.stretch.ms()

  var meter = Meter.new(settings), never_paused = Meter.new(settings)
  for _ in 0..40 {
    match rng.below(3) {
      0 => meter.feed_channel(0, steady(idle, length))
      1 => meter.feed_channel(0, List.filled_by(length, _ => idle * F32(2.0 * rng.float() - 1.0)))
      else => {
        stretch = any_signal(edit rng, length)
        meter.feed_channel(0, stretch)
        never_paused.feed_channel(0, stretch)
      }
    }

    expect meter.reading(0).long_term == never_paused.reading(0).long_term
  }
}

test "idling exactly at the noise floor is left out, even if its powers don't add up exactly" {
  idle: F32 = 0.03
  settings = Settings { sample_rate: 48_000.0, noise_floor: F64(idle) }
  expect long_term_after(settings, [(0.125, 19_200), (idle, 192_000)]) == 0.125
}

test "any steady level is silent at the noise floor, and heard just above it" (seed: u32) {
  // Random bits give powers that round as they're added, which a generated F32's seldom do.
  var rng = random.new(seed)
  sample = F32.from_bits(u32(rng.below(1 << 32)))
  idle = sample.abs()
  louder = idle.nextafter(F32.infinity())
  if not louder.is_finite() { return }

  length = 1 + rng.below(2000)
  var meter = Meter.new(Settings { ..mono, stretch: length * 1ms, noise_floor: F64(idle) })
  meter.feed(steady(sample, 3 * length))
  expect meter.reading(0).long_term is none

  meter.feed(steady(louder, length))
  expect meter.reading(0).long_term is some(level) and (level / F64(louder)).is_near(1.0, 1e-12)
}

test "idling at the same number as the noise floor is left out, and the next larger sample isn't" {
  settings = Settings { ..mono, noise_floor: 0.1 }
  expect long_term_after(settings, [(1.0, 4000), (0.1, 40_000)]) == 1.0
  expect long_term_after(settings, [(1.0, 4000), (0.10000001, 40_000)]) is some(level)
    and level.is_near(0.316, 0.0005)
}

test "idling is at a floor of any hundredth up to 1, and the next larger sample is above it" {
  hundredths = each(1..=100)
  settings = Settings { ..mono, noise_floor: F64(hundredths) / 100.0 }
  idle = F32(hundredths) / 100.0
  louder = idle.nextafter(2.0)
  expect long_term_after(settings, [(idle, 400)]) is none
  expect long_term_after(settings, [(louder, 400)]) is some(level)
    and level.is_near(F64(louder), 1e-12)
}

// Reads one number as both a noise floor and a sample, as the compiler would.
fn expect_at_floor(written: Str) {
  noise_floor = written.to_float() else panic("it's a number")
  idle = written.to_f32() else panic("it's within an F32's range")
  louder = idle.nextafter(F32.infinity())

  var meter = Meter.new(Settings { ..mono, noise_floor })
  meter.feed(steady(idle, 400) + steady(-idle, 400))
  expect meter.reading(0).long_term is none

  meter.feed(steady(louder, 400))
  heard = meter.reading(0).long_term
  expect heard is some(level) and (level / F64(louder)).is_near(1.0, 1e-12)

  meter.feed(steady(idle, 4000))
  expect meter.reading(0).long_term == heard
}

test "a sample that's written as the floor is at it, and the next larger is above it" (seed: u32) {
  var rng = random.new(seed)
  digits = 1 + rng.below(15)
  expect_at_floor("{rng.below(Int(10).pow(digits))}e{rng.below(87) - 48 - digits}")
}

test "a sample that's written as the floor is at it, even if its F64 is halfway between two F32s" {
  expect_at_floor("7.038531e-26")
}

test "a stretch that's between the floor and the sample just under it is left out" {
  // The F32 nearest to 0.01 is under it by a quarter of the step to the next.
  idle: F32 = 0.01
  var meter = Meter.new(Settings { ..mono, noise_floor: 0.01 })
  meter.feed(steady(idle, 360) + steady(idle.nextafter(1.0), 40))
  expect meter.reading(0).long_term is none
}

test "pulses whose rms is exactly the noise floor are left out" {
  settings = Settings { sample_rate: 48_000.0, noise_floor: 0.15 }
  expect long_term_after(settings, [(0.25, 19_200), (0.3, 4800), (0.0, 14_400)]) == 0.25
}

test "full-scale pulses at a floor of any hundredth up to 1 are left out, however its square rounds" {
  hundredths = each(1..=100)
  settings = Settings { ..mono, stretch: 10s, noise_floor: F64(hundredths) / 100.0 }
  on = hundredths * hundredths
  expect long_term_after(settings, [(1.0, on), (0.0, 10_000 - on)]) is none
}

test "a stretch of any shape is silent with its rms at the floor, and heard above it" (seed: u32) {
  // With 21 bits, each multiple of this up to 7 is exactly an F32.
  var rng = random.new(seed)
  unit = F32((1 << 20) + rng.below(1 << 20)).ldexp(rng.below(200) - 120)

  // In each of these, the squares have a mean of 25.
  shapes: List<List<F32>> = [[5.0], [1.0, -7.0], [7.0, 5.0, 1.0], [6.0, 0.0, -7.0, 2.0, 6.0]]
  var samples = List<F32>()
  for _ in 0..1 + rng.below(4000) { samples += shapes[rng.below(4)].map(times => times * unit) }

  settings = Settings { ..mono, stretch: samples.size * 1ms, noise_floor: F64(5.0 * unit) }

  var meter = Meter.new(settings)
  meter.feed(samples + samples)
  expect meter.reading(0).long_term is none

  samples[0] = samples[0].nextafter(F32.infinity())
  meter.feed(samples)
  expect meter.reading(0).long_term is not none
}
