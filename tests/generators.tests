// Draws settings and signals for the tests that take a seed.

import meters { Settings }
import random { Rng }
import ./helpers { mono }

// Each time is short enough to pass often in a test.
pub fn any_quick_settings(edit rng: Rng) -> Settings {
  Settings {
    ..mono,
    channels: 1 + rng.below(3),
    attack: rng.below(5) * 1ms,
    release: rng.below(50) * 1ms,
    averaging: rng.below(50) * 1ms,
    peak_hold: rng.below(150) * 1ms,
    peak_release: rng.below(5) * 1ms,
    overload_run: 1 + rng.below(3),
    stretch: (1 + rng.below(20)) * 1ms,
  }
}

// Noise whose loudness jumps about, with a few samples from a broken sensor.
pub fn any_signal(edit rng: Rng, size: Size) -> List<F32> {
  glitches = [F32.nan(), F32.infinity(), F32.max_value(), F32.from_bits(1), -1.0, -0.0]
  var samples = List<F32>(), gain = 1.0
  for _ in 0..size {
    if rng.below(30) == 0 { gain = [0.0, 0.01, 1.0, 3.0][rng.below(4)] }
    noise = F32(gain * (2.0 * rng.float() - 1.0))
    samples.push(if rng.below(150) == 0 { glitches[rng.below(glitches.size)] } else { noise })
  }

  samples
}

// Divides samples into blocks, some of them tiny or empty.
pub fn any_blocks(edit rng: Rng, samples: [F32]) -> List<List<F32>> {
  var blocks = List<List<F32>>(), at = 0
  while at < samples.size {
    longest = if rng.below(2) == 0 { 3 } else { 200 }
    end = min(at + rng.below(longest), samples.size)
    blocks.push(copy samples[at..end])
    at = end
  }

  blocks
}
