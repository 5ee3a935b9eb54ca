// All that's measured of one channel. It takes a sample at a time and knows nothing of blocks,
// which is why their sizes can't affect a reading.

import ./follower { Follower }
import ./settings { InvalidSetting, Settings }

// What one channel shows. Levels are in the samples' own unit, and are never negative.
pub data Reading {
  // The samples' magnitude, steadied by the attack and release times.
  bar: F64,
  // The square root of the recent average power.
  rms: F64,
}

pub type Channel { bar: Follower, power: Follower }

pub fn Channel.new(settings: Settings) -> Channel fails InvalidSetting {
  settings.check()
  rate = settings.sample_rate
  Channel {
    bar: Follower.new(settings.attack, settings.release, rate),
    power: Follower.new(settings.averaging, settings.averaging, rate),
  }
}

pub fn Channel.add(edit self, sample: F32) {
  // A NaN or an infinity would stay in an average forever. Any other F32's square fits in an F64.
  level = if sample.is_finite() { F64(sample.abs()) } else { 0.0 }
  @bar.add(level)
  @power.add(level * level)
}

pub fn Channel.reading(self) -> Reading { Reading { bar: @bar.value, rms: @power.value.sqrt() } }
