// All that's measured of one channel. It takes a sample at a time and knows nothing of blocks,
// which is why their sizes can't affect a reading.

import ./follower { Follower }
import ./overloads { Overloads }
import ./settings { InvalidSetting, Settings }

// What one channel shows. Levels are in the samples' own unit, and are never negative.
pub data Reading {
  // The samples' magnitude, steadied by the attack and release times.
  bar: F64,
  // The square root of the recent average power.
  rms: F64,
  // How many runs of overloaded samples have been counted since the last clear.
  overloads: Int,
  // Whether there's been an overload since the last clear, even one that was counted before it.
  is_latched: Bool,
}

pub type Channel { bar: Follower, power: Follower, overloads: Overloads }

pub fn Channel.new(settings: Settings) -> Channel fails InvalidSetting {
  settings.check()
  rate = settings.sample_rate
  Channel {
    bar: Follower.new(settings.attack, settings.release, rate),
    power: Follower.new(settings.averaging, settings.averaging, rate),
    overloads: Overloads.new(settings.overload_level, settings.overload_run),
  }
}

pub fn Channel.add(edit self, sample: F32) {
  // A NaN or an infinity would stay in an average forever. Any other F32's square fits in an F64.
  level = if sample.is_finite() { F64(sample.abs()) } else { 0.0 }
  @bar.add(level)
  @power.add(level * level)
  @overloads.add(sample)
}

pub fn Channel.clear_overloads(edit self) { @overloads.clear() }

pub fn Channel.reading(self) -> Reading {
  Reading {
    bar: @bar.value,
    rms: @power.value.sqrt(),
    overloads: @overloads.count,
    is_latched: @overloads.is_latched,
  }
}
