// The defaults, and which settings are refused.

import meters { InvalidSetting, Meter, Settings }
import ./helpers { mono }

test "the defaults are those in README.md" {
  expect Settings { sample_rate: 48_000.0 } == Settings {
    sample_rate: 48_000.0,
    channels: 1,
    attack: 10ms,
    release: 300ms,
    averaging: 300ms,
    peak_hold: 1.5s,
    peak_release: 500ms,
    overload_level: 1.0,
    overload_run: 1,
    stretch: 400ms,
    noise_floor: 0.0,
    gate_db: 10.0,
    event_gap: 100ms,
    events_kept: 16,
  }
}

test "a setting that makes no sense is refused by name" {
  for sample_rate in [0.0, -1.0, F64.nan(), F64.infinity()] {
    expect Meter.new(Settings { sample_rate }) fails :sample_rate
  }

  expect Meter.new(Settings { ..mono, channels: 0 }) fails :channels
  expect Meter.new(Settings { ..mono, attack: -1us }) fails :attack
  expect Meter.new(Settings { ..mono, release: -1us }) fails :release
  expect Meter.new(Settings { ..mono, averaging: -1us }) fails :averaging
  expect Meter.new(Settings { ..mono, peak_hold: -1us }) fails :peak_hold
  expect Meter.new(Settings { sample_rate: 1e18 }) fails :peak_hold
  expect Meter.new(Settings { ..mono, peak_release: -1us }) fails :peak_release
  expect Meter.new(Settings { ..mono, overload_level: 0.0 }) fails :overload_level
  expect Meter.new(Settings { ..mono, overload_level: -1.0 }) fails :overload_level
  expect Meter.new(Settings { ..mono, overload_level: F32.nan() }) fails :overload_level
  expect Meter.new(Settings { ..mono, overload_run: 0 }) fails :overload_run
  expect Meter.new(Settings { ..mono, stretch: 0s }) fails :stretch
  expect Meter.new(Settings { ..mono, stretch: -1us }) fails :stretch
  expect Meter.new(Settings { ..mono, noise_floor: -1.0 }) fails :noise_floor
  expect Meter.new(Settings { ..mono, noise_floor: F64.nan() }) fails :noise_floor
  expect Meter.new(Settings { ..mono, noise_floor: F64.infinity() }) fails :noise_floor
  expect Meter.new(Settings { ..mono, gate_db: -10.0 }) fails :gate_db
  expect Meter.new(Settings { ..mono, gate_db: -1e-9 }) fails :gate_db
  expect Meter.new(Settings { ..mono, gate_db: F64.nan() }) fails :gate_db
  expect Meter.new(Settings { ..mono, event_gap: each(-1us, -1ms) }) fails :event_gap
}

test "a log may keep from 1 to 256 events" {
  expect Meter.new(Settings { ..mono, events_kept: each(1, 256) }) succeeds
  events_kept = each(-1, 0, 257, Int.max_value())
  expect Meter.new(Settings { ..mono, events_kept }) fails :events_kept
}

test "a channel count from a damaged header is refused by name" {
  channels = each(0, 65_536, 1_000_000_000_000, Int.max_value())
  expect Meter.new(Settings { ..mono, channels }) fails :channels
}

test "a bad channel count is named even if the rate is bad too" {
  expect Meter.new(Settings { sample_rate: 0.0, channels: each(-1, 65_536) }) fails :channels
}

test "a bad hold, stretch or gap is named after the other settings, and in that order" {
  expect Meter.new(Settings { ..mono, event_gap: -1ms, events_kept: 0 }) fails :events_kept
  expect Meter.new(Settings { ..mono, event_gap: -1ms, stretch: 0s }) fails :stretch
  expect Meter.new(Settings { ..mono, peak_hold: -1ms, gate_db: -1.0 }) fails :gate_db
  expect Meter.new(Settings { ..mono, peak_hold: -1ms, stretch: 0s }) fails :peak_hold
}

const refusal_order: List<InvalidSetting> = [
  :channels,
  :sample_rate,
  :attack,
  :release,
  :averaging,
  :peak_release,
  :overload_level,
  :overload_run,
  :noise_floor,
  :gate_db,
  :events_kept,
  :peak_hold,
  :stretch,
  :event_gap,
]

fn spoil(edit settings: Settings, setting: InvalidSetting) {
  match setting {
    :sample_rate => settings.sample_rate = 0.0
    :channels => settings.channels = 0
    :attack => settings.attack = -1ms
    :release => settings.release = -1ms
    :averaging => settings.averaging = -1ms
    :peak_hold => settings.peak_hold = -1ms
    :peak_release => settings.peak_release = -1ms
    :overload_level => settings.overload_level = 0.0
    :overload_run => settings.overload_run = 0
    :stretch => settings.stretch = 0s
    :noise_floor => settings.noise_floor = -1.0
    :gate_db => settings.gate_db = -1.0
    :event_gap => settings.event_gap = -1ms
    :events_kept => settings.events_kept = 0
  }
}

test "of several bad settings, the first in NOTES.md's order is named" {
  var settings = mono
  for setting in reverse refusal_order {
    spoil(edit settings, setting)
    expect Meter.new(settings) fails refused and refused == setting
  }
}

test "a hold, a stretch or a gap may last up to 2^56 samples" {
  longest = Settings { sample_rate: F64(1 << 56), peak_hold: 1s, stretch: 1s }
  expect Meter.new(longest) succeeds
  expect Meter.new(Settings { ..longest, peak_hold: 1s + 1us }) fails :peak_hold
  expect Meter.new(Settings { ..longest, stretch: 1s + 1us }) fails :stretch
  expect Meter.new(Settings { ..longest, event_gap: 1s }) succeeds
  expect Meter.new(Settings { ..longest, event_gap: 1s + 1us }) fails :event_gap
}

test "extreme settings are either refused or give finite readings" {
  time = each(0s, 1us, Duration.from_seconds(Int.max_value()))
  settings = Settings {
    sample_rate: each(5e-324, 1e-3, 1e12, 1e308),
    attack: time,
    release: time,
    averaging: time,
    peak_release: time,
    peak_hold: each(0s, 24h),
    stretch: each(1us, 1h),
  }

  var meter = Meter.new(settings) catch refused {
    expect refused is :peak_hold | :stretch
    return
  }

  meter.feed([F32.max_value(), F32.from_bits(1), 0.0])
  reading = meter.reading(0)
  levels = [reading.bar, reading.rms, reading.peak, reading.long_term else 0.0]
  expect levels.all(level => level.is_finite() and level >= 0.0)
}

expect Meter.new(Settings { ..mono, channels: 256 }).channel_count() == 256

expect "{InvalidSetting.channels}" == "channels must be from 1 to 65535"
expect "{InvalidSetting.attack}" == "attack must be at least 0s"
expect "{InvalidSetting.noise_floor}" == "noise_floor must be finite and at least 0"
expect "{InvalidSetting.event_gap}" == "event_gap must be at least 0s, and at most 2^56 samples"
expect "{InvalidSetting.events_kept}" == "events_kept must be from 1 to 256"
