// The settings and sizes that the tests of timing are drawn from.

import random

import ../core/settings { HoldoverTime, Settings }
import ./hydrophone { CallJitter, Conditions }

// Settings of every shape, at sizes that settle in few enough blocks for a test.
pub table Setup | settings: Settings {
  usual         | Settings {}
  large         | Settings { block_size: 9600, packet_size: 9600 }
  long_block    | Settings { block_size: 16_384, packet_size: 1000, stamp_jitter: 20us }
  long_packet   | Settings { sample_rate: 2000, block_size: 100, packet_size: 2000 }
  exact         | Settings { block_size: 1200, packet_size: 1200, stamp_jitter: 0s, call_jitter: 0s }
  jittery       | Settings { block_size: 4096, packet_size: 2048, stamp_jitter: 5ms }
  loose_calls   | Settings { block_size: 8192, packet_size: 4096, call_jitter: 300ms }
  ultrasonic    | Settings { sample_rate: 500_000, block_size: 8192, packet_size: 5000 }
  one_by_one    | Settings { sample_rate: 10, block_size: 1, packet_size: 1 }
}

type DriftPpm = Int where -200 <= it <= 200

// Returns a number from 1 to `most`. Each order of magnitude is as likely, and so are the two ends.
pub fn any_magnitude(edit rng: random.Rng, most: Int) -> Int {
  F64(most).pow(1.2 * rng.float() - 0.1).round().to_int_clamped(1, most)
}

// Draws from the whole of each setting's range, but only settings that settle in 60,000 calls.
pub fn any_settings(edit rng: random.Rng) -> Settings {
  loop {
    settings = Settings {
      sample_rate: any_magnitude(edit rng, 1 << 24),
      block_size: any_magnitude(edit rng, 1 << 24),
      packet_size: any_magnitude(edit rng, 1 << 24),
      stamp_jitter: (any_magnitude(edit rng, 10_000_001) - 1) * 1us,
      call_jitter: (any_magnitude(edit rng, 10_000_001) - 1) * 1us,
    }

    frames = settings.settle_time().float_seconds() * F64(settings.sample_rate)
    if frames <= 60_000.0 * F64(min(settings.block_size, settings.packet_size)) { return settings }
  }
}

// A settle time of years can have a tolerance that's longer still, and too long a jump to simulate.
pub fn any_settings_for_a_jump(edit rng: random.Rng) -> Settings {
  loop {
    settings = any_settings(edit rng)
    if settings.tolerance() <= settings.settle_time() / 3 { return settings }
  }
}

// Draws the size of a jump that has to be noticed. The smallest is the hardest, so that's half of
// them.
pub fn any_jump(settings: Settings, edit rng: random.Rng) -> Duration {
  multiple = if rng.chance(0.5) { 1 } else { any_magnitude(edit rng, 1000) }
  min(settings.tolerance() * 3 * multiple, settings.settle_time())
}

// A jump that causes no fault is worked off at the loop's top speed, which is 800 ppm or more.
pub fn time_to_work_off(settings: Settings, jump: Duration) -> Duration {
  min(jump.abs(), settings.capacity() * 1s / settings.sample_rate) * 1250
}

// Draws a holdover from the whole of its range. Half are over a second.
pub fn any_holdover(edit rng: random.Rng) -> HoldoverTime {
  if rng.chance(0.5) { any_magnitude(edit rng, 120) * 1s } else { rng.below(1_000_001) * 1us }
}

pub data Circumstances { seed: u32, drift_ppm: DriftPpm, calls: CallJitter, is_ragged: Bool }

pub fn Circumstances.conditions(self) -> Conditions {
  Conditions {
    seed: @seed,
    drift_ppm: F64(@drift_ppm),
    stamps: :extreme,
    calls: @calls,
    is_ragged: @is_ragged,
  }
}

// A link mustn't draw the same numbers as its hydrophone, or it would lose packets by their stamps'
// errors, and those that are left wouldn't average zero.
pub fn link_rng(seed: Int) -> random.Rng { random.new(seed + (1 << 40)) }
