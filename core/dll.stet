// The delay-locked loop. It smooths how far the fill level is from its target, and chooses the
// resampler's step from that and from its own estimate of the drift.
//
// It's a second-order loop with a damping ratio of 0.87, behind a one-pole filter. All its gains
// come from one time, its memory. That's its age, kept between the design's bounds,
// so it begins much like a straight-line fit to all that it has seen, and ends as a fixed filter.
//
// It *loses lock* when it sees more error than the limits can explain, and its age starts again.

import ./position { Step, in_samples, max_correction, one, ratio_for, step_for }
import ./settings { Design, max_drift }

// The gains, for a memory of one frame.
const smoothing_gain = 24.0
const proportional_gain = 6.0
const integral_gain = 12.0
const trend_gain = 4.0

// The trend has a third of the smoothed error's noise, so it's held to a third of the threshold.
const trend_sensitivity = 3.0

pub const top_speed = in_samples(max_correction)

// The gains and the threshold for one memory. `integral` and `trend` are for a whole block.
pub data Gains { smoothing: F64, proportional: F64, integral: F64, trend: F64, lock_threshold: F64 }

fn Gains.new(design: Design, age: F64) -> Gains {
  memory = design.memory_at(age)
  agility = 1.0 / memory
  Gains {
    smoothing: smoothing_gain * agility,
    proportional: proportional_gain * agility,
    integral: integral_gain * agility * agility * F64(design.block_size),
    trend: trend_gain * agility * F64(design.block_size),
    lock_threshold: design.lock_threshold(memory),
  }
}

// How far a packet of this size moves the smoothed error toward what it measured. That's only cut
// short for a packet that's far larger than the settings allow.
pub inline fn Gains.weight(self, packet_size: Size) -> F64 {
  min(@smoothing * F64(packet_size), 1.0)
}

pub inline fn smoothed(error: F64, measured: F64, weight: F64) -> F64 {
  error + weight * (measured - error)
}

pub inline fn Gains.correction(self, drift: F64, error: F64) -> F64 {
  drift + @proportional * error
}

pub inline fn Gains.next_drift(self, drift: F64, error: F64) -> F64 { drift + @integral * error }

pub type Dll {
  // The step for the next block, and the same in samples.
  pub readonly step: Step = one,
  pub readonly ratio: F64 = 1.0,

  // How much faster than the master's the hydrophone's clock seems to be, as a fraction.
  pub readonly drift: F64 = 0.0,

  // The smoothed error, in samples. It's positive if too many are waiting.
  pub readonly error: F64 = 0.0,

  // The error smoothed once more, until the loop is settled. A young loop is noisy, and can take a
  // jump for drift without its error standing out. That leaves a long, low tail, which shows here.
  trend: F64 = 0.0,

  // The frames that count toward the settle time: those heard since the loop started or lost lock,
  // less any that were taken back. It stops counting once the loop is settled.
  pub readonly age: F64 = 0.0,

  pub readonly gains: Gains,
}

pub spec fn Dll.has_gains_for_its_age(self, design: Design) -> Bool {
  identical(@gains, Gains.new(design, @age))
}

// Returns a loop that knows nothing of the drift.
pub fn Dll.new(design: Design) -> Dll { Dll { gains: Gains.new(design, 0.0) } }

// Takes in the error that was measured when a packet of this size arrived.
pub inline fn Dll.observe(edit self, error: F64, packet_size: Size) {
  @error = smoothed(@error, error, @gains.weight(packet_size))
}

// Moves on by one block, and chooses the next one's step.
pub inline fn Dll.steer(edit self, design: Design) {
  if @is_settled(design) {
    @check_lock(design)
  } else {
    _ = @settle(design, 1.0, @gains.lock_threshold)
  }

  @correct(@error)
}

// Chooses the next block's step to work off this error.
pub inline fn Dll.correct(edit self, error: F64) {
  // The estimate stands still at top speed, or it would wind up and then overshoot.
  correction = @gains.correction(@drift, error)
  @step = step_for(correction)
  if correction.abs() < top_speed {
    @drift = @gains.next_drift(@drift, error)
    @ratio = ratio_for(correction)
  } else {
    @ratio = in_samples(@step)
  }
}

// For a settled loop, loses lock if the error is too large.
pub inline fn Dll.check_lock(edit self, design: Design) {
  if @error.abs() > @gains.lock_threshold { @lose_lock(design) }
}

// For a loop that isn't settled, counts this share of a block toward the settle time, or loses
// lock. Returns whether it has.
pub inline fn Dll.settle(edit self, design: Design, heard: F64, threshold: F64) -> Bool {
  @trend = smoothed(@trend, @error, heard * @gains.trend)
  if max(@error.abs(), trend_sensitivity * @trend.abs()) > threshold {
    @lose_lock(design)
    return true
  }

  @age += heard * F64(design.block_size)
  @gains = Gains.new(design, @age)
  false
}

inline fn Dll.lose_lock(edit self, design: Design) {
  @trend = 0.0
  @age = 0.0
  @gains = Gains.new(design, 0.0)
}

// Makes a loop that isn't settled this many frames younger. Its gains follow at the next `settle`.
pub inline fn Dll.take_back(edit self, frames: F64) { @age = max(@age - frames, 0.0) }

// Loses lock, and steers by its error and this drift, without learning any drift of its own. That's
// stable however seldom packets come, and the whole loop isn't. It first takes in `error` as if a
// packet of this size had measured it.
pub fn Dll.scrape_by(edit self, design: Design, drift: F64, error: F64, size: Size) {
  @lose_lock(design)
  @observe(error, size)
  @drift = drift
  @step = step_for(@gains.correction(drift, @error))
  @ratio = in_samples(@step)
}

// These two are for claims, which can't make a call that edits.
pub fn Dll.after_observing(take self, error: F64, packet_size: Size) -> Dll {
  @observe(error, packet_size)
  self
}

pub fn Dll.after_steering(take self, design: Design) -> Dll {
  @steer(design)
  self
}

pub fn Dll.is_settled(self, design: Design) -> Bool { @age >= design.settle_time }

// This is only for weeks/lanes, which has a copy of what `observe` and `steer` do to a settled
// loop. Returns the loop as a lane has left it.
pub fn Dll.after_lane(self, ratio: F64, drift: F64, error: F64) -> Dll {
  Dll { ..self, step: step_for(ratio - 1.0), ratio, drift, error }
}
