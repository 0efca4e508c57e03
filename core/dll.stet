// The delay-locked loop. It smooths how far the fill level is from its target, and chooses the
// resampler's step from that and from its own estimate of the drift.
//
// It's a second-order loop with a damping ratio of 0.87, behind a one-pole filter. All its gains
// come from one time, its memory. That's the time since it started, between the design's bounds,
// so it begins much like a straight-line fit to all that it has seen, and ends as a fixed filter.

import ./position { Step, in_samples, max_correction, one, step_for }
import ./settings { Design }

// The gains, for a memory of one frame.
const smoothing_gain = 24.0
const proportional_gain = 6.0
const integral_gain = 12.0

const top_speed = in_samples(max_correction)

pub type Dll {
  // The step for the next block.
  pub readonly step: Step,

  // How much faster than the master's the hydrophone's clock seems to be, as a fraction.
  pub readonly drift: F64,

  // The smoothed error, in samples. It's positive if too many are waiting.
  error: F64,

  // The frames since the loop started or lost lock.
  age: F64,

  // One over the memory.
  agility: F64,
}

// Returns a loop that knows nothing of the drift.
pub fn Dll.new(design: Design) -> Dll {
  Dll { step: one, drift: 0.0, error: 0.0, age: 0.0, agility: 1.0 / design.shortest_memory }
}

// Takes in the error that was measured when a packet of this size arrived.
pub fn Dll.observe(edit self, error: F64, packet_size: Size) {
  // The weight is only cut short for a packet that's far larger than the settings allow.
  weight = min(smoothing_gain * @agility * F64(packet_size), 1.0)
  @error += weight * (error - @error)
}

// Moves on by one block, and chooses the next one's step.
pub fn Dll.steer(edit self, design: Design) {
  block = F64(design.block_size)
  @age = if @error.abs() > design.lock_threshold { 0.0 } else { @age + block }
  if @age <= design.longest_memory + block {
    @agility = 1.0 / min(max(@age, design.shortest_memory), design.longest_memory)
  }

  // The estimate stands still at top speed, or it would wind up and then overshoot.
  correction = @drift + proportional_gain * @agility * @error
  if correction.abs() < top_speed {
    @drift += integral_gain * @agility * @agility * block * @error
  }

  @step = step_for(correction)
}

pub fn Dll.is_settled(self, design: Design) -> Bool { @age >= design.settle_time }
