// The dozen hydrophones that the programs simulate.

import ./hydrophone { Conditions }

// Their drifts start out spread over the whole of the limits, and they're switched on one by one.
pub const dozen: List<Conditions> = List.filled_by(12, index => Conditions {
  seed: index,
  start: 0.037 * F64(index),
  drift_ppm: -200.0 + 400.0 * F64(index * 5 % 12) / 11.0,
})
