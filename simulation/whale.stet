// A simulated whale's calls, and a matched filter that times them. Times are in seconds.

import math { pi, tau }

pub const call_length = 1.0
pub const call_interval = 4.0

const lowest_hertz = 400.0
const highest_hertz = 2400.0

// How far to either side of where it's expected a call is looked for.
const search_width = 0.01

// The whale's sound at a time. A call begins at each multiple of the interval, and sweeps upward.
pub fn sound(time: F64) -> F64 {
  since = time.floor_mod(call_interval)
  if time < 0.0 or since >= call_length { return 0.0 }

  part = since / call_length
  mean_hertz = lowest_hertz + 0.5 * (highest_hertz - lowest_hertz) * part
  (pi * part).sin().powi(2) * (tau * mean_hertz * since).sin()
}

// Returns when a call begins in a recording, to a fraction of a sample, or none if the best match
// is at the edge of the search.
pub fn find_call(recording: [F32], sample_rate: Size, near: F64) -> F64? {
  rate = F64(sample_rate)
  call = List.filled_by(frames_in(call_length, rate), index => F32(sound(F64(index) / rate)))
  first = frames_in(near - search_width, rate)
  scores = List.filled_by(frames_in(2.0 * search_width, rate), shift => {
    F64(math.dot(call, recording[first + shift..first + shift + call.size]))
  })

  // The peak is at the top of a parabola through the best score and its neighbors.
  best = try scores.find_max_by(score => score)
  before = try scores.get(best - 1)
  after = try scores.get(best + 1)
  offset = 0.5 * (before - after) / (before - 2.0 * scores[best] + after)
  (F64(first + best) + offset) / rate
}

fn frames_in(seconds: F64, rate: F64) -> Size {
  (seconds * rate).round().to_int(0, 1 << 40) else panic("a time is within a recording")
}
