// Dead reckoning: where the hydrophone's count has got to, going by its newest packet and its
// drift. That's what a numbered stream steers by when it hears too little for the loop.
//
// A settled loop knows the drift best. Otherwise it's measured between two stamps that are far
// apart, which bounds its error however few packets come, and however their stamps are biased.

import ./dll { Dll, smoothed }
import ./gaps { Place }
import ./run { Gauge }
import ./settings { Design, max_drift }

// Stamps that slide from one limit to the other can pull a settled loop's drift by 35 ppm, which is
// a little too much for the longest gap. So the reckoning follows it slowly, but never from further
// off than this, in case what it had measured included a jump.
const max_doubt = 10e-6

// A packet's stamp, and the place after its last sample.
pub data Mark { end: Place, stamp: Duration }

// What a Reckoning makes of the drift and the error.
pub data Reckoned { drift: F64, error: F64 }

pub type Reckoning {
  // How much faster than the master's the hydrophone's clock is, as a fraction.
  pub readonly drift: F64 = 0.0,

  // The run's highest packet, and the one that the drift will next be measured from.
  newest: Mark,
  base: Mark,
}

// Starts from a run's first packet, knowing nothing of the drift.
pub fn Reckoning.new(first: Mark) -> Reckoning { Reckoning { newest: first, base: first } }

// Takes in a packet that was kept.
pub inline fn Reckoning.observe(edit self, mark: Mark) {
  if mark.end > @newest.end { @newest = mark }
}

// Brings the drift up to date, once a block.
pub inline fn Reckoning.update(edit self, design: Design, dll: Dll) {
  if dll.is_settled(design) {
    drift = smoothed(@drift, dll.drift, F64(design.block_size) / design.longest_memory)
    @drift = drift.clamp(dll.drift - max_doubt, dll.drift + max_doubt)
    @base = @newest
    return
  }

  // From a run's first packet the span is the time for finding the drift, over which the stamps'
  // errors come to no more than `max_drift`. From a later one it's the longest.
  longest_span = 2.0 * design.longest_memory
  span = F64(@newest.end - @base.end)
  if span >= min(max(2.0 * F64(@base.end), design.drift_finding_time()), longest_span) {
    frames = F64((@newest.stamp - @base.stamp).micros()) * design.frames_per_microsecond
    @drift = (span / frames - 1.0).clamp(-max_drift, max_drift)
    if span >= longest_span { @base = @newest }
  }
}

// Returns the drift, and the error of a read position that's on this place.
pub inline fn Reckoning.at(self, design: Design, gauge: Gauge, place: Size) -> Reckoned {
  error = gauge.surplus(design, @newest.end - place, @newest.stamp, 1.0 + @drift)
  Reckoned { drift: @drift, error }
}
