// How a run begins, is measured and ends, which is the same for both kinds of timeline.
//
// A *run* is a stretch of input that's played without a break. It begins with a packet, and lasts
// until an overrun or an underrun. That throws away what's waiting, and the next packet to be
// kept begins a new run at the right time. Any samples whose time has passed are thrown away.

import ./position { Fraction, in_samples }
import ./reports { WriteReport }
import ./settings { Design }

// What a write measures its packet against. These change once a block, so they're converted to
// floats then, and not for each packet.
pub type Gauge {
  // The frames until a sound from time 0 is due, which soon turns negative.
  pub readonly horizon: F64,

  pub readonly lead_in: F64,
  pub readonly fraction: F64,
}

pub inline fn Gauge.new(horizon: Int, lead_in: Size, fraction: Fraction) -> Gauge {
  Gauge { horizon: F64(horizon), lead_in: F64(lead_in), fraction: in_samples(fraction) }
}

// After how many more frames the read position should reach the end of a packet with this stamp.
pub inline fn frames_until_due(design: Design, horizon: F64, stamp_micros: F64) -> F64 {
  stamp_micros * design.frames_per_microsecond + horizon
}

// How many samples further ahead of the read position a packet ends than its stamp says it should.
pub inline fn Gauge.surplus(self, design: Design, ahead: Int, stamp: Duration, ratio: F64) -> F64 {
  due = frames_until_due(design, @horizon, F64(stamp.micros()))
  F64(ahead) - @fraction - (due - @lead_in) * ratio
}

// What becomes of a packet that would begin a run. Its first samples are skipped, and any that are
// kept play after `lead_in` frames of silence.
pub data RunStart { skipped: Size, kept: Size, lead_in: Size }

// Skips what's overdue, or all of a packet that's larger than the capacity.
pub inline fn RunStart.new(
  design: Design,
  frames_read: Size,
  size: Size,
  stamp: Duration,
) -> RunStart {
  // The first sample is due in this many frames. If that's negative, as many samples are overdue.
  due = frames_until_due(design, F64(design.delay - frames_read), F64(stamp.micros()))
  wait = nearest_frame(due - F64(size))
  skipped = if size > design.capacity { size } else { (-wait).clamp(0, size) }
  RunStart { skipped, kept: size - skipped, lead_in: max(wait, 0) }
}

// Rounds a number of frames. One that's past what a stream can count stops at that.
fn nearest_frame(frames: F64) -> Int {
  claim -(1 << 56) <= result <= 1 << 56
  claim if -1e12 <= frames <= 1e12 { (F64(result) - frames).abs() <= 0.501 }
  claim if frames < -1e12 { result <= -1_000_000_000_000 }
  claim if frames > 1e12 { result >= 1_000_000_000_000 }

  frames.round().to_int_clamped(-(1 << 56), 1 << 56)
}

// Skips at least this many of the packet's samples. The rest still play when they're due.
pub inline fn RunStart.skipping(self, count: Size) -> RunStart {
  proved require count <= @skipped + @kept

  skipped = max(@skipped, count)
  more = skipped - @skipped

  // As in `nearest_frame`, a wait that's past what a stream can count stops at that.
  RunStart { skipped, kept: @kept - more, lead_in: min(@lead_in + more, 1 << 56) }
}

// If the packet overran, `overrun` is how many samples were waiting then.
pub inline fn RunStart.report(self, overrun: Size?) -> WriteReport {
  proved require (overrun else 0) + @skipped <= 1 << 56

  if overrun is some(lost) { return :overrun(lost + @skipped) }
  if @skipped > 0 { :late(@skipped) } else { :stored }
}

// A lead-in this long is beyond the limits, as when the reader is catching up after a stall. No
// packets could come to match it, so the loop waits, or it would settle without having measured.
pub fn is_far_from_playing(design: Design, lead_in: Size) -> Bool { lead_in > design.capacity }

// The rest keep a timeline's counts. They take those one by one, since callers read each as a field
// of the timeline itself.

// Counts a packet of which so many samples are kept. The rest are thrown away.
pub inline fn count_packet(
  size: Size,
  kept: Size,
  edit written: Size,
  edit waiting: Size,
  edit consumed: Size,
  edit discarded: Size,
) {
  proved require kept <= size and written == consumed + waiting and discarded <= consumed

  written = add_to_count(written, size)
  waiting += kept
  consumed += size - kept
  discarded += size - kept
}

// Throws away the samples that are waiting, and returns how many there were.
pub inline fn discard_waiting(
  edit waiting: Size,
  edit consumed: Size,
  edit discarded: Size,
) -> Size {
  proved require consumed + waiting <= 1 << 56 and discarded <= consumed

  consumed += waiting
  discarded += waiting
  replace(edit waiting, 0)
}

pub fn add_to_count(count: Size, more: Size) -> Size {
  Size.of(count + more) else panic("a stream has at most 2^56 samples, or 47,000 years at 48 kHz")
}
