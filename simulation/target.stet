// When a stream should play each sound, and how far from that it may be. A stream's *lag* is how
// many seconds later than it should its next frame of sound plays.

import ../core/settings { Settings }

pub data Target {
  frame_period: F64,
  delay: Size,

  // Two streams are within the tolerance of each other if each is within this of the master.
  half_tolerance: F64,

  // Keep this within `max_lag` in proved.stet, which shows that a packet that comes on time then
  // fits, and is in time to be played.
  course_limit: F64,
}

pub fn Target.new(settings: Settings) -> Target {
  frame_period = 1.0 / F64(settings.sample_rate)
  Target {
    frame_period,
    delay: settings.delay_frames(),
    half_tolerance: settings.tolerance().float_seconds() / 2.0,
    course_limit: 2.0 * settings.stamp_jitter.float_seconds()
      + frame_period
      + settings.settle_time().float_seconds() / 12_500.0,
  }
}

// In seconds on the master clock.
pub inline fn Target.time_of(self, frame: Int) -> F64 { F64(frame) * @frame_period }

// `heard_at` is when the sound at the read position really reached the hydrophone.
pub inline fn Target.lag(self, frames_read: Size, lead_in: Size, heard_at: F64) -> F64 {
  @time_of(frames_read + lead_in - @delay) - heard_at
}

pub fn Target.is_aligned(self, lag: F64) -> Bool { lag.abs() <= @half_tolerance }

pub fn Target.is_on_course(self, lag: F64) -> Bool { lag.abs() <= @course_limit }
