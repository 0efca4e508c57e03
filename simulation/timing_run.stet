// The timing-only run: a simulated hydrophone and a Timeline, stepped a block at a time.

import ../core/position { in_samples }
import ../core/settings { Settings }
import ../core/timeline { Timeline }
import ./hydrophone { Conditions, Hydrophone }

pub data TimingRun {
  timeline: Timeline,
  hydrophone: Hydrophone,
  frame_period: F64,
  delay: Size,

  // The range of the stream's lag in seconds, over all the blocks at which it said it was settled.
  least_lag: F64 = F64.infinity(),
  most_lag: F64 = -F64.infinity(),
}

pub fn TimingRun.new(settings: Settings, conditions: Conditions) -> TimingRun {
  TimingRun {
    timeline: Timeline.new(settings),
    hydrophone: Hydrophone.new(settings, conditions),
    frame_period: 1.0 / F64(settings.sample_rate),
    delay: settings.delay_frames(),
  }
}

// Writes and reads until the master clock has reached this time.
pub fn TimingRun.run_until(edit self, end: Duration) {
  while F64(@timeline.frames_read) * @frame_period < end.float_seconds() {
    now = @hydrophone.read_time(@timeline.frames_read)
    while @hydrophone.packet_by(now) is some(packet) {
      _ = @timeline.write(packet.size, packet.stamp)
    }

    _ = @timeline.read()
    if @timeline.is_settled() {
      lag = @lag()
      if lag < @least_lag { @least_lag = lag }
      if lag > @most_lag { @most_lag = lag }
    }
  }
}

// How many seconds later than it should the next frame plays its sound, by the hydrophone's truth.
pub fn TimingRun.lag(self) -> F64 {
  unplayed = F64(@timeline.waiting) - in_samples(@timeline.fraction)
  heard_at = @hydrophone.pending.start - unplayed * @hydrophone.pending.sample_period
  F64(@timeline.frames_read - @delay) * @frame_period - heard_at
}

pub fn TimingRun.faults(self) -> Int { @timeline.overruns + @timeline.underruns }
