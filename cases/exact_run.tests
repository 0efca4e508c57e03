// Plays a case on a plain timeline.

import ../core/position { in_samples }
import ../driftbuffer { ChunkSize, Settings, Timeline, WriteReport }
import ../simulation/target { Target }
import ./schedule { is_read_before }

// A hydrophone with no drift and no jitter, whose packets are written at their stamps.
pub data ExactRun {
  settings: Settings,
  timeline: Timeline,
  target: Target,

  // When the next packet ends, and when the last that was written did.
  next_end: Duration,
  last_end: Duration = 0s,

  // These cover the blocks since `forget`. The lags are in seconds, either way.
  worst_lag: F64 = 0.0,
  worst_settled_lag: F64 = 0.0,
  was_unsettled: Bool = false,
  was_silent: Bool = false,
}

pub fn ExactRun.new(packet_size: ChunkSize = 480) -> ExactRun {
  settings = Settings { packet_size }
  ExactRun {
    settings,
    timeline: Timeline.new(settings),
    target: Target.new(settings),
    next_end: packet_size * 1s / 48_000,
  }
}

pub fn ExactRun.write(edit self, stamp_error: Duration = 0s) -> WriteReport {
  @last_end = @next_end
  @next_end += @settings.packet_size * 1s / 48_000
  @timeline.write(@settings.packet_size, @last_end + stamp_error)
}

fn ExactRun.lag(self) -> F64 {
  unplayed = F64(@timeline.waiting) - in_samples(@timeline.fraction)
  heard_at = @last_end.float_seconds() - unplayed / 48_000.0
  @target.lag(@timeline.frames_read, @timeline.lead_in, heard_at)
}

// Makes every call up to this time, apart from a read at just that time. None may report a loss.
pub fn ExactRun.run_until(edit self, end: Duration) {
  loop {
    while is_read_before(@timeline.frames_read, min(@next_end, end)) {
      report = @timeline.read()
      expect report is not :underrun(_)
      if report is not :played { @was_silent = true }
      @worst_lag = max(@worst_lag, @lag().abs())
      if @timeline.is_settled() {
        @worst_settled_lag = max(@worst_settled_lag, @lag().abs())
      } else {
        @was_unsettled = true
      }
    }

    if @next_end > end { return }
    expect @write() == :stored
  }
}

pub fn ExactRun.forget(edit self) {
  @worst_lag = 0.0
  @worst_settled_lag = 0.0
  @was_unsettled = false
  @was_silent = false
}

pub fn ExactRun.stayed_aligned(self) -> Bool { @target.is_aligned(@worst_settled_lag) }

pub fn ExactRun.played_on_time(self) -> Bool { not @was_silent and @target.is_aligned(@worst_lag) }
