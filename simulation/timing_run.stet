// The timing-only run: a simulated hydrophone and a Timeline, stepped a block at a time.
//
// weeks/lanes/side_by_side.stet has a copy of `play_block` and `lag`, for a settled run.

import ../core/position { in_samples }
import ../core/settings { Settings }
import ../core/timeline { Timeline }
import ./extremes { greater, lesser }
import ./hydrophone { Conditions, Hydrophone }
import ./target { Target }

pub data TimingRun {
  timeline: Timeline,
  hydrophone: Hydrophone,
  target: Target,

  // The range of the stream's lag in seconds, over all the blocks at which it said it was settled.
  least_lag: F64 = F64.infinity(),
  most_lag: F64 = -F64.infinity(),

  // Whether it has been unsettled at any block after the first of those.
  has_relapsed: Bool = false,
}

pub fn TimingRun.new(settings: Settings, conditions: Conditions) -> TimingRun {
  TimingRun {
    timeline: Timeline.new(settings),
    hydrophone: Hydrophone.new(settings, conditions),
    target: Target.new(settings),
  }
}

// Writes and reads until the master clock has reached this time. It's `simd` for the sake of the
// newer instructions on single floats, which the compiler only uses unasked in a smaller function.
pub simd fn TimingRun.run_until(edit self, end: Duration) {
  while @is_before(end) { @play_block(@next_read_time()) }
}

pub inline fn TimingRun.is_before(self, end: Duration) -> Bool {
  @target.time_of(@timeline.frames_read) < end.float_seconds()
}

pub inline fn TimingRun.next_read_time(edit self) -> F64 {
  @hydrophone.read_time(@timeline.frames_read)
}

// Writes the packets that have come by this time, and then reads a block.
pub inline fn TimingRun.play_block(edit self, now: F64) {
  while @hydrophone.packet_by(now) is some(packet) {
    _ = @timeline.write(packet.size, packet.stamp)
  }

  _ = @timeline.read()
  if @timeline.is_settled() {
    lag = @lag()
    @least_lag = lesser(lag, @least_lag)
    @most_lag = greater(lag, @most_lag)
  } else if @least_lag <= @most_lag {
    @has_relapsed = true
  }
}

pub fn TimingRun.lag(self) -> F64 {
  unplayed = F64(@timeline.waiting) - in_samples(@timeline.fraction)
  @target.lag(@timeline.frames_read, @timeline.lead_in, @hydrophone.heard_at(unplayed))
}

pub fn TimingRun.faults(self) -> Int { @timeline.overruns + @timeline.underruns }
