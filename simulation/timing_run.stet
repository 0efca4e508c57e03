// The timing-only run: a simulated hydrophone and a Timeline, stepped a block at a time.

part side_by_side

import ../core/lanes { Lanes, Mask, greater, lane_count, lesser, map_lanes }
import ../core/position { in_samples }
import ../core/settings { Settings }
import ../core/timeline { Timeline, TimelineLanes }
import ./hydrophone { Conditions, Hydrophone, HydrophoneLanes }

pub data TimingRun {
  timeline: Timeline,
  hydrophone: Hydrophone,
  frame_period: F64,
  delay: Size,

  // The range of the stream's lag in seconds, over all the blocks at which it said it was settled.
  least_lag: F64 = F64.infinity(),
  most_lag: F64 = -F64.infinity(),

  // Whether it has been unsettled at any block after the first of those.
  has_relapsed: Bool = false,
}

pub fn TimingRun.new(settings: Settings, conditions: Conditions) -> TimingRun {
  TimingRun {
    timeline: Timeline.new(settings),
    hydrophone: Hydrophone.new(settings, conditions),
    frame_period: 1.0 / F64(settings.sample_rate),
    delay: settings.delay_frames(),
  }
}

// Writes and reads until the master clock has reached this time. It's `simd` for the sake of the
// newer instructions on single floats, which the compiler only uses unasked in a smaller function.
pub simd fn TimingRun.run_until(edit self, end: Duration) {
  while @is_before(end) { @play_block(@next_read_time()) }
}

inline fn TimingRun.is_before(self, end: Duration) -> Bool {
  F64(@timeline.frames_read) * @frame_period < end.float_seconds()
}

inline fn TimingRun.next_read_time(edit self) -> F64 {
  @hydrophone.read_time(@timeline.frames_read)
}

// Writes the packets that have come by this time, and then reads a block.
inline fn TimingRun.play_block(edit self, now: F64) {
  while @hydrophone.packet_by(now) is some(packet) {
    _ = @timeline.write(packet.size, packet.stamp)
  }

  _ = @timeline.read()
  if @timeline.is_settled() {
    lag = @lag()
    @least_lag = lesser(lag, @least_lag)
    @most_lag = greater(lag, @most_lag)
  } else if @least_lag <= @most_lag {
    @has_relapsed = true
  }
}

// How many seconds later than it should the next frame plays its sound, by the hydrophone's truth.
pub fn TimingRun.lag(self) -> F64 {
  unplayed = F64(@timeline.waiting) - in_samples(@timeline.fraction)
  heard_at = @hydrophone.pending.start - unplayed * @hydrophone.pending.sample_period
  F64(@timeline.frames_read - @delay) * @frame_period - heard_at
}

pub fn TimingRun.faults(self) -> Int { @timeline.overruns + @timeline.underruns }
