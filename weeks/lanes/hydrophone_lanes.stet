// Hydrophones side by side, for as long as each one's drift keeps heading for the same goal.
//
// `record_packets` follows `Hydrophone.record_packet`, and `read_times` follows
// `Hydrophone.read_time`, for a wandering drift, uniform jitter and whole packets. They have to
// draw the same random numbers in the same order.

import ../../core/settings { max_wander }
import ../../simulation/hydrophone { Conditions, Hydrophone, Packet }
import ./lanes { Lane, Lanes, Mask, lane_count, map_lanes }
import ./random_lanes { RngLanes }

const every_lane: Mask = [true; lane_count]

pub type HydrophoneLanes {
  rate: F64,
  packet_size: F64,
  stamp_jitter: F64,
  call_jitter: F64,
  rng: RngLanes,
  drift: Lanes,

  // How fast the drift is changing.
  wander: Lanes,

  // The pending packets. Their stamps are in whole microseconds.
  pub readonly start: Lanes,
  pub readonly sample_period: Lanes,
  pub readonly stamp: Lanes,
  pub readonly written_at: Lanes,

  // The clocks are worked out a packet ahead, so that nothing else has to wait for their division.
  next_drift: Lanes = [0.0; lane_count],
  next_period: Lanes = [0.0; lane_count],
}

// Returns none unless the hydrophones have the same settings, and all have the usual conditions.
pub fn HydrophoneLanes.new(all: [Hydrophone; lane_count]) -> HydrophoneLanes? {
  first = all[0]
  if not all.all(each => suits_lanes(each) and settings_of(each) == settings_of(first)) {
    return none
  }

  var lanes = HydrophoneLanes {
    rate: first.rate,
    packet_size: F64(first.packet_size),
    stamp_jitter: first.stamp_jitter,
    call_jitter: first.call_jitter,
    rng: RngLanes.new(map_lanes(all, each => each.rng)),
    drift: map_lanes(all, each => each.drift),
    wander: map_lanes(all, each => max_wander.copysign(each.drift_goal - each.drift)),
    start: map_lanes(all, each => each.pending.start),
    sample_period: map_lanes(all, each => each.pending.sample_period),
    stamp: map_lanes(all, each => F64(each.pending.stamp.micros())),
    written_at: map_lanes(all, each => each.pending.written_at),
  }

  lanes.look_ahead()
  lanes
}

fn settings_of(hydrophone: Hydrophone) -> (F64, Size, F64, F64) {
  (hydrophone.rate, hydrophone.packet_size, hydrophone.stamp_jitter, hydrophone.call_jitter)
}

// The lanes round stamps down and not toward 0, so no stamp may be negative.
fn suits_lanes(hydrophone: Hydrophone) -> Bool {
  hydrophone.conditions
      is Conditions { drift: :wandering, stamps: :uniform, calls: :uniform, is_ragged: false, .. }
    and hydrophone.pending.start >= hydrophone.stamp_jitter
    and hydrophone.drift.abs() < 0.5
}

// A little under how many packets it will take for the drift to reach its goal.
pub fn packets_to_goal(hydrophone: Hydrophone) -> Int {
  seconds = (hydrophone.drift_goal - hydrophone.drift).abs() / max_wander
  (0.99 * seconds * hydrophone.rate / F64(hydrophone.packet_size)).to_int_clamped()
}

// Returns when the blocks that start at these frames are read, in the chosen lanes.
pub inline fn HydrophoneLanes.read_times(edit self, frames: Lanes, is_chosen: Mask) -> Lanes {
  var times = @rng.within(@call_jitter, is_chosen)
  for lane in 0..lane_count { times[lane] = frames[lane] / @rate - times[lane] }
  times
}

pub inline fn HydrophoneLanes.record_packets(edit self) {
  for lane in 0..lane_count { @start[lane] += @packet_size * @sample_period[lane] }
  @drift = @next_drift
  @sample_period = @next_period

  stamp_error = @rng.within(@stamp_jitter, every_lane)
  lateness = @rng.within(@call_jitter, every_lane)
  for lane in 0..lane_count {
    stamp = @start[lane] + @packet_size * @sample_period[lane] + stamp_error[lane]
    @stamp[lane] = (stamp * 1e6).floor()
    @written_at[lane] = stamp + lateness[lane]
  }

  @look_ahead()
}

inline fn HydrophoneLanes.look_ahead(edit self) {
  for lane in 0..lane_count {
    @next_drift[lane] = @drift[lane] + @wander[lane] * (@packet_size * @sample_period[lane])
    @next_period[lane] = 1.0 / (@rate * (1.0 + @next_drift[lane]))
  }
}

// Returns what has become of the hydrophone that a lane began as. It's none if its drift may have
// reached its goal, since it would then have drawn another.
pub fn HydrophoneLanes.outcome(self, lane: Lane, original: Hydrophone) -> Hydrophone? {
  // A millisecond's wander is far more than any rounding of the drift.
  seconds_to_goal = (original.drift_goal - @drift[lane]) / @wander[lane]
  if not seconds_to_goal > 0.001 { return none }

  original.after_lane(@rng.outcome(lane), @drift[lane], Packet {
    size: original.packet_size,
    start: @start[lane],
    sample_period: @sample_period[lane],
    stamp: (try @stamp[lane].to_int(0, 1 << 53)) * 1us,
    written_at: @written_at[lane],
  })
}
