// Steps several timing runs at once, one in each lane of a vector. This whole folder is only here
// to make `weeks` quick. No caller of the package uses it, and `weeks --singly` does without it.
//
// The lanes go a leg at a time, and only know what a settled run does when nothing happens. A leg
// in which anything else might have, such as a fault, a new goal for a drift or the end of the run,
// is thrown away, and each run goes through that time by itself.
//
// `RunLanes` follows `TimingRun.play_block` and `TimingRun.lag`, to the bit. The other files each
// say what they follow, and their tests check that they do.

import ../../simulation/extremes { greater, lesser }
import ../../simulation/timing_run { TimingRun }
import ./hydrophone_lanes { HydrophoneLanes, packets_to_goal }
import ./lanes { Lanes, Mask, lane_count, map_lanes }
import ./timeline_lanes { TimelineLanes }

// A leg has enough packets to pay for setting up the lanes, and few enough to be cheap to throw
// away.
const shortest_leg = 64
const longest_leg = 8192

// Leaves each run exactly as its own `run_until` would.
pub fn run_side_by_side(edit runs: [TimingRun], end: Duration, leg_limit: Size = longest_leg) {
  require runs.size == lane_count

  while runs.any(run => run.is_before(end)) {
    var clear_ahead: Int = leg_limit
    for run in runs {
      clear_ahead = min(clear_ahead, packets_to_goal(run.hydrophone))
    }

    leg = max(clear_ahead, shortest_leg)
    if after_leg(runs, leg, end) is some(later) {
      runs.copy_from(later)
    } else {
      for edit run in runs { run_leg_alone(edit run, leg, end) }
    }
  }
}

fn run_leg_alone(edit run: TimingRun, packets: Size, end: Duration) {
  goal = run.timeline.written + packets * run.hydrophone.pending.size
  while run.timeline.written < goal and run.is_before(end) { run.play_block(run.next_read_time()) }
}

// Returns the runs as they are after so many packets each, and the rest of the block that the last
// is in, or none if the lanes can't tell.
fn after_leg(before: [TimingRun], packets: Size, end: Duration) -> [TimingRun; lane_count]? {
  require before.size == lane_count

  if not before.all(run => run.is_before(end)) { return none }
  first = before[0]
  if before.any(run => run.target != first.target) { return none }

  var runs = [first; lane_count]
  runs.copy_from(before)
  var read_at = [0.0; lane_count]
  for lane, edit run in runs { read_at[lane] = run.next_read_time() }
  start = RunLanes {
    hydrophones: try HydrophoneLanes.new(map_lanes(runs, run => run.hydrophone)),
    timelines: try TimelineLanes.new(
      map_lanes(runs, run => run.timeline),
      first.hydrophone.pending.size,
    ),
    frame_period: first.target.frame_period,
    delay: F64(first.target.delay),
    read_at,
    least_lag: map_lanes(runs, run => run.least_lag),
    most_lag: map_lanes(runs, run => run.most_lag),
  }

  lanes = start.after(packets)
  for lane, edit run in runs {
    run.timeline = try lanes.timelines.outcome(lane, run.timeline)
    run.hydrophone = try lanes.hydrophones.outcome(lane, run.hydrophone)
    run.least_lag = lanes.least_lag[lane]
    run.most_lag = lanes.most_lag[lane]
    if not run.is_before(end) { return none }
    run.play_block(lanes.read_at[lane])
  }

  runs
}

type RunLanes {
  hydrophones: HydrophoneLanes,
  timelines: TimelineLanes,
  frame_period: F64,
  delay: F64,

  // When the next block is read.
  read_at: Lanes,
  least_lag: Lanes,
  most_lag: Lanes,
}

// The lanes keep step by packets and not by blocks, which leaves no branch to mispredict.
simd fn RunLanes.after(self, packets: Size) -> RunLanes {
  var lanes = copy self, left = packets
  while left > 0 {
    lanes.read(lanes.reads_first())
    if lanes.any_reads_first() { continue }
    lanes.timelines.write(lanes.hydrophones.stamp)
    lanes.hydrophones.record_packets()
    left -= 1
  }

  lanes
}

// The lanes whose next read comes before their next write.
inline fn RunLanes.reads_first(self) -> Mask {
  var mask = [false; lane_count]
  for lane in 0..lane_count { mask[lane] = @hydrophones.written_at[lane] > @read_at[lane] }
  mask
}

inline fn RunLanes.any_reads_first(self) -> Bool {
  var bits: u32 = 0
  for lane in 0..lane_count {
    bits |= if @hydrophones.written_at[lane] > @read_at[lane] { u32(1) << lane } else { 0 }
  }

  bits != 0
}

inline fn RunLanes.read(edit self, is_chosen: Mask) {
  @timelines.read(is_chosen)
  read_at = @hydrophones.read_times(@timelines.frames_read, is_chosen)
  for lane in 0..lane_count {
    heard_at =
      @hydrophones.start[lane] - @timelines.unplayed[lane] * @hydrophones.sample_period[lane]
    lag = (@timelines.frames_read[lane] - @delay) * @frame_period - heard_at
    least = lesser(lag, @least_lag[lane])
    most = greater(lag, @most_lag[lane])
    @least_lag[lane] = if is_chosen[lane] { least } else { @least_lag[lane] }
    @most_lag[lane] = if is_chosen[lane] { most } else { @most_lag[lane] }
    @read_at[lane] = if is_chosen[lane] { read_at[lane] } else { @read_at[lane] }
  }
}
