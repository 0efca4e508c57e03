// Settled timelines, stepped side by side for a long timing-only run.
//
// The lanes take only a Timeline's usual paths, without a branch, and note the extremes that they
// reach. If those show that a Timeline might have taken another path, the lane gives no result, and
// its caller makes the same calls on the Timeline itself.
//
// `write` follows the path of `Timeline.write` that adds a packet to a run, with `Gauge.surplus`
// and `Dll.observe`. `read` follows the path of `Timeline.read` for a block that's all sound, with
// `Dll.correct`. `outcome` has to rule out each test by which those would leave their path.

must only panic explicitly

import ../../core/dll { Gains, smoothed, top_speed }
import ../../core/interpolator { lookahead }
import ../../core/position { in_samples, one, ratio_for }
import ../../core/run { frames_until_due }
import ../../core/settings { ChunkSize, Design }
import ../../core/timeline { LaneEnd, Timeline, after_lane, design_of, dll_of }
import ../../simulation/extremes { greater, lesser }
import ./lanes { Lane, Lanes, Mask, lane_count, map_lanes }

// Below these, an F64 holds a fixed-point count of samples, or a count of frames, exactly.
const exact_samples = 1 << 20
const exact_frames = 1 << 52

pub type TimelineLanes {
  design: Design,
  gains: Gains,
  packet_size: ChunkSize,
  packets: Size = 0,

  // The samples that are waiting, less the read position's fraction.
  pub readonly unplayed: Lanes,
  pub readonly frames_read: Lanes,
  ratio: Lanes,
  drift: Lanes,
  error: Lanes,

  least_unplayed: Lanes = [F64.infinity(); lane_count],
  most_unplayed: Lanes = [0.0; lane_count],
  largest_error: Lanes = [0.0; lane_count],
  largest_correction: Lanes = [0.0; lane_count],
}

// Returns none unless all the timelines have the same settings, and are settled, and so playing.
pub fn TimelineLanes.new(
  timelines: [Timeline; lane_count],
  packet_size: ChunkSize,
) -> TimelineLanes? {
  design = design_of(timelines[0])
  if design.capacity >= exact_samples { return none }
  for timeline in timelines {
    if design_of(timeline) != design or not timeline.is_settled() { return none }
  }

  TimelineLanes {
    design,
    gains: dll_of(timelines[0]).gains,
    packet_size,
    unplayed: map_lanes(
      timelines,
      timeline => F64(timeline.waiting) - in_samples(timeline.fraction),
    ),
    frames_read: map_lanes(timelines, timeline => F64(timeline.frames_read)),
    ratio: map_lanes(timelines, timeline => dll_of(timeline).ratio),
    drift: map_lanes(timelines, timeline => dll_of(timeline).drift),
    error: map_lanes(timelines, timeline => dll_of(timeline).error),
  }
}

// Takes in a packet in every lane. The stamps are in whole microseconds.
pub inline fn TimelineLanes.write(edit self, stamps: Lanes) {
  @packets += 1
  weight = @gains.weight(@packet_size)
  for lane in 0..lane_count {
    @unplayed[lane] += F64(@packet_size)
    @most_unplayed[lane] = greater(@unplayed[lane], @most_unplayed[lane])
    due = frames_until_due(@design, F64(@design.delay) - @frames_read[lane], stamps[lane])
    @error[lane] = smoothed(@error[lane], @unplayed[lane] - due * @ratio[lane], weight)
  }
}

// Moves on by one block in the chosen lanes.
pub inline fn TimelineLanes.read(edit self, is_chosen: Mask) {
  block = F64(@design.block_size)
  for lane in 0..lane_count {
    frames_read = @frames_read[lane] + block
    unplayed = @ratio[lane].mul_add(-block, @unplayed[lane])
    correction = @gains.correction(@drift[lane], @error[lane])
    drift = @gains.next_drift(@drift[lane], @error[lane])
    ratio = ratio_for(correction)
    @frames_read[lane] = if is_chosen[lane] { frames_read } else { @frames_read[lane] }
    @unplayed[lane] = if is_chosen[lane] { unplayed } else { @unplayed[lane] }
    @drift[lane] = if is_chosen[lane] { drift } else { @drift[lane] }
    @ratio[lane] = if is_chosen[lane] { ratio } else { @ratio[lane] }

    @least_unplayed[lane] = lesser(@unplayed[lane], @least_unplayed[lane])
    @largest_error[lane] = greater(@error[lane].abs(), @largest_error[lane])
    @largest_correction[lane] = greater(correction.abs(), @largest_correction[lane])
  }
}

// Returns what the calls have made of the timeline that a lane began as. It's none if they may have
// overrun, underrun, lost lock or reached top speed.
pub fn TimelineLanes.outcome(self, lane: Lane, original: Timeline) -> Timeline? {
  was_uneventful = @least_unplayed[lane] > F64(lookahead)
    and @most_unplayed[lane] <= F64(@design.capacity)
    and @largest_error[lane] <= @gains.lock_threshold
    and @largest_correction[lane] < top_speed
  if not was_uneventful { return none }

  written = try Size.of(try original.written.checked_add(try @packets.checked_mul(@packet_size)))
  frames_read = try @frames_read[lane].to_int(0, exact_frames)
  waiting = try @unplayed[lane].ceil().to_int(0, original.capacity())
  fraction = try ((F64(waiting) - @unplayed[lane]) * F64(one)).to_int(0, one - 1)
  (ratio, drift, error) = (@ratio[lane], @drift[lane], @error[lane])
  after_lane(original, LaneEnd { written, waiting, frames_read, fraction, ratio, drift, error })
}
