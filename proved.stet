// Proves that the delay and the capacity are enough for any settings: within the limits, a stream
// that's on course can't overrun or underrun. That the loop keeps it on course is only tested, by
// `run_on_course` in simulation/timing_run.tests.
//
// The limits are written out here as the README gives them, and not taken from the design. Times
// are on the master clock, in ticks, of which both a frame and a microsecond are a whole number.

import ./core/position { one }
import ./core/settings { Design, SampleRate, Settings, frames_in }
import ./core/timeline { Timeline }

const ticks_per_frame = 1_000_000

pub spec fn ticks(settings: Settings, time: Duration) -> Int {
  time.micros() * settings.sample_rate
}

// What's really happening around a stream, which it's never told.
pub spec data Truth {
  // When the sound at the read position reached the hydrophone.
  heard_at: Int,

  // The next packet: its samples, when the last of them ends, its stamp and when it's written.
  size: Int,
  ends_at: Int,
  stamp: Int,
  written_at: Int,

  // When the next block is read.
  read_at: Int,
}

pub spec fn has_settings(timeline: Timeline, settings: Settings) -> Bool {
  timeline.block_size() == settings.block_size and timeline.capacity() == settings.capacity()
}

// No write or read changes the block size or the capacity.
pub proof fn a_new_timeline_has_its_settings(settings: Settings) {
  claim has_settings(Timeline.new(settings), settings)
}

pub spec fn Truth.is_within_limits(self, settings: Settings, timeline: Timeline) -> Bool {
  call_jitter = ticks(settings, settings.call_jitter)

  // From the read position to the end of the packet, the hydrophone's clock is within 200 ppm.
  distance = (timeline.written + @size) * one - timeline.position()
  time = (@ends_at - @heard_at) * one
  999_800 * time <= 1_000_000 * distance * ticks_per_frame <= 1_000_200 * time
    and 1 <= @size <= settings.packet_size
    and are_within(@stamp, @ends_at, ticks(settings, settings.stamp_jitter))
    and are_within(@written_at, @stamp, call_jitter)
    and are_within(@read_at, timeline.frames_read * ticks_per_frame, call_jitter)
}

// Whether the sound at the read position will play near enough to one delay after it was heard.
pub spec fn Truth.is_on_course(self, settings: Settings, timeline: Timeline) -> Bool {
  plays_at = (timeline.frames_read + timeline.lead_in) * ticks_per_frame
  are_within(plays_at, @heard_at + settings.delay_frames() * ticks_per_frame, max_lag(settings))
}

// Twice the stamps' jitter, a frame, and 80 ppm of the settle time.
pub spec fn max_lag(settings: Settings) -> Int {
  drifted = settings.settle_time().micros() / 12_500 + 1
  2 * ticks(settings, settings.stamp_jitter) + ticks_per_frame + drifted * settings.sample_rate
}

pub spec fn are_within(a: Int, b: Int, limit: Int) -> Bool { -limit <= a - b <= limit }

// A write overruns only if its packet doesn't fit.
pub proof fn a_packet_fits(settings: Settings, timeline: Timeline, truth: Truth) {
  require has_settings(timeline, settings), truth.written_at <= truth.read_at
  require truth.is_within_limits(settings, timeline), truth.is_on_course(settings, timeline)
  claim timeline.waiting + truth.size <= timeline.capacity()

  sizes_cover_the_leeway(settings)
}

// A stream isn't on course until it has had a packet, but till then nothing is waiting.
pub proof fn a_first_packet_fits(settings: Settings, timeline: Timeline) {
  require has_settings(timeline, settings), not timeline.is_running
  claim timeline.waiting + settings.packet_size <= timeline.capacity()

  sizes_cover_the_leeway(settings)
}

// A read underruns only if it lacks input.
pub proof fn a_block_has_its_samples(settings: Settings, timeline: Timeline, truth: Truth) {
  require has_settings(timeline, settings), truth.read_at <= truth.written_at
  require truth.is_within_limits(settings, timeline), truth.is_on_course(settings, timeline)
  claim timeline.has_input_for(timeline.frames_due())

  sizes_cover_the_leeway(settings)
}

spec fn leeway(settings: Settings) -> Int {
  2 * ticks(settings, settings.call_jitter)
    + ticks(settings, settings.stamp_jitter)
    + max_lag(settings)
}

// The design is worked out in floats, and this says what it comes to exactly.
proof fn sizes_cover_the_leeway(settings: Settings) {
  claim settings.delay_frames() * ticks_per_frame
    >= 1_002_000 * settings.block_size + 1_000_500 * (settings.packet_size + 16) + leeway(settings)
  claim settings.capacity() * 999_500
    >= (settings.delay_frames() + 1) * ticks_per_frame + leeway(settings)

  design = Design.new(settings)
  calls = frames_in(settings, settings.call_jitter)
  stamps = frames_in(settings, settings.stamp_jitter + 1us)
  jitter_in_ticks(settings)
  drift_in_ticks(design.settle_time, settings.sample_rate, settings.settle_time().micros())
  prove 0 <= leeway(settings) <= 1 << 60
  prove F64(leeway(settings))
    <= 2_000_010.0 * calls + 3_000_010.0 * stamps + 84.0 * design.settle_time + 1_000_010.0
}

proof fn jitter_in_ticks(settings: Settings) {
  spec calls = frames_in(settings, settings.call_jitter)
  spec stamps = frames_in(settings, settings.stamp_jitter + 1us)

  claim 0.0 <= calls <= 2e8 and 0.0 <= stamps <= 2e8
  claim F64(ticks(settings, settings.call_jitter)) <= calls * 1_000_001.0 + 1.0
  claim F64(ticks(settings, settings.stamp_jitter)) <= stamps * 1_000_001.0 + 1.0
}

proof fn drift_in_ticks(frames: F64, rate: SampleRate, micros: Int) {
  require 39.0 * F64(rate) <= frames <= 2e13, 0 <= micros <= Int.max_value()
  require F64(micros) * F64(rate) <= frames * 1.01e6
  claim 0 <= (micros / 12_500 + 1) * rate <= 1 << 52
  claim F64((micros / 12_500 + 1) * rate) <= frames * 83.0
}
