// An elastic buffer that keeps a drifting hydrophone in step with a master clock.
//
// Give each hydrophone a Stream, all with the same Settings. Write each packet as it comes, with
// its time on the master clock, and read one block from every stream at the master's pace. Frame n
// of each then has the sound that reached its hydrophone at frame n - `settings.delay_frames()`.
//
// If a link can lose, repeat or reorder packets, give its hydrophone a NumberedStream instead.
// Each of those may have its own `holdover_time`.

pub module

part numbered_stream

must only panic explicitly

import ./core/interpolator { history, is_resampled, piece_sounds_the_same, resample, taps }
import ./core/numbered_timeline { first_open, old_samples, reach_of, route_of }
import ./core/position { advance, max_frames, one }
import ./core/reports
import ./core/ring { Ring }
import ./core/settings
import ./core/timeline

pub type Settings = settings.Settings
pub type SampleRate = settings.SampleRate
pub type ChunkSize = settings.ChunkSize
pub type Jitter = settings.Jitter
pub type HoldoverTime = settings.HoldoverTime

pub type Timeline = timeline.Timeline
pub type WriteReport = reports.WriteReport
pub type ReadReport = reports.ReadReport
pub type NumberedTimeline = numbered_timeline.NumberedTimeline
pub type NumberedWriteReport = reports.NumberedWriteReport
pub type NumberedReadReport = reports.NumberedReadReport
pub type Patch = reports.Patch
pub type Fraction = position.Fraction
pub type Step = position.Step

pub type Stream {
  pub readonly timeline: Timeline,
  ring: Ring,

  // Every sample of the run so far, which only the proofs keep.
  run: ProofOnly<List<F32>> = proof_only([]),
}
  claim @ring.size == history + @timeline.capacity() and @ring.overlap == taps - 1
  claim @timeline.waiting <= @run.size and @timeline.is_running == (@run.size > 0)

  // The ring has the samples that are waiting, and the interpolator's history before those.
  claim if @timeline.is_running {
    identical(@ring.last(history + @timeline.waiting), @input()[@run.size - @timeline.waiting..])
  }

// All the samples that have been kept since the last fault.
pub spec fn Stream.run_samples(self) -> [F32] { @run }

// The read position, in units of 2^-32 samples from the first of the run.
pub spec fn Stream.position_in_run(self) -> Int {
  @timeline.position() - (@timeline.written - @run.size) * one
}

// What a run's frames are made from. Before its first sample there's only silence.
pub spec fn Stream.input(self) -> [F32] { [F32(0); history] + @run }

// The sample with this number, counting all that were ever written from 0, if it's still waiting.
pub spec fn Stream.waiting_sample(self, number: Int) -> F32? {
  if @timeline.consumed <= number { @ring.recent(@timeline.written - 1 - number) } else { none }
}

// This is the only call that allocates.
pub fn Stream.new(settings: Settings = Settings {}) -> Stream {
  claim result.timeline.written == 0 and result.timeline.block_size() == settings.block_size
  claim result.timeline.overruns == 0 and result.timeline.underruns == 0
  claim identical(result.timeline, Timeline.new(settings))
  claim result.run_samples().size == 0

  fresh = Timeline.new(settings)
  Stream { ring: Ring.new(history + fresh.capacity(), taps - 1), timeline: fresh }
}

// Takes in a packet. `stamp` is when its last sample ended by the master clock, which reads 0 at
// the first frame of output. An empty packet changes nothing.
pub fn Stream.write(edit self, samples: [F32], stamp: Duration) -> WriteReport {
  spec before = old self

  claim never allocates
  claim never frees
  claim terminates
  claim @timeline.written == before.timeline.written + samples.size
  claim (result is :overrun(_)) == (before.timeline.waiting + samples.size > @timeline.capacity())
  claim identical((@timeline, result), after_write(before.timeline, samples.size, stamp))

  // An overrun costs all that was waiting. Either loss costs what isn't kept of the packet.
  claim match result {
    :stored => @timeline.position() == before.timeline.position()
      and @has_counted(before, overruns: 0, underruns: 0, discarded: 0)
    :overrun(lost) => lost == before.timeline.waiting + samples.size - @timeline.waiting
      and @timeline.consumed == before.timeline.consumed + lost
      and @has_counted(before, overruns: 1, underruns: 0, discarded: lost)
    :late(lost) => 0 < lost == samples.size - @timeline.waiting
      and @timeline.consumed == before.timeline.consumed + lost
      and @has_counted(before, overruns: 0, underruns: 0, discarded: lost)
  }

  // What's waiting is what was written, in order.
  claim every number in @timeline.consumed..@timeline.written {
    identical(
      @waiting_sample(number),
      if number < before.timeline.written {
        before.waiting_sample(number)
      } else {
        some(samples[number - before.timeline.written])
      },
    )
  }

  // A packet goes on the end of the run. After a loss, what's kept of it is all of a new one.
  claim match result {
    :stored => identical(@run_samples(), before.run_samples() + samples)
      and @position_in_run() == before.position_in_run()
    :overrun(lost) => identical(@run_samples(), samples[lost - before.timeline.waiting..])
      and @position_in_run() == 0
    :late(lost) => identical(@run_samples(), samples[lost..]) and @position_in_run() == 0
  }

  was_running = @timeline.is_running
  report = @timeline.write(samples.size, stamp)
  if report is :overrun(_) { @run = proof_only([]) }
  if @timeline.is_running {
    // Without this, a run's first frames would be blended with the end of the run before.
    if not was_running or report is :overrun(_) { @ring.push([F32(0); history]) }
    kept = samples.last_items(@timeline.waiting)
    @ring.push(kept)
    @run = proof_only(@run + kept)
  }

  report
}

// Fills `output` with the next block, which is silent wherever there's nothing to play.
pub fn Stream.read(edit self, edit output: [F32]) -> ReadReport {
  require output.size == @timeline.block_size()
  spec before = old self

  claim never allocates
  claim never frees
  claim terminates
  claim @timeline.written == before.timeline.written
  claim (result is :underrun(_)) == not before.timeline.has_input_for(before.timeline.frames_due())
  claim if result is :starting(silence) { silence == output.size - before.timeline.frames_due() }
  claim identical((@timeline, result), after_read(before.timeline))

  // An underrun costs all that was waiting.
  claim if result is :underrun(lost) {
    lost == before.timeline.waiting
      and @has_counted(before, overruns: 0, underruns: 1, discarded: lost)
  } else {
    @has_counted(before, overruns: 0, underruns: 0, discarded: 0)
  }

  claim every number in @timeline.consumed..@timeline.written {
    identical(@waiting_sample(number), before.waiting_sample(number))
  }

  // The position moves one step for each frame of sound, and the report says where there's none.
  claim match result {
    :played => @timeline.position() == before.position_after(output.size)
    :starting(silence) => @timeline.position() == before.position_after(output.size - silence)
      and is_silent(output[..silence])
    :underrun(lost) => @timeline.consumed == before.timeline.consumed + lost and is_silent(output)
  }

  // Each frame of sound is the run's signal at the read position. An underrun ends the run.
  claim match result {
    :played => before.sounds_like(output)
    :starting(silence) => before.sounds_like(output[silence..])
    :underrun(_) => @run_samples().size == 0 and @position_in_run() == 0
  }

  claim result is :underrun(_) or identical(@run_samples(), before.run_samples())

  count = history + @timeline.waiting
  start = @timeline.fraction
  step = @timeline.step()
  report = @timeline.read()
  if report is :underrun(_) { @run = proof_only([]) }
  silence = match report {
    :played => 0
    :starting(frames) => frames
    :underrun(_) => output.size
  }

  output[..silence].fill(0.0)
  if silence < output.size { play(@ring, count, start, step, edit output[silence..]) }

  report
}

// Fills `output` from the ring's newest `count` samples, in two pieces if they go around its end.
inline fn play(ring: Ring, count: Size, start: Fraction, step: Step, edit output: [F32]) {
  require 1 <= output.size <= max_frames, ring.overlap == taps - 1
  require (start + (output.size - 1) * step) / one + taps <= count <= ring.size
  claim is_resampled(output, ring.last(count), start, step)

  var filled: Size = 0
  while filled < output.size {
    invariant is_resampled(output[..filled], ring.last(count), start, step)

    (passed, fraction) = advance(start, step, filled)
    piece = ring.newest(count - passed)
    end = filled + resample(piece, fraction, step, edit output[filled..])
    proof piece_sounds_the_same(
      output[filled..end],
      piece,
      ring.last(count),
      passed,
      fraction,
      step,
    )
    filled = end
  }
}

spec fn Stream.sounds_like(self, frames: [F32]) -> Bool {
  is_resampled(frames, @input(), @position_in_run(), @timeline.step())
}

spec fn Stream.position_after(self, frames: Int) -> Int {
  @timeline.position() + frames * @timeline.step()
}

spec fn is_silent(frames: [F32]) -> Bool {
  every frame in frames { frame == 0.0 }
}

// Whether the counts of faults, and of the samples that they cost, have gone up by just this much.
spec fn Stream.has_counted(
  self,
  before: Stream,
  overruns: Int,
  underruns: Int,
  discarded: Int,
) -> Bool {
  @timeline.overruns == before.timeline.overruns + overruns
    and @timeline.underruns == before.timeline.underruns + underruns
    and @timeline.discarded == before.timeline.discarded + discarded
}

// What a Timeline does by itself. These are for claims, which can't make a call that edits.
fn after_write(take alone: Timeline, size: Size, stamp: Duration) -> (Timeline, WriteReport) {
  report = alone.write(size, stamp)
  (alone, report)
}

fn after_read(take alone: Timeline) -> (Timeline, ReadReport) {
  report = alone.read()
  (alone, report)
}
