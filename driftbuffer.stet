// An elastic buffer that keeps a drifting hydrophone in step with a master clock.
//
// Give each hydrophone a Stream, all with the same Settings. Write each packet as it comes, with
// its time on the master clock, and read one block from every stream at the master's pace. Frame n
// of each then has the sound that reached its hydrophone at frame n - `settings.delay_frames()`.

pub module

import ./core/interpolator { history, resample }
import ./core/position
import ./core/ring { Ring }
import ./core/settings
import ./core/timeline

pub type Settings = settings.Settings
pub type SampleRate = settings.SampleRate
pub type ChunkSize = settings.ChunkSize
pub type Jitter = settings.Jitter

pub type Timeline = timeline.Timeline
pub type WriteReport = timeline.WriteReport
pub type ReadReport = timeline.ReadReport
pub type Fraction = position.Fraction
pub type Step = position.Step

// The ring has the samples that are waiting, and the interpolator's history before those.
pub type Stream { pub readonly timeline: Timeline, ring: Ring }

// This is the only call that allocates.
pub fn Stream.new(settings: Settings = Settings {}) -> Stream {
  Stream { timeline: Timeline.new(settings), ring: Ring.new(history + settings.capacity()) }
}

// Takes in a packet. `stamp` is when its last sample ended by the master clock, which reads 0 at
// the first frame of output. An empty packet changes nothing.
pub fn Stream.write(edit self, samples: [F32], stamp: Duration) -> WriteReport {
  was_running = @timeline.is_running()
  report = @timeline.write(samples.size, stamp)
  if @timeline.is_running() {
    // Without this, a run's first frames would be blended with the end of the run before.
    if not was_running or report is :overrun(_) { @ring.push([F32(0); history]) }
    @ring.push(samples)
  }

  report
}

// Fills `output` with the next block, which is silent wherever there's nothing to play.
pub fn Stream.read(edit self, edit output: [F32]) -> ReadReport {
  require output.size == @timeline.block_size()

  input = @ring.newest(history + @timeline.waiting)
  start = @timeline.fraction
  step = @timeline.step()
  report = @timeline.read()
  silence = match report {
    :played => 0
    :starting(frames) => frames
    :underrun(_) => output.size
  }

  output[..silence].fill(0.0)
  if silence < output.size { resample(input, start, step, edit output[silence..]) }
  report
}
