// A numbered stream without its samples. It's a Timeline whose packets may be lost, repeated or out
// of order, since each says where it belongs.
//
// A sample's *place* is how far its number is past that of the run's first. A run plays on through
// empty places, and only underruns once it's more than the holdover past the highest that's filled.

import ./dll { Dll, Flywheel }
import ./gaps { Gap, Gaps, Place }
import ./interpolator { history, lookahead }
import ./position { Fraction, FrameCount, Step, advance, one }
import ./settings { ChunkSize, Design, Settings }
import ./timeline { Gauge, add_to_count, is_far_from_playing, run_start }

pub type NumberedWriteReport =
  | stored

  // This many of the packet's samples, never 0, were thrown away, since their places were before
  // the run's first, already filled or already used by a frame. The rest were kept.
  | stale(Size)

  // These are as in a WriteReport.
  | overrun(Size)
  | late(Size)

pub type NumberedReadReport =
  | played

  // Silence stood in for some samples that hadn't come.
  | patched(Patch)

  // These are as in a ReadReport.
  | starting(Size)
  | underrun(Size)

pub data Patch {
  // The block's first and last frames that used a missing place. Some between them may not have.
  first: Size,
  last: Size,

  // The frames of silence that the block begins with, if it's the one in which the run starts.
  silence: Size = 0,
}

pub type NumberedTimeline {
  design: Design,
  holdover: Size,

  // These are as in a Timeline, and count only samples that were given.
  pub readonly written: Size = 0,
  pub readonly waiting: Size = 0,
  pub readonly consumed: Size = 0,
  pub readonly discarded: Size = 0,

  // The places that were empty when a frame first used them.
  pub readonly missing: Size = 0,

  pub readonly overruns: Size = 0,
  pub readonly underruns: Size = 0,
  pub readonly frames_read: Size = 0,
  pub readonly lead_in: Size = 0,
  pub readonly is_running: Bool = false,

  // The number of the run's first sample. The read position is `fraction` past `place`.
  pub readonly first_number: Int = 0,
  pub readonly place: Size = 0,
  pub readonly fraction: Fraction = 0,

  // Frames have used every place before this one, and no other.
  used_end: Size = 0,

  gaps: Gaps,
  dll: Dll,
  flywheel: Flywheel = Flywheel {},
}

// This is the only call that allocates.
pub fn NumberedTimeline.new(settings: Settings = Settings {}) -> NumberedTimeline {
  design = Design.new(settings)
  NumberedTimeline {
    design,
    holdover: settings.holdover(),
    gaps: Gaps.new(history + design.capacity),
    dll: Dll.new(design),
  }
}

// Takes in a packet of `size` samples, of which the first has this number. `stamp` is when its last
// sample ended by the master clock. An empty packet changes nothing.
pub fn NumberedTimeline.write(
  edit self,
  size: Size,
  stamp: Duration,
  number: Size,
) -> NumberedWriteReport {
  if size == 0 { return :stored }
  if not fits_in_run(self, size, number) { return @write_outside_run(size, stamp, number) }

  // Whatever is before `from` is stale, and so is what's filled from there on.
  (from, to) = (max(number - @first_number, @used_end), number - @first_number + size)
  kept = if from < to { @gaps.empty_in(from, to) } else { 0 }
  @written = add_to_count(@written, size)
  @waiting += kept
  @consumed += size - kept
  @discarded += size - kept

  // A packet counts for as much of it as is new, so that a repeat doesn't count its stamp twice.
  if kept > 0 {
    @gaps.fill(from, to)
    gauge = Gauge.new(@design.delay - @frames_read, @lead_in, @fraction)
    @dll.observe(gauge.surplus(@design, to - @place, stamp, @dll.ratio), kept)
  }

  if kept == size { :stored } else { :stale(size - kept) }
}

// Takes in a packet that overruns, or that comes when there's no run.
fn NumberedTimeline.write_outside_run(
  edit self,
  size: Size,
  stamp: Duration,
  number: Size,
) -> NumberedWriteReport {
  is_overrun = @is_running or size > @design.capacity
  var lost: Size = 0
  if is_overrun {
    lost = @interrupt()
    @overruns += 1
  }

  (skipped, lead_in) = run_start(@design, @frames_read, size, stamp)
  @written = add_to_count(@written, size)
  @consumed += skipped
  @discarded += skipped
  if skipped < size {
    @waiting = size - skipped
    @lead_in = lead_in
    @is_running = true
    @first_number = number + skipped
    @gaps.fill(0, @waiting)
  }

  if is_overrun { :overrun(lost + skipped) } else if skipped > 0 { :late(skipped) } else { :stored }
}

// Moves on by one block of output.
pub fn NumberedTimeline.read(edit self) -> NumberedReadReport {
  block = @design.block_size
  frames_read = add_to_count(@frames_read, block)
  if @written == 0 {
    @frames_read = frames_read
    return :starting(block)
  }

  silence = min(@lead_in, block)
  missing_before = @missing
  var patch: Patch? = none
  if silence < block {
    used_end =
      add_to_count(@place, advance(@fraction, @step(), block - silence - 1).0 + lookahead + 1)
    if not @is_running or used_end > @gaps.filled_end() + @holdover {
      lost = @interrupt()
      @frames_read = frames_read
      @underruns += 1
      return :underrun(lost)
    }

    if @gaps.extent_in(max(@place - history, 0), used_end) is some(empty) {
      patch = Patch {
        first: silence + @frames_before(empty.start - lookahead),
        last: min(silence + @frames_before(empty.end + history), block) - 1,
        silence,
      }
    }

    @play(block - silence, used_end)
  }

  @frames_read = frames_read
  @lead_in -= silence
  if not is_far_from_playing(@design, @lead_in) {
    @flywheel.steer(edit @dll, @design, @missing - missing_before)
  }

  if patch is some(found) {
    :patched(found)
  } else if silence > 0 {
    :starting(silence)
  } else {
    :played
  }
}

// How many frames of sound there will be before the read position reaches this place.
fn NumberedTimeline.frames_before(self, place: Int) -> Size {
  if place <= @place { 0 } else { ((place - @place) * one - @fraction).ceil_div(@step()) }
}

// Moves the read position on by some frames of sound, which use the places before `used_end`.
fn NumberedTimeline.play(edit self, frames: FrameCount, used_end: Size) {
  (passed, fraction) = advance(@fraction, @step(), frames)
  heard = passed - @gaps.empty_in(@place, @place + passed)
  @missing = add_to_count(@missing, @gaps.empty_in(@used_end, used_end))
  @consumed += heard
  @waiting -= heard
  @place += passed
  @fraction = fraction
  @used_end = used_end
  @gaps.forget_before(max(@place - history, 0))
}

// Ends the run, and returns how many samples that cost.
fn NumberedTimeline.interrupt(edit self) -> Size {
  lost = @waiting
  @consumed += lost
  @discarded += lost
  @waiting = 0
  @lead_in = 0
  @is_running = false
  @place = 0
  @fraction = 0
  @used_end = 0
  @gaps.empty_all()
  @dll = Dll.new(@design)
  @flywheel = Flywheel {}
  lost
}

// The most samples that can be waiting.
pub fn NumberedTimeline.capacity(self) -> Size { @design.capacity }

// The frames in each read.
pub fn NumberedTimeline.block_size(self) -> ChunkSize { @design.block_size }

// Whether a settle time of sound has been heard since the run was about to play, since its timing
// last jumped, and since its losses were last beyond the limits.
pub fn NumberedTimeline.is_settled(self) -> Bool { @dll.is_settled(@design) }

// How far the read position moves for each frame of the next block, in units of 2^-32 samples.
pub fn NumberedTimeline.step(self) -> Step { @dll.step }

// How much faster than the master's the hydrophone's clock seems to be, in parts per million.
pub fn NumberedTimeline.drift_ppm(self) -> F64 { @dll.drift * 1e6 }

// These three are for a NumberedStream. They aren't methods, since the package's users would see
// those.

// Whether there's a run, and this packet would fit in it.
pub fn fits_in_run(timeline: NumberedTimeline, size: Size, number: Size) -> Bool {
  end = number - timeline.first_number + size
  timeline.is_running and end - timeline.place <= timeline.design.capacity
}

// Returns the first stretch of places in `from..to` where a sample wouldn't be stale.
pub fn first_open(timeline: NumberedTimeline, from: Int, to: Int) -> Gap? {
  start = max(from, timeline.used_end)
  if start < to { timeline.gaps.first_in(start, to) } else { none }
}

// The place after the highest that has been filled or used.
pub fn reach_of(timeline: NumberedTimeline) -> Place {
  max(timeline.gaps.filled_end(), timeline.used_end)
}
