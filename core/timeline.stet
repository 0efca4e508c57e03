// A stream without its samples: the counts, the read position and the loop that steers it.
//
// A Stream makes all its decisions through one of these. By itself it's the timing-only run, where
// a block costs the same however many frames it has.
//
// The program `weeks` has a copy of the usual paths of `write` and `read`, in
// weeks/lanes/timeline_lanes.stet. A change to either has to be made there too.

import ./dll { Dll }
import ./interpolator { lookahead }
import ./position { Fraction, Step, advance, in_samples, one }
import ./reports { ReadReport, WriteReport }
import ./run { Gauge, RunStart, add_to_count, count_packet, discard_waiting, is_far_from_playing }
import ./settings { ChunkSize, Design, Settings }

pub type Timeline {
  design: Design,

  pub readonly written: Size = 0,
  pub readonly waiting: Size = 0,

  // The samples that the read position has passed. Those that were thrown away count here too.
  pub readonly consumed: Size = 0,
  pub readonly discarded: Size = 0,

  pub readonly overruns: Size = 0,
  pub readonly underruns: Size = 0,

  // The frames that have been read, which is the master clock's time at the start of the next
  // block.
  pub readonly frames_read: Size = 0,

  // The read position is this far past sample number `consumed`.
  pub readonly fraction: Fraction = 0,

  // The frames of silence that are left before the run's first sample.
  pub readonly lead_in: Size = 0,

  // False until a sample is kept, at first and after each overrun or underrun.
  pub readonly is_running: Bool = false,

  dll: Dll,
  gauge: Gauge = Gauge.new(0, 0, 0),
}
  claim @written == @consumed + @waiting
  claim @discarded <= @consumed and @waiting <= @design.capacity
  claim if @is_running { @written > 0 } else { @waiting == 0 and @fraction == 0 and @lead_in == 0 }

  // A count of faults can't overflow before the count of samples or frames does.
  claim @overruns <= @discarded and @underruns <= @frames_read

  // The gains and the gauge are never stale. Outside a run nothing reads the gauge.
  claim @dll.has_gains_for_its_age(@design)
  claim if @is_running {
    identical(@gauge.horizon, F64(@design.delay - @frames_read))
      and identical(@gauge.lead_in, F64(@lead_in))
      and identical(@gauge.fraction, in_samples(@fraction))
  }

// The read position, in units of 2^-32 samples from the first that was written.
pub spec fn Timeline.position(self) -> Int { @consumed * one + @fraction }

// How many of the next block's frames should have sound in them.
pub spec fn Timeline.frames_due(self) -> Int {
  if @written == 0 { 0 } else { max(@block_size() - @lead_in, 0) }
}

// Whether the input reaches as far as the interpolator looks, for each of so many frames.
pub spec fn Timeline.has_input_for(self, frames: Int) -> Bool {
  frames == 0 or (@position() + (frames - 1) * @step()) / one + lookahead < @written
}

// The frames until a sound that was heard at this time should play.
spec fn Timeline.due_in(self, stamp: Duration) -> F64 {
  F64(stamp.micros()) * @design.frames_per_microsecond + F64(@design.delay - @frames_read)
}

// How many more samples are waiting than should be, if the last of them has this stamp.
spec fn Timeline.surplus(self, stamp: Duration) -> F64 {
  F64(@waiting) - in_samples(@fraction) - (@due_in(stamp) - F64(@lead_in)) * @dll.ratio
}

pub fn Timeline.new(settings: Settings = Settings {}) -> Timeline {
  claim result.written == 0 and result.block_size() == settings.block_size

  design = Design.new(settings)
  Timeline { design, dll: Dll.new(design) }
}

// Takes in a packet of `size` samples. `stamp` is when its last sample ended by the master clock,
// which reads 0 at the first frame of output. An empty packet changes nothing.
pub inline fn Timeline.write(edit self, size: Size, stamp: Duration) -> WriteReport {
  claim never allocates
  claim never frees
  claim @written == old @written + size
  claim (result is :overrun(_)) == (old @waiting + size > @capacity())
  claim @underruns == old @underruns and @frames_read == old @frames_read
  claim if old @is_running and result is :stored { @is_running and @lead_in == old @lead_in }

  claim @capacity() == (old self).capacity() and @block_size() == (old self).block_size()
  claim match result {
    :stored => @position() == (old self).position()
      and @discarded == old @discarded
      and @overruns == old @overruns
    :overrun(lost) => lost == old @waiting + size - @waiting
      and @position() == (old @consumed + lost) * one
      and @discarded == old @discarded + lost
      and @overruns == old @overruns + 1
    :late(lost) => not old @is_running
      and 0 < lost == size - @waiting
      and @position() == (old @consumed + lost) * one
      and @discarded == old @discarded + lost
      and @overruns == old @overruns
  }

  // A packet that isn't added to a run begins one with whatever is kept of it.
  spec is_outside_run = not old @is_running or old @waiting + size > (old self).capacity()
  claim if is_outside_run { @waiting <= size and @is_running == (@waiting > 0) }

  // A run never begins late. Its first sample plays when it's due, to the nearest frame, whatever
  // comes before that in its packet.
  spec wait = (old self).due_in(stamp) - F64(size)
  claim if is_outside_run and @is_running and wait <= 1e12 {
    skipped = size - @waiting
    (F64(@lead_in - skipped) - wait).abs() <= 0.51 and (skipped == 0 or @lead_in == 0)
  }

  // Of a packet that could fit, only what's due before the next frame is thrown away.
  claim if size > @capacity() {
    @waiting == 0
  } else if is_outside_run and wait - F64(@waiting - size) > 0.51 {
    @waiting == size
  }

  // The loop is told of each packet that's added to a run, and starts again after an overrun.
  claim identical(@design, old @design)
  claim if size == 0 {
    identical(self, old self)
  } else if result is :overrun(_) {
    identical(@dll, Dll.new(@design))
  } else if old @is_running {
    identical(@dll, (old @dll).after_observing(@surplus(stamp), size))
  } else {
    identical(@dll, old @dll)
  }

  if size == 0 { return :stored }

  // Nearly every packet is added to a run.
  waiting = @waiting + size
  if @is_running and waiting <= @design.capacity {
    @written = add_to_count(@written, size)
    @waiting = waiting
    @dll.observe(@gauge.surplus(@design, waiting, stamp, @dll.ratio), size)
    return :stored
  }

  @write_outside_run(size, stamp)
}

// Takes in a packet that overruns, or that comes when there's no run.
fn Timeline.write_outside_run(edit self, size: Size, stamp: Duration) -> WriteReport {
  proved require size > 0 and (not @is_running or @waiting + size > @design.capacity)

  var overrun: Size? = none
  if @waiting + size > @design.capacity {
    overrun = @interrupt()
    @overruns += 1
  }

  start = RunStart.new(@design, @frames_read, size, stamp)
  count_packet(size, start.kept, edit @written, edit @waiting, edit @consumed, edit @discarded)
  if start.kept > 0 {
    @is_running = true
    @lead_in = start.lead_in
    @gauge = Gauge.new(@design.delay - @frames_read, start.lead_in, @fraction)
  }

  start.report(overrun)
}

// Moves on by one block of output.
pub inline fn Timeline.read(edit self) -> ReadReport {
  spec wanted = (old self).frames_due()

  claim never allocates
  claim never frees
  claim @frames_read == old @frames_read + @block_size()
  claim (result is :underrun(_)) == not (old self).has_input_for(wanted)
  claim @written == old @written and @overruns == old @overruns
  claim @capacity() == (old self).capacity() and @block_size() == (old self).block_size()
  claim if result is :played { wanted == @block_size() }
  claim if result is :starting(silence) { silence > 0 and silence == @block_size() - wanted }
  claim if result is :underrun(lost) {
    lost == old @waiting
      and @waiting == 0
      and @discarded == old @discarded + lost
      and @underruns == old @underruns + 1
  } else {
    @position() == (old self).position() + wanted * (old self).step()
      and @discarded == old @discarded
      and @underruns == old @underruns
  }

  // Silence never comes in the middle of a run.
  claim if result is not :underrun(_) {
    @lead_in == max(old @lead_in - @block_size(), 0) and @is_running == old @is_running
  }

  // The loop steers once a block while a run is playing or about to, and starts again after an
  // underrun.
  claim identical(@design, old @design)
  claim if result is :underrun(_) {
    identical(@dll, Dll.new(@design)) and not @is_running
  } else if @is_running and @lead_in <= @capacity() {
    identical(@dll, (old @dll).after_steering(@design))
  } else {
    identical(@dll, old @dll)
  }

  // Nearly every block is all sound, with samples to spare.
  block = @design.block_size
  (passed, fraction) = advance(@fraction, @step(), block)
  left = @waiting - passed
  if @lead_in > 0 or left <= lookahead { return @read_near_edge() }

  @frames_read = add_to_count(@frames_read, block)
  @consumed = @written - left
  @waiting = left
  @fraction = fraction
  @gauge = Gauge.new(@design.delay - @frames_read, 0, fraction)
  @dll.steer(@design)
  :played
}

// Reads a block that may come before the start of a run, or go past its last sample.
fn Timeline.read_near_edge(edit self) -> ReadReport {
  block = @design.block_size
  frames_read = add_to_count(@frames_read, block)
  if @written == 0 {
    @frames_read = frames_read
    return :starting(block)
  }

  silence = min(@lead_in, block)
  frames = block - silence
  if frames > 0 and @waiting <= advance(@fraction, @step(), frames - 1).0 + lookahead {
    lost = @interrupt()
    @frames_read = frames_read
    @underruns += 1
    return :underrun(lost)
  }

  (passed, fraction) = advance(@fraction, @step(), frames)
  @frames_read = frames_read
  @consumed += passed
  @waiting -= passed
  @fraction = fraction
  @lead_in -= silence
  @gauge = Gauge.new(@design.delay - @frames_read, @lead_in, fraction)
  if not is_far_from_playing(@design, @lead_in) { @dll.steer(@design) }
  if silence > 0 { :starting(silence) } else { :played }
}

// Ends the run, and returns how many samples that cost.
inline fn Timeline.interrupt(edit self) -> Size {
  lost = discard_waiting(edit @waiting, edit @consumed, edit @discarded)
  @fraction = 0
  @lead_in = 0
  @is_running = false

  // What the loop has learned came from timing that was beyond the limits.
  @dll = Dll.new(@design)
  lost
}

// The most samples that can be waiting.
pub fn Timeline.capacity(self) -> Size { @design.capacity }

// The frames in each read.
pub fn Timeline.block_size(self) -> ChunkSize { @design.block_size }

// Whether the settle time has passed since the run was about to play, and since its timing last
// jumped. A jump of three times the tolerance or more is noticed within a twentieth of the settle
// time, and a smaller one may be missed.
pub fn Timeline.is_settled(self) -> Bool { @dll.is_settled(@design) }

// How far the read position moves for each frame of the next block, in units of 2^-32 samples.
pub fn Timeline.step(self) -> Step { @dll.step }

// How much faster than the master's the hydrophone's clock seems to be, in parts per million.
pub fn Timeline.drift_ppm(self) -> F64 { @dll.drift * 1e6 }

// The rest is only for weeks/lanes. No stream uses it, and the package's users can't see it.

pub fn design_of(timeline: Timeline) -> Design { timeline.design }

pub fn dll_of(timeline: Timeline) -> Dll { timeline.dll }

// All that the usual paths change, as a lane has left it.
pub data LaneEnd {
  written: Size,
  waiting: Size,
  frames_read: Size,
  fraction: Fraction,
  ratio: F64,
  drift: F64,
  error: F64,
}

// Returns what a lane has made of a timeline, or none if no calls could have.
pub fn after_lane(original: Timeline, end: LaneEnd) -> Timeline? {
  consumed = end.written - end.waiting
  is_possible = original.is_running
    and end.written >= original.written
    and consumed >= original.consumed
    and end.frames_read >= original.frames_read
    and end.waiting <= original.capacity()
  if not is_possible { return none }

  Timeline {
    ..original,
    written: end.written,
    waiting: end.waiting,
    consumed,
    frames_read: end.frames_read,
    fraction: end.fraction,
    dll: original.dll.after_lane(end.ratio, end.drift, end.error),
    gauge: Gauge.new(original.design.delay - end.frames_read, original.lead_in, end.fraction),
  }
}
