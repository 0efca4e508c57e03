// A numbered stream without its samples. It's a Timeline whose packets may be lost, repeated or out
// of order, since each says where it belongs.
//
// A sample's *place* is how far its number is past that of the run's first. A run plays on through
// empty places, and underruns once it's more than the holdover past the highest that's filled. That
// comes sooner if it has never been settled, or if its packets are misnumbered.
//
// A packet is *misnumbered* if it's wholly stale, though it comes on time and after the run has
// played all that it had. No repeat or held-up packet can do both.

part holdover_laws

import ./dll { Dll }
import ./flywheel { Flywheel }
import ./gaps { Gap, Gaps, Place, endless }
import ./interpolator { history, lookahead }
import ./past { KeptStamps, Past, long_ago }
import ./position { Fraction, Step, advance, max_frames, one }
import ./reckoning { Mark, Reckoning }
import ./reports { NumberedReadReport, NumberedWriteReport, Patch, as_numbered }
import ./run { Gauge, RunStart, add_to_count, count_packet, discard_waiting, is_far_from_playing }
import ./settings { ChunkSize, Design, HoldoverTime, Settings }
import ./thresholds { Thresholds }
import ./timeline { Timeline }

// Where a packet goes.
pub type Route =
  // It fits in the run, though any of its samples may be stale.
  | into_run

  // It doesn't fit, but it's old, so it can't end the run. It's wholly stale.
  | stray

  // It doesn't fit, and ends any run that there is. What's kept of it begins a new one.
  | overrun

  // There's no run, so what's kept of it begins one.
  | no_run

// The misnumbered packets that have come since a sample was last kept. The first one's stamp tells
// a repeat of it from a second.
type Misnumbered = no_packet | one_packet(Duration) | several

fn Misnumbered.with_packet(self, stamp: Duration) -> Misnumbered {
  if self == :no_packet or self == :one_packet(stamp) { :one_packet(stamp) } else { :several }
}

pub type NumberedTimeline {
  design: Design,
  holdover: Size,
  thresholds: Thresholds,

  // These are as in a Timeline, and count only samples that were given.
  pub readonly written: Size = 0,
  pub readonly waiting: Size = 0,
  pub readonly consumed: Size = 0,
  pub readonly discarded: Size = 0,

  // The places that were empty when a frame first used them.
  pub readonly missing: Size = 0,

  pub readonly overruns: Size = 0,
  pub readonly underruns: Size = 0,
  pub readonly frames_read: Size = 0,
  pub readonly lead_in: Size = 0,
  pub readonly is_running: Bool = false,

  // Whether the run has ever been settled, and so knows its drift well enough for any gap.
  has_settled: Bool = false,

  misnumbered: Misnumbered = :no_packet,

  // The stamps that this run has kept, and what's remembered of the runs before it.
  stamps: KeptStamps = KeptStamps {},
  past: Past = Past {},

  // The number of the run's first sample. The read position is `fraction` past `place`.
  pub readonly first_number: Int = 0,
  pub readonly place: Size = 0,
  pub readonly fraction: Fraction = 0,

  // Frames have used every place before this one, and no other.
  used_end: Size = 0,

  gaps: Gaps,
  dll: Dll,
  flywheel: Flywheel = Flywheel {},

  // This only means something in a run.
  reckoning: Reckoning = Reckoning.new(Mark { end: 0, stamp: 0s }),
}
  claim @written == @consumed + @waiting and @discarded <= @consumed

  // What's waiting is the filled places that the read position hasn't passed.
  claim @waiting == @gaps.filled_in(@place, endless)
  claim @gaps.filled_end() <= @place + @design.capacity
  claim @gaps.window == history + @design.capacity and @gaps.oldest == max(@place - history, 0)
  claim @place <= @used_end <= @place + lookahead + 1
  claim 0 <= @first_number <= 1 << 57
  claim if @is_running {
    @written > 0
  } else {
    @gaps.filled_end() == 0
      and @used_end == 0
      and @fraction == 0
      and @lead_in == 0
      and not @has_settled
      and @misnumbered == :no_packet
  }

  // The places that a block uses are all within the capacity, even at the top speed.
  claim 1000 * @design.capacity >= 1001 * @design.block_size + 17_000

  // A count of faults can't overflow before the count of samples or frames does.
  claim @overruns <= @written and @underruns <= @frames_read

// The read position, in units of 2^-32 samples from the first of the run.
pub spec fn NumberedTimeline.position(self) -> Int { @place * one + @fraction }

// This only means something from `history` places before the read position on.
pub spec fn NumberedTimeline.is_empty_at(self, place: Int) -> Bool { @gaps.is_empty_at(place) }

// Whether a sample for this place would be kept. If not, it's stale.
pub spec fn NumberedTimeline.is_open_at(self, place: Int) -> Bool {
  place >= @used_end and @is_empty_at(place)
}

// Whether a frame of any run may have used this sample of a packet with this stamp.
spec fn NumberedTimeline.has_played(self, number: Int, stamp: Duration) -> Bool {
  (number < @past.played_end and stamp <= @past.old_until)
    or (@used_end > 0 and number < @first_number + @used_end and stamp <= @stamps.latest)
}

spec fn NumberedTimeline.remembers_all_of(self, before: NumberedTimeline) -> Bool {
  every number: Int {
    every stamp: Duration {
      if before.has_played(number, stamp) { @has_played(number, stamp) }
    }
  }
}

// Whether nothing that's remembered could make a packet with this stamp pass for a repeat, now or
// after a fault.
spec fn NumberedTimeline.is_new(self, stamp: Duration) -> Bool {
  stamp > max(@stamps.latest, @past.old_until) and @stamps.wild != stamp and @past.wild != stamp
}

// Whether each stamp after this one is still new, unless it was overdue.
spec fn NumberedTimeline.leaves_new(self, before: NumberedTimeline, after: Duration) -> Bool {
  every stamp: Duration {
    if before.is_new(stamp) and stamp > max(after, before.design.overdue_at(before.frames_read)) {
      @is_new(stamp)
    }
  }
}

// How many of the next block's frames come after its starting silence.
pub spec fn NumberedTimeline.frames_due(self) -> Int {
  if @written == 0 { 0 } else { max(@block_size() - @lead_in, 0) }
}

// The place that the read position is on after this many frames of sound.
spec fn NumberedTimeline.place_after(self, frames: Int) -> Int {
  @place + (@fraction + frames * @step()) / one
}

// Whether the frame after this many frames of sound uses an empty place.
spec fn NumberedTimeline.uses_empty_place(self, frames: Int) -> Bool {
  any place in max(@place_after(frames) - 15, 0)..@place_after(frames) + 17 { @is_empty_at(place) }
}

// Whether none of these frames of sound does.
spec fn NumberedTimeline.is_whole(self, from: Int, to: Int) -> Bool {
  every frames in from..to { not @uses_empty_place(frames) }
}

// Whether these are the first and the last frames of the next block that use an empty place.
spec fn NumberedTimeline.is_described_by(self, patch: Patch) -> Bool {
  (first, last) = (patch.first - patch.silence, patch.last - patch.silence)
  0 <= first <= last < @frames_due()
    and @uses_empty_place(first)
    and @uses_empty_place(last)
    and @is_whole(0, first)
    and @is_whole(last + 1, @frames_due())
}

// Whether the counts of faults, and of the samples thrown away, have gone up by just this much.
spec fn NumberedTimeline.has_counted(
  self,
  before: NumberedTimeline,
  overruns: Int,
  underruns: Int,
  discarded: Int,
) -> Bool {
  @overruns == before.overruns + overruns
    and @underruns == before.underruns + underruns
    and @discarded == before.discarded + discarded
}

spec fn NumberedTimeline.has_settings_of(self, other: NumberedTimeline) -> Bool {
  identical(@design, other.design)
    and @holdover == other.holdover
    and @thresholds == other.thresholds
}

// This is the only call that allocates.
pub fn NumberedTimeline.new(settings: Settings = Settings {}) -> NumberedTimeline {
  claim result.written == 0 and not result.is_running and result.holdover == settings.holdover()
  claim result.thresholds == Thresholds.new(settings)
  claim every stamp: Duration { stamp == long_ago or result.is_new(stamp) }
  claim result.block_size() == settings.block_size and result.capacity() == settings.capacity()

  design = Design.new(settings)

  // Without this, the proof that a block fits in the capacity needs a long search.
  prove F64(design.capacity) >= 1.0015 * F64(design.block_size) + 17.5
  gaps = Gaps.new(history + design.capacity)
  proof gaps.counts_none(0, endless)
  NumberedTimeline {
    design,
    holdover: settings.holdover(),
    thresholds: Thresholds.new(settings),
    gaps,
    dll: Dll.new(design),
  }
}

// Takes in a packet of `size` samples, of which the first has this number. `stamp` is when its last
// sample ended by the master clock. An empty packet changes nothing.
pub fn NumberedTimeline.write(
  edit self,
  size: Size,
  stamp: Duration,
  number: Size,
) -> NumberedWriteReport {
  spec before = old self
  spec end = number + size - before.first_number
  spec fits = before.is_running and end - 1 - before.place < before.capacity()

  // An old packet can't end a run. If it doesn't fit, it's wholly stale.
  spec is_for_run = fits or (before.is_running and before.past.is_old(stamp))
  spec start = if fits { end - size + before.past.old_samples(size, stamp, number) } else { end }

  claim never allocates
  claim never frees
  claim terminates
  claim @has_settings_of(before) and @frames_read == before.frames_read
  claim @written == before.written + size and @missing == before.missing
  claim (result is :overrun(_))
    == (size > 0 and not is_for_run and (before.is_running or size > @capacity()))

  // Each sample that's thrown away is reported, and counted, once. Nothing else is consumed.
  claim @consumed - before.consumed == @discarded - before.discarded
  claim match result {
    :stored => @has_counted(before, overruns: 0, underruns: 0, discarded: 0)
    :stale(lost) =>
      is_for_run and lost > 0 and @has_counted(before, overruns: 0, underruns: 0, discarded: lost)
    :overrun(lost) => @has_counted(before, overruns: 1, underruns: 0, discarded: lost)
    :late(lost) => not before.is_running
      and lost > 0
      and @has_counted(before, overruns: 0, underruns: 0, discarded: lost)
  }

  // A packet that fits fills its open places, and leaves the read position alone.
  claim if is_for_run {
    @is_running
      and @first_number == before.first_number
      and @position() == before.position()
      and @lead_in == before.lead_in
      and @used_end == before.used_end
      and @has_settled == before.has_settled
      and every place: Int {
        @is_empty_at(place)
          == (before.is_empty_at(place) and not (start <= place < end and before.is_open_at(place)))
      }
  }

  claim if is_for_run and start < end { reach_of(self) == max(reach_of(before), end) }

  // No sample that has been played is kept again, in this run or any other, unless its stamp was
  // wild.
  claim @remembers_all_of(before)
  claim if is_for_run {
    every place in start..end {
      if before.is_open_at(place) { not before.has_played(before.first_number + place, stamp) }
    }
  } else if size > 0 and @is_running {
    not before.has_played(@first_number, stamp)
  }

  claim if is_for_run { @stamps.latest >= before.stamps.latest }
  claim if @waiting > (if is_for_run or size == 0 { before.waiting } else { 0 })
      and not @is_wild(stamp) {
    stamp <= @stamps.latest
  }

  // A packet that isn't overdue, and is stamped later than all before it, is never taken for a
  // repeat.
  claim @leaves_new(before, stamp)
  claim if before.is_new(stamp) and stamp > before.design.overdue_at(before.frames_read) {
    not before.past.is_old(stamp) and not @past.is_old(stamp)
  }

  // If none is open, nothing changes but the counts, and the note of misnumbered packets.
  spec is_on_time =
    before.design.frames_after(before.frames_read, stamp).abs() <= before.design.call_slack
  claim if size == 0 or (is_for_run and @waiting == before.waiting) {
    identical(self, NumberedTimeline {
      ..before,
      written: @written,
      consumed: @consumed,
      discarded: @discarded,
      misnumbered: if size > 0 and is_on_time and @waiting == 0 {
        before.misnumbered.with_packet(stamp)
      } else {
        before.misnumbered
      },
    })
  } else {
    @misnumbered == :no_packet
  }

  // Any other packet begins a run, as it would in a Timeline, with what hasn't been played.
  claim if size > 0 and not is_for_run { @has_begun_run(size, stamp, number) }

  // That run never begins late. Its first sample plays when it's due, to the nearest frame.
  spec wait = F64(stamp.micros()) * before.design.frames_per_microsecond
    + F64(before.design.delay - before.frames_read)
    - F64(size)
  claim if size > 0 and not is_for_run and @is_running and wait <= 1e12 {
    skipped = size - @waiting
    (F64(@lead_in - skipped) - wait).abs() <= 0.51
      and (skipped == @past.old_samples(size, stamp, number) or @lead_in == 0)
  }

  if size == 0 { return :stored }
  match route_of(self, size, stamp, number) {
    :into_run => @add_to_run(size, stamp, number)
    :stray => @throw_away(size, stamp)
    :overrun => @write_outside_run(size, stamp, number, is_overrun: true)
    :no_run => @write_outside_run(size, stamp, number, is_overrun: false)
  }
}

// Takes in a packet that fits.
inline fn NumberedTimeline.add_to_run(
  edit self,
  size: Size,
  stamp: Duration,
  number: Size,
) -> NumberedWriteReport {
  // Whatever is before `from` is stale, and so is what's filled from there on.
  start = number - @first_number
  (from, to) = (max(start + @past.old_samples(size, stamp, number), @used_end), start + size)
  kept = if from < to { @gaps.empty_in(from, to) } else { 0 }
  if kept == 0 { return @throw_away(size, stamp) }

  count_packet(size, kept, edit @written, edit @waiting, edit @consumed, edit @discarded)
  fill(edit @gaps, @place, from, to)

  // A packet counts for as much of it as is new, so that a repeat doesn't count its stamp twice.
  @dll.observe(@gauge().surplus(@design, to - @place, stamp, @dll.ratio), kept)
  @reckoning.observe(Mark { end: to, stamp })
  @stamps.add(stamp, @is_wild(stamp))
  @misnumbered = :no_packet
  if kept == size { :stored } else { :stale(size - kept) }
}

// Takes in a packet that's wholly stale.
inline fn NumberedTimeline.throw_away(
  edit self,
  size: Size,
  stamp: Duration,
) -> NumberedWriteReport {
  count_packet(size, 0, edit @written, edit @waiting, edit @consumed, edit @discarded)
  if @waiting == 0 and @design.frames_after(@frames_read, stamp).abs() <= @design.call_slack {
    @misnumbered = @misnumbered.with_packet(stamp)
  }

  :stale(size)
}

inline fn NumberedTimeline.is_wild(self, stamp: Duration) -> Bool {
  @design.frames_after(@frames_read, stamp) > F64(@lead_in + @thresholds.wild_lead)
}

inline fn NumberedTimeline.gauge(self) -> Gauge {
  Gauge.new(@design.delay - @frames_read, @lead_in, @fraction)
}

// Fills the places in `from..to`, which are no earlier than the read position's.
inline fn fill(edit gaps: Gaps, place: Size, from: Place, to: Place) {
  require gaps.oldest <= place <= from < to <= gaps.oldest + gaps.window
  claim gaps.filled_in(place, endless)
    == (old gaps).filled_in(place, endless) + to - from - (old gaps).filled_in(from, to)

  gaps.fill(from, to)
  proof gaps.counts_after_fill(old gaps, place, from, to)
}

// Whether the run is made of just what a Timeline would keep of this packet, less what has been
// played, and whether that's due when it would be there.
spec fn NumberedTimeline.has_begun_run(self, size: Size, stamp: Duration, number: Size) -> Bool {
  plain = RunStart.new(@design, @frames_read, size, stamp)
  skipped = max(plain.skipped, @past.old_samples(size, stamp, number))
  @waiting == size - skipped
    and @is_running == (@waiting > 0)
    and @position() == 0
    and @used_end == 0
    and not @has_settled
    and @gaps.filled_end() == @waiting
    and if @is_running {
      @lead_in == min(plain.lead_in + skipped - plain.skipped, 1 << 56)
        and @first_number == number + skipped
    }
    and every place in 0..endless { @is_empty_at(place) == (place >= @waiting) }
}

// Takes in a packet that overruns, or that comes when there's no run.
fn NumberedTimeline.write_outside_run(
  edit self,
  size: Size,
  stamp: Duration,
  number: Size,
  is_overrun: Bool,
) -> NumberedWriteReport {
  proved require size > 0 and is_overrun == (@is_running or size > @design.capacity)

  var overrun: Size? = none
  if is_overrun {
    overrun = @interrupt()
    @overruns += 1
  }

  start = RunStart.new(@design, @frames_read, size, stamp)
    .skipping(@past.old_samples(size, stamp, number))
  count_packet(size, start.kept, edit @written, edit @waiting, edit @consumed, edit @discarded)
  if start.kept > 0 {
    @is_running = true
    @lead_in = start.lead_in
    @first_number = number + start.skipped
    @stamps = KeptStamps { latest: stamp }
    @reckoning = Reckoning.new(Mark { end: start.kept, stamp })
    fill(edit @gaps, 0, 0, start.kept)
  }

  as_numbered(start.report(overrun))
}

// Moves on by one block of output.
pub fn NumberedTimeline.read(edit self) -> NumberedReadReport {
  spec before = old self
  spec wanted = before.frames_due()
  spec used_end = if wanted > 0 { before.place_after(wanted - 1) + 17 } else { before.used_end }
  spec gap = used_end - before.gaps.filled_end()

  claim never allocates
  claim never frees
  claim terminates
  claim @has_settings_of(before) and @frames_read == before.frames_read + @block_size()
  claim @written == before.written
  claim @remembers_all_of(before) and @leaves_new(before, long_ago)
  claim (result is :underrun(_))
    == (wanted > 0
      and (not before.is_running
        or gap > @holdover
        or (gap > @thresholds.unsettled_holdover and not before.has_settled)
        or (gap > @thresholds.misnumbered_holdover and before.misnumbered == :several)))

  // An underrun uses no place. Any other read counts each empty place that it's the first to use.
  claim if result is :underrun(lost) {
    lost == before.waiting
      and not @is_running
      and @missing == before.missing
      and @has_counted(before, overruns: 0, underruns: 1, discarded: lost)
  } else {
    @position() == before.position() + wanted * before.step()
      and @lead_in == max(before.lead_in - @block_size(), 0)
      and @is_running == before.is_running
      and @first_number == before.first_number
      and @used_end == used_end
      and @stamps == before.stamps
      and @misnumbered == before.misnumbered
      and @has_settled == (before.has_settled or (@is_running and @is_settled()))
      and @gaps.filled_end() == before.gaps.filled_end()
      and @missing - before.missing
        == used_end - before.used_end - before.gaps.filled_in(before.used_end, used_end)
      and @has_counted(before, overruns: 0, underruns: 0, discarded: 0)
      and every place in @gaps.oldest..endless { @is_empty_at(place) == before.is_empty_at(place) }
  }

  // A block is patched if any frame uses an empty place, and the report has the first and the last.
  claim match result {
    :played => wanted == @block_size() and before.is_whole(0, wanted)
    :starting(silence) => 0 < silence == @block_size() - wanted and before.is_whole(0, wanted)
    :patched(patch) => patch.silence == @block_size() - wanted and before.is_described_by(patch)
    :underrun(_) => true
  }

  block = @design.block_size
  frames_read = add_to_count(@frames_read, block)
  if @written == 0 {
    @frames_read = frames_read
    return :starting(block)
  }

  silence = min(@lead_in, block)
  var patch: Patch? = none, missing: Size = 0, past_newest = 0
  if silence < block {
    past_newest = @used_after(block - silence) - @gaps.filled_end()
    if not @is_running or past_newest > @longest_gap() {
      lost = @interrupt()
      @frames_read = frames_read
      @underruns += 1
      return :underrun(lost)
    }

    patch = @next_patch(silence)
    missing = @play(block - silence)
  }

  @frames_read = frames_read
  @lead_in -= silence
  if not is_far_from_playing(@design, @lead_in) {
    @reckoning.update(@design, @dll)
    reckoned = @reckoning.at(@design, @gauge(), @place)
    @flywheel.steer(edit @dll, @design, missing, past_newest > @thresholds.long_gap, reckoned)
  }

  if @is_settled() { @has_settled = true }
  if patch is some(found) { return :patched(found) }
  if silence > 0 { :starting(silence) } else { :played }
}

// How far past its highest sample the run may play.
fn NumberedTimeline.longest_gap(self) -> Size {
  if @misnumbered is :several { return min(@holdover, @thresholds.misnumbered_holdover) }
  if @has_settled { @holdover } else { min(@holdover, @thresholds.unsettled_holdover) }
}

// The place after the last that the next frames of sound would use.
fn NumberedTimeline.used_after(self, frames: ChunkSize) -> Size {
  claim result == @place_after(frames - 1) + 17

  add_to_count(@place, advance(@fraction, @step(), frames - 1).0 + lookahead + 1)
}

// Returns which frames of the next block would use an empty place, if it begins with this silence.
fn NumberedTimeline.next_patch(self, silence: Size) -> Patch? {
  proved require silence < @block_size() and silence == @block_size() - @frames_due()
  claim if result is some(patch) {
    patch.silence == silence and @is_described_by(patch)
  } else {
    @is_whole(0, @frames_due())
  }

  frames = @design.block_size - silence
  empty = try @gaps.extent_in(max(@place - history, 0), @used_after(frames))
  first = @frames_before(empty.start - lookahead)
  last = min(@frames_before(empty.end + history), frames) - 1
  Patch { first: silence + first, last: silence + last, silence }
}

// How many frames of sound there will be before the read position reaches this place.
fn NumberedTimeline.frames_before(self, place: Int) -> Size {
  proved require place <= @place + 2 * max_frames
  claim result == 0 or @place_after(result - 1) < place
  claim place <= @place_after(result)

  if place <= @place { 0 } else { ((place - @place) * one - @fraction).ceil_div(@step()) }
}

// Moves the read position on by some frames of sound. Returns how many places they found missing.
fn NumberedTimeline.play(edit self, frames: ChunkSize) -> Size {
  proved require @is_running

  used_end = @used_after(frames)
  (passed, fraction) = advance(@fraction, @step(), frames)
  missing = @gaps.empty_in(@used_end, used_end)
  heard = passed - @gaps.empty_in(@place, @place + passed)
  @missing = add_to_count(@missing, missing)
  @consumed += heard
  @waiting -= heard
  @place += passed
  @fraction = fraction
  @used_end = used_end
  @gaps.forget_before(max(@place - history, 0))
  missing
}

// Ends the run, and returns how many samples that cost.
fn NumberedTimeline.interrupt(edit self) -> Size {
  // A run that never played may have begun with a wild stamp.
  if @used_end > 0 { @past.add_run(@first_number + @used_end, @stamps) }
  @past.add_fault(@design.overdue_at(@frames_read))

  lost = discard_waiting(edit @waiting, edit @consumed, edit @discarded)
  @lead_in = 0
  @is_running = false
  @has_settled = false
  @misnumbered = :no_packet
  @place = 0
  @fraction = 0
  @used_end = 0
  @gaps.empty_all()
  proof @gaps.counts_none(0, endless)
  @dll = Dll.new(@design)
  @flywheel = Flywheel {}
  lost
}

// The most samples that can be waiting.
pub fn NumberedTimeline.capacity(self) -> Size { @design.capacity }

// The frames in each read.
pub fn NumberedTimeline.block_size(self) -> ChunkSize { @design.block_size }

// Whether a settle time of sound has been heard since the run was about to play, since its timing
// last jumped, and since its losses were last beyond the limits.
pub fn NumberedTimeline.is_settled(self) -> Bool { @dll.is_settled(@design) }

// How far the read position moves for each frame of the next block, in units of 2^-32 samples.
pub fn NumberedTimeline.step(self) -> Step { @dll.step }

// How much faster than the master's the hydrophone's clock seems to be, in parts per million.
pub fn NumberedTimeline.drift_ppm(self) -> F64 {
  // A loop that has just started again is far noisier than the reckoning.
  1e6 * if @flywheel.is_recovering { @reckoning.drift } else { @dll.drift }
}

// These four are for a NumberedStream. They aren't methods, since the package's users would see
// those.

pub inline fn route_of(
  timeline: NumberedTimeline,
  size: Size,
  stamp: Duration,
  number: Size,
) -> Route {
  capacity = timeline.design.capacity
  if not timeline.is_running {
    return if size > capacity { :overrun } else { :no_run }
  }

  end = number - timeline.first_number + size
  if end - timeline.place <= capacity { return :into_run }
  if timeline.past.is_old(stamp) { :stray } else { :overrun }
}

pub inline fn old_samples(
  timeline: NumberedTimeline,
  size: Size,
  stamp: Duration,
  number: Size,
) -> Size {
  timeline.past.old_samples(size, stamp, number)
}

// Returns the first stretch of places in `from..to` where a sample wouldn't be stale.
pub fn first_open(timeline: NumberedTimeline, from: Int, to: Int) -> Gap? {
  proved require to <= endless
  claim if result is some(gap) {
    from <= gap.start < gap.end <= to
      and every place in from..gap.end { timeline.is_open_at(place) == (place >= gap.start) }
  } else {
    every place in from..to { not timeline.is_open_at(place) }
  }

  start = max(from, timeline.used_end)
  if start < to { timeline.gaps.first_in(start, to) } else { none }
}

// The place after the highest that has been filled or used.
pub fn reach_of(timeline: NumberedTimeline) -> Place {
  max(timeline.gaps.filled_end(), timeline.used_end)
}
