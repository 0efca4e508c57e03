// A numbered stream without its samples. It's a Timeline whose packets may be lost, repeated or out
// of order, since each says where it belongs.
//
// A sample's *place* is how far its number is past that of the run's first. A run plays on through
// empty places, and underruns once it's more than the holdover past the highest that's filled. That
// comes sooner if it has never been settled, or if its packets are misnumbered.
//
// A packet is *misnumbered* if it's wholly stale, though it comes on time and after the run has
// played all that it had. No repeat or held-up packet can do both.

part numbered/write, numbered/read, numbered/old_packets, numbered/holdover_laws

import ./dll { Dll }
import ./flywheel { Flywheel }
import ./gaps { Gap, Gaps, Place, endless }
import ./interpolator { history, lookahead }
import ./past { KeptStamps, Past, long_ago }
import ./position { Fraction, Step, advance, max_frames, one }
import ./reckoning { Mark, Reckoning }
import ./reports { NumberedReadReport, NumberedWriteReport, Patch, as_numbered }
import ./run { Gauge, RunStart, add_to_count, count_packet, discard_waiting, is_far_from_playing }
import ./settings { ChunkSize, Design, HoldoverTime, Settings }
import ./thresholds { Thresholds }
import ./timeline { Timeline }

// The misnumbered packets that have come since a sample was last kept. The first one's stamp tells
// a repeat of it from a second.
type Misnumbered = no_packet | one_packet(Duration) | several

fn Misnumbered.with_packet(self, stamp: Duration) -> Misnumbered {
  if self == :no_packet or self == :one_packet(stamp) { :one_packet(stamp) } else { :several }
}

pub type NumberedTimeline {
  design: Design,
  holdover: Size,
  thresholds: Thresholds,

  // These are as in a Timeline, and count only samples that were given.
  pub readonly written: Size = 0,
  pub readonly waiting: Size = 0,
  pub readonly consumed: Size = 0,
  pub readonly discarded: Size = 0,

  // The places that were empty when a frame first used them.
  pub readonly missing: Size = 0,

  pub readonly overruns: Size = 0,
  pub readonly underruns: Size = 0,
  pub readonly frames_read: Size = 0,
  pub readonly lead_in: Size = 0,
  pub readonly is_running: Bool = false,

  // Whether the run has ever been settled, and so knows its drift well enough for any gap.
  has_settled: Bool = false,

  misnumbered: Misnumbered = :no_packet,

  // The stamps that this run has kept, and what's remembered of the runs before it.
  stamps: KeptStamps = KeptStamps {},
  past: Past = Past {},

  // The number of the run's first sample. The read position is `fraction` past `place`.
  pub readonly first_number: Int = 0,
  pub readonly place: Size = 0,
  pub readonly fraction: Fraction = 0,

  // Frames have used every place before this one, and no other.
  used_end: Size = 0,

  gaps: Gaps,
  dll: Dll,
  flywheel: Flywheel = Flywheel {},

  // This only means something in a run.
  reckoning: Reckoning = Reckoning.new(Mark { end: 0, stamp: 0s }),
}
  claim @written == @consumed + @waiting and @discarded <= @consumed

  // What's waiting is the filled places that the read position hasn't passed.
  claim @waiting == @gaps.filled_in(@place, endless)
  claim @gaps.filled_end() <= @place + @design.capacity
  claim @gaps.window == history + @design.capacity and @gaps.oldest == max(@place - history, 0)
  claim @place <= @used_end <= @place + lookahead + 1
  claim 0 <= @first_number <= 1 << 57
  claim if @is_running {
    @written > 0
  } else {
    @gaps.filled_end() == 0
      and @used_end == 0
      and @fraction == 0
      and @lead_in == 0
      and not @has_settled
      and @misnumbered == :no_packet
  }

  // The places that a block uses are all within the capacity, even at the top speed.
  claim 1000 * @design.capacity >= 1001 * @design.block_size + 17_000

  // A count of faults can't overflow before the count of samples or frames does.
  claim @overruns <= @written and @underruns <= @frames_read

// The read position, in units of 2^-32 samples from the first of the run.
pub spec fn NumberedTimeline.position(self) -> Int { @place * one + @fraction }

// This only means something from `history` places before the read position on.
pub spec fn NumberedTimeline.is_empty_at(self, place: Int) -> Bool { @gaps.is_empty_at(place) }

// Whether a sample for this place would be kept. If not, it's stale.
pub spec fn NumberedTimeline.is_open_at(self, place: Int) -> Bool {
  place >= @used_end and @is_empty_at(place)
}

// Whether the counts of faults, and of the samples thrown away, have gone up by just this much.
spec fn NumberedTimeline.has_counted(
  self,
  before: NumberedTimeline,
  overruns: Int,
  underruns: Int,
  discarded: Int,
) -> Bool {
  @overruns == before.overruns + overruns
    and @underruns == before.underruns + underruns
    and @discarded == before.discarded + discarded
}

spec fn NumberedTimeline.has_settings_of(self, other: NumberedTimeline) -> Bool {
  identical(@design, other.design)
    and @holdover == other.holdover
    and @thresholds == other.thresholds
}

// This is the only call that allocates.
pub fn NumberedTimeline.new(settings: Settings = Settings {}) -> NumberedTimeline {
  claim result.written == 0 and not result.is_running and result.holdover == settings.holdover()
  claim result.thresholds == Thresholds.new(settings)
  claim every stamp: Duration { stamp == long_ago or result.is_new(stamp) }
  claim result.block_size() == settings.block_size and result.capacity() == settings.capacity()

  design = Design.new(settings)

  // Without this, the proof that a block fits in the capacity needs a long search.
  prove F64(design.capacity) >= 1.0015 * F64(design.block_size) + 17.5
  gaps = Gaps.new(history + design.capacity)
  proof gaps.counts_none(0, endless)
  NumberedTimeline {
    design,
    holdover: settings.holdover(),
    thresholds: Thresholds.new(settings),
    gaps,
    dll: Dll.new(design),
  }
}

inline fn NumberedTimeline.gauge(self) -> Gauge {
  Gauge.new(@design.delay - @frames_read, @lead_in, @fraction)
}

// Ends the run, and returns how many samples that cost.
fn NumberedTimeline.interrupt(edit self) -> Size {
  @remember_run()
  lost = discard_waiting(edit @waiting, edit @consumed, edit @discarded)
  @lead_in = 0
  @is_running = false
  @has_settled = false
  @misnumbered = :no_packet
  @place = 0
  @fraction = 0
  @used_end = 0
  @gaps.empty_all()
  proof @gaps.counts_none(0, endless)
  @dll = Dll.new(@design)
  @flywheel = Flywheel {}
  lost
}

// The most samples that can be waiting.
pub fn NumberedTimeline.capacity(self) -> Size { @design.capacity }

// The frames in each read.
pub fn NumberedTimeline.block_size(self) -> ChunkSize { @design.block_size }

// Whether a settle time of sound has been heard since the run was about to play, since its timing
// last jumped, and since its losses were last beyond the limits.
pub fn NumberedTimeline.is_settled(self) -> Bool { @dll.is_settled(@design) }

// How far the read position moves for each frame of the next block, in units of 2^-32 samples.
pub fn NumberedTimeline.step(self) -> Step { @dll.step }

// How much faster than the master's the hydrophone's clock seems to be, in parts per million.
pub fn NumberedTimeline.drift_ppm(self) -> F64 {
  // A loop that has just started again is far noisier than the reckoning.
  1e6 * if @flywheel.is_recovering { @reckoning.drift } else { @dll.drift }
}

// These two, `route_of` and `old_samples` are for a NumberedStream. They aren't methods, since the
// package's users would see those.

// Returns the first stretch of places in `from..to` where a sample wouldn't be stale.
pub fn first_open(timeline: NumberedTimeline, from: Int, to: Int) -> Gap? {
  proved require to <= endless
  claim if result is some(gap) {
    from <= gap.start < gap.end <= to
      and every place in from..gap.end { timeline.is_open_at(place) == (place >= gap.start) }
  } else {
    every place in from..to { not timeline.is_open_at(place) }
  }

  start = max(from, timeline.used_end)
  if start < to { timeline.gaps.first_in(start, to) } else { none }
}

// The place after the highest that has been filled or used.
pub fn reach_of(timeline: NumberedTimeline) -> Place {
  max(timeline.gaps.filled_end(), timeline.used_end)
}
