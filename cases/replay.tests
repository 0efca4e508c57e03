// Plays a case on a numbered timeline, which is quick enough for hours. Packets count from 0.
// Unless a case says otherwise, packet k has 480 samples and the number 480k, and is written at its
// stamp.

import ../driftbuffer {
  HoldoverTime, NumberedReadReport, NumberedTimeline, NumberedWriteReport, Patch, Settings,
}
import ./schedule { is_read_before }

pub data Replay {
  timeline: NumberedTimeline,

  // The writes that weren't stored, by their numbers, and the blocks that weren't played, by
  // theirs.
  writes: List<(Size, NumberedWriteReport)> = [],
  reads: List<(Size, NumberedReadReport)> = [],

  // When it last became settled, if it still is, and when it last underran.
  settled_since: Duration? = none,
  underran_at: Duration? = none,
}

pub fn Replay.new(settings: Settings) -> Replay {
  Replay { timeline: NumberedTimeline.new(settings) }
}

pub fn with_holdover(holdover_time: HoldoverTime) -> Replay {
  Replay.new(Settings { holdover_time })
}

pub fn Replay.read_now(edit self) -> NumberedReadReport {
  frame = @timeline.frames_read
  now = frame * 1ms / 48
  report = @timeline.read()
  if report != :played { @reads.push((frame / @timeline.block_size(), report)) }
  if report is :underrun(_) { @underran_at = now }
  @settled_since = if @timeline.is_settled() { @settled_since else now } else { none }
  report
}

pub fn Replay.write_now(
  edit self,
  size: Size,
  stamp: Duration,
  number: Size,
) -> NumberedWriteReport {
  report = @timeline.write(size, stamp, number)
  if report != :stored { @writes.push((number, report)) }
  report
}

pub fn Replay.read_until(edit self, time: Duration) {
  while is_read_before(@timeline.frames_read, time) { _ = @read_now() }
}

// Reads up to and including this block.
pub fn Replay.read_through(edit self, block: Size) {
  while @timeline.frames_read <= block * @timeline.block_size() { _ = @read_now() }
}

pub fn Replay.write(edit self, size: Size, stamp: Duration, number: Size) {
  @read_until(stamp)
  _ = @write_now(size, stamp, number)
}

// Plays for this long. The link gives each packet's stamp, or none if it never comes.
pub fn Replay.play(edit self, length: Duration, link: fn(Int) -> Duration?) {
  for k in 0..length.ms() / 10 {
    if link(k) is some(stamp) { @write(480, stamp, 480 * k) }
  }

  @read_until(length)
}

// The blocks that weren't played, from this one on.
pub fn Replay.reads_from(self, first: Size) -> List<(Size, NumberedReadReport)> {
  @reads.filter(((block, _)) => block >= first)
}

pub fn Replay.lost_nothing(self) -> Bool { @timeline.discarded == 0 and @timeline.overruns == 0 }

pub fn Replay.is_settled_by(self, time: Duration) -> Bool {
  @settled_since is some(since) and since <= time
}

// The reports of a stretch of patched frames. Each end is a block, and a frame of that.
pub fn patched(from: (Size, Size), to: (Size, Size)) -> List<(Size, NumberedReadReport)> {
  List.filled_by(to.0 - from.0 + 1, index => {
    block = from.0 + index
    first = if block == from.0 { from.1 } else { 0 }
    last = if block == to.0 { to.1 } else { 1023 }
    (block, NumberedReadReport.patched(Patch { first, last }))
  })
}

// The reports of so many wholly stale packets in a row.
pub fn stale_packets(first: Size, count: Size) -> List<(Size, NumberedWriteReport)> {
  List.filled_by(count, index => (480 * (first + index), NumberedWriteReport.stale(480)))
}
