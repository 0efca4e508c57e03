// Plays a case on a numbered timeline, which is quick enough for hours. Packets count from 0.
// Unless a case says otherwise, packet k has 480 samples and the number 480k, and is written at its
// stamp.

import ../driftbuffer { HoldoverTime, NumberedTimeline, Settings }
import ./schedule { is_read_before }

pub data Replay {
  timeline: NumberedTimeline,

  // When it last became settled, if it still is, and when it last underran.
  settled_since: Duration? = none,
  underran_at: Duration? = none,
}

pub fn Replay.new(settings: Settings) -> Replay {
  Replay { timeline: NumberedTimeline.new(settings) }
}

pub fn with_holdover(holdover_time: HoldoverTime) -> Replay {
  Replay.new(Settings { holdover_time })
}

pub fn Replay.read_until(edit self, time: Duration) {
  while is_read_before(@timeline.frames_read, time) {
    now = @timeline.frames_read * 1ms / 48
    if @timeline.read() is :underrun(_) { @underran_at = now }
    @settled_since = if @timeline.is_settled() { @settled_since else now } else { none }
  }
}

pub fn Replay.write(edit self, size: Size, stamp: Duration, number: Size) {
  @read_until(stamp)
  _ = @timeline.write(size, stamp, number)
}

// Plays for this long. The link gives each packet's stamp, or none if it never comes.
pub fn Replay.play(edit self, length: Duration, link: fn(Int) -> Duration?) {
  for k in 0..length.ms() / 10 {
    if link(k) is some(stamp) { @write(480, stamp, 480 * k) }
  }

  @read_until(length)
}

pub fn Replay.lost_nothing(self) -> Bool { @timeline.discarded == 0 and @timeline.overruns == 0 }

pub fn Replay.is_settled_by(self, time: Duration) -> Bool {
  @settled_since is some(since) and since <= time
}
