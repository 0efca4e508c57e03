// The timing-only run over a lossy link: a simulated hydrophone that numbers its samples, and a
// NumberedTimeline.

import ../core/numbered_timeline { NumberedTimeline }
import ../core/position { in_samples }
import ../core/settings { Settings }
import ./hydrophone { Conditions, Hydrophone, Packet }
import ./target { Target }

// What the link does with a packet. One that's swapped comes just after the next one's turn.
pub type Fate = delivered | lost | repeated | swapped

data NumberedPacket { packet: Packet, number: Size }

pub data LossyRun {
  settings: Settings,
  timeline: NumberedTimeline,
  hydrophone: Hydrophone,
  target: Target,

  // The number of the next packet's first sample.
  next_number: Size = 0,
  held_up: NumberedPacket? = none,

  // The furthest that the stream has been from the master, in seconds, at any block at which it
  // said it was settled.
  worst_lag: F64 = 0.0,

  // The same at any block of a run, settled or not.
  worst_lag_in_run: F64 = 0.0,

  // When it first said so, and whether it has been unsettled since.
  settled_at: Duration? = none,
  has_relapsed: Bool = false,
}

pub fn LossyRun.new(settings: Settings, conditions: Conditions) -> LossyRun {
  LossyRun {
    settings,
    timeline: NumberedTimeline.new(settings),
    hydrophone: Hydrophone.new(settings, conditions),
    target: Target.new(settings),
  }
}

// Writes and reads until the master clock has reached this time. The link is asked once about each
// packet, in order.
pub fn LossyRun.run_until(edit self, end: Duration, link: fn(Packet) -> Fate) {
  while @target.time_of(@timeline.frames_read) < end.float_seconds() {
    now = @hydrophone.read_time(@timeline.frames_read)
    while @hydrophone.packet_by(now) is some(packet) { @send(packet, link(packet)) }
    @read()
  }
}

fn LossyRun.send(edit self, packet: Packet, fate: Fate) {
  sent = NumberedPacket { packet, number: @next_number }
  @next_number += packet.size
  overtaken = @held_up.take()
  match fate {
    :delivered => @write(sent)
    :lost => {}
    :repeated => for _ in 0..2 { @write(sent) }
    :swapped => @held_up = sent
  }

  if overtaken is some(earlier) { @write(earlier) }
}

fn LossyRun.write(edit self, sent: NumberedPacket) {
  _ = @timeline.write(sent.packet.size, sent.packet.stamp, sent.number)
}

fn LossyRun.read(edit self) {
  _ = @timeline.read()
  if @timeline.is_running { @worst_lag_in_run = max(@worst_lag_in_run, @lag().abs()) }
  if @timeline.is_settled() {
    @worst_lag = max(@worst_lag, @lag().abs())
    if @settled_at is none { @settled_at = @now() }
  } else if @settled_at is not none {
    @has_relapsed = true
  }
}

// The time of the next block's first frame.
pub fn LossyRun.now(self) -> Duration {
  Duration.from_float_seconds(@target.time_of(@timeline.frames_read))
    else panic("a simulation lasts less than 290,000 years")
}

pub fn LossyRun.lag(self) -> F64 {
  unplayed =
    F64(@next_number - @timeline.first_number - @timeline.place) - in_samples(@timeline.fraction)
  @target.lag(@timeline.frames_read, @timeline.lead_in, @hydrophone.heard_at(unplayed))
}

pub fn LossyRun.faults(self) -> Int { @timeline.overruns + @timeline.underruns }

pub fn LossyRun.stayed_aligned(self) -> Bool { @target.is_aligned(@worst_lag) }

pub fn LossyRun.stayed_on_course(self) -> Bool { @target.is_on_course(@worst_lag_in_run) }

// The settle time, in samples.
pub fn settle_samples(settings: Settings) -> Size {
  Size(i128(settings.settle_time().micros()) * settings.sample_rate / 1_000_000)
}

// Loses packets when it's asked to, but only as far as the limits on losses allow.
pub type LossBudget {
  holdover: Size,

  // At most `max_total` samples may be lost in any `window` of them.
  window: Size,
  max_total: Size,

  // The samples that have been sent, and those of them that have been lost since one wasn't.
  sent: Size = 0,
  gap: Size = 0,

  // The end and the size of each packet that was lost in the last window, and their total.
  recent: Deque<(Size, Size)> = Deque(),
  total: Size = 0,
}

pub fn LossBudget.new(settings: Settings) -> LossBudget {
  window = settle_samples(settings)
  LossBudget { holdover: settings.holdover(), window, max_total: window / 10 }
}

pub fn LossBudget.fate(edit self, packet: Packet, is_unlucky: Bool) -> Fate {
  while @recent.first() is some((end, size)) and end <= @sent - @window {
    @total -= size
    _ = @recent.pop_front()
  }

  @sent += packet.size
  if not is_unlucky or @gap + packet.size > @holdover or @total + packet.size > @max_total {
    @gap = 0
    return :delivered
  }

  @gap += packet.size
  @total += packet.size
  @recent.push_back((@sent, packet.size))
  :lost
}
