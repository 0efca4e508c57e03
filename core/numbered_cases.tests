// The tickets' cases that only need a numbered stream's timing. Packets count from 0. Unless a case
// says otherwise, packet k has 480 samples and the number 480k, and is written at its stamp.

import ../cases/schedule { is_read_before }
import ./numbered_timeline { NumberedTimeline }
import ./settings { HoldoverTime, Settings }

// A timeline whose blocks are read at their times, each after any write at the same time.
type Replay {
  timeline: NumberedTimeline,

  // When it last became settled, if it still is, and when it last underran.
  settled_since: Duration? = none,
  underran_at: Duration? = none,
}

fn Replay.new(settings: Settings) -> Replay { Replay { timeline: NumberedTimeline.new(settings) } }

fn with_holdover(holdover_time: HoldoverTime) -> Replay { Replay.new(Settings { holdover_time }) }

fn Replay.read_until(edit self, time: Duration) {
  while is_read_before(@timeline.frames_read, time) {
    now = @timeline.frames_read * 1ms / 48
    if @timeline.read() is :underrun(_) { @underran_at = now }
    @settled_since = if @timeline.is_settled() { @settled_since else now } else { none }
  }
}

fn Replay.write(edit self, size: Size, stamp: Duration, number: Size) {
  @read_until(stamp)
  _ = @timeline.write(size, stamp, number)
}

// Plays for this long. The link gives each packet's stamp, or none if it never comes.
fn Replay.play(edit self, length: Duration, link: fn(Int) -> Duration?) {
  for k in 0..length.ms() / 10 {
    if link(k) is some(stamp) { @write(480, stamp, 480 * k) }
  }

  @read_until(length)
}

fn Replay.lost_nothing(self) -> Bool { @timeline.discarded == 0 and @timeline.overruns == 0 }

fn Replay.is_settled_by(self, time: Duration) -> Bool {
  @settled_since is some(since) and since <= time
}

// The stamp of a clock whose time is `rate` x + `curve` x² microseconds after x nominal seconds.
fn curved(rate: F64, curve: F64, x: F64) -> Duration {
  ((rate * x + curve * x * x).round().to_int() else panic("a case lasts for hours")) * 1us
}

test "a link that's up for a few seconds in each minute loses nothing that comes" {
  lost = each(5700, 5750)
  var replay = with_holdover(60s)
  replay.play(1h, k => {
    if k >= 6000 and k % 6000 < lost { return none }
    (10_000 * (k + 1) + 7919 * k * k % 1_000_003 % 501 - 250) * 1us
  })

  expect replay.lost_nothing() and replay.timeline.underruns == 0
  expect replay.timeline.drift_ppm().abs() <= 10.0
}

test "a link that's only ever up for half a second loses nothing, and its drift is found" {
  var replay = with_holdover(10s)
  replay.play(1h, k => if k % 1000 >= 50 { none } else { 10_002us * (k + 1) })
  expect replay.timeline.written == 8_640_000
  expect replay.lost_nothing() and replay.timeline.underruns == 0
  expect replay.timeline.drift_ppm().is_near(-200.0, 10.0)
}

test "a link that's up in short bursts follows a wandering clock for five hours" {
  var replay = with_holdover(20s)
  replay.play(5h, k => {
    if k >= 6000 and k % 2000 >= 100 { return none }
    curved(999_900.0, 0.005, F64(k + 1) / 100.0)
  })

  expect replay.lost_nothing() and replay.timeline.underruns == 0
}

test "a long gap in a run's first second costs no sample" {
  period = each(10_002us, 9998us)
  var replay = with_holdover(120s)
  replay.play(200s, k => if 10 <= k < 11_910 { none } else { period * (k + 1) })
  expect replay.lost_nothing() and replay.is_settled_by(180s)
  expect (replay.underran_at else 0s) < period * 11_911
}

test "long gaps cost no sample on a link that's never up for long enough to settle" {
  var replay = with_holdover(60s)
  replay.play(1h, k => if k % 3000 >= 100 { none } else { 9998us * (k + 1) })
  expect replay.lost_nothing()
}

// This is about the worst that stamps within their limit can do to a settled loop's drift.
test "stamps that slide across their range just before the longest gap leave it on course" {
  settings = Settings { block_size: 512, packet_size: 1400, stamp_jitter: 388us, call_jitter: 0s }
  var replay = Replay.new(Settings { ..settings, holdover_time: 120s })
  for k in 0..1400 {
    error = 388us - 776us * (1150 - k).clamp(0, 550) / 550
    replay.write(1400, 1400 * (k + 1) * 1s / 48_000 + error, 1400 * k)
  }

  expect replay.timeline.is_settled()
  replay.read_until(160.8s)
  lag = replay.timeline.frames_read - settings.delay_frames() - replay.timeline.place
  expect replay.timeline.underruns == 0 and lag.abs() * 1s / 48_000 <= 2 * 388us + 3.2ms
}

// Plays for ten minutes with exact stamps. The link gives each packet's number, or none if it never
// comes.
fn play_renumbered(link: fn(Int) -> Int?) -> Replay {
  var replay = with_holdover(120s)
  for k in 0..60_000 {
    if link(k) is some(number) { replay.write(480, 10ms * (k + 1), number) }
  }

  replay
}

test "one number that's far too high costs a long holdover no more than the default one" {
  replay = play_renumbered(k => 480 * k + if k == 6000 { 1 << 30 } else { 0 })
  expect replay.timeline.overruns == 1 and replay.timeline.underruns == 1
  expect replay.timeline.discarded <= 50_661 and replay.is_settled_by(102s)
}

test "a count that starts again costs a long holdover no more than the default one" {
  (restart, settled_by) = each((6000, 102s), (7000, 112s))
  replay = play_renumbered(k => {
    if k < 6000 { 480 * k } else if k < restart { none } else { 480 * (k - restart) }
  })

  expect replay.timeline.overruns == 0 and replay.timeline.underruns > 0
  expect replay.timeline.discarded <= 49_440 and replay.is_settled_by(settled_by)
}

test "a backlog of three seconds doesn't end a run" {
  var replay = with_holdover(120s)
  for k in 0..12_000 {
    if k == 6000 { replay.read_until(63_005ms) }
    replay.write(480, 10ms * (k + 1), 480 * k)
  }

  expect replay.timeline.overruns == 0 and replay.timeline.underruns == 0
  expect replay.timeline.discarded == 142_699 and replay.is_settled_by(41s)
}

test "three seconds of nothing but repeats don't end a run" {
  var replay = with_holdover(120s)
  for turn in 0..12_000 {
    replay.read_until(10ms * (turn + 1))
    k = if 6000 <= turn < 6300 { turn - 300 } else { turn }
    replay.write(480, 10ms * (k + 1), 480 * k)
  }

  expect replay.timeline.overruns == 0 and replay.timeline.underruns == 0
  expect replay.timeline.discarded == 144_000 and replay.is_settled_by(41s)
}

// Packets stop at 60 s, but for those that come here, each on time.
test "it takes two misnumbered packets to cut a gap short, and a kept one undoes them" {
  var replay = with_holdover(120s)
  replay.play(60s, k => 10ms * (k + 1))
  for _ in 0..2 { replay.write(480, 62s, 0) }
  replay.write(480, 65s, 480 * 6499)
  for stamp in [65.5s, 65.6s] { replay.write(480, stamp, 0) }
  replay.write(480, 65.7s, 480 * 6569)
  replay.read_until(70s)
  expect replay.timeline.underruns == 0

  for stamp in [70s, 75s] { replay.write(480, stamp, 0) }
  expect replay.timeline.underruns == 0 and replay.timeline.read() == :underrun(0)
}

test "packets that were overtaken by a run's first aren't misnumbered" {
  var replay = with_holdover(4s)
  for k in [2, 1, 0] { replay.write(480, 10ms * (k + 1), 480 * k) }
  replay.read_until(4s)
  expect replay.timeline.discarded == 960 and replay.timeline.underruns == 0
}

test "a stamp that's far in the future doesn't make a restarted count look like repeats" {
  wild = each(3000, 5999)
  var replay = with_holdover(120s)
  for k in 0..12_000 {
    replay.read_until(10ms * (k + 1))
    _ = replay.timeline.write(480, if k == wild { 1h } else { 10ms * (k + 1) }, 480 * (k % 6000))
  }

  expect replay.timeline.discarded <= 49_440 and replay.timeline.is_running
}

test "a packet that's left over from a count that has started again doesn't end the new run" {
  var replay = with_holdover(120s)
  for k in 0..7000 {
    if k != 5999 { replay.write(480, 10ms * (k + 1), 480 * (k % 6000)) }
  }

  k = each(5998, 5999)
  expect replay.timeline.write(480, 10ms * (k + 1), 480 * k) == :stale(480)
}

test "with precise stamps, four gaps early in a run leave it to settle on time" {
  var replay =
    Replay.new(Settings { block_size: 128, packet_size: 48, stamp_jitter: 1us, call_jitter: 20ms })
  for k in 0..120_000 {
    if 1200 <= k < 5200 and k % 1000 != 199 { continue }
    replay.write(48, curved(1_000_198.0, -0.00995, F64(k + 1) / 1000.0), 48 * k)
  }

  expect replay.lost_nothing() and replay.timeline.underruns == 0
  expect replay.is_settled_by(60s)
}
