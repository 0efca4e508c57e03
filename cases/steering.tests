// Links that lose so much, or so early, that it's hard to keep a stream on course.

import ../driftbuffer { Settings }
import ./replay { Replay, with_holdover }

// The stamp of a clock whose time is `rate` x + `curve` x² microseconds after x nominal seconds.
fn curved(rate: F64, curve: F64, x: F64) -> Duration {
  ((rate * x + curve * x * x).round().to_int() else panic("a case lasts for hours")) * 1us
}

test "a link that's up for a few seconds in each minute loses nothing that comes" {
  lost = each(5700, 5750)
  var replay = with_holdover(60s)
  replay.play(1h, k => {
    if k >= 6000 and k % 6000 < lost { return none }
    (10_000 * (k + 1) + 7919 * k * k % 1_000_003 % 501 - 250) * 1us
  })

  expect replay.lost_nothing() and replay.timeline.underruns == 0
  expect replay.timeline.drift_ppm().abs() <= 10.0
}

test "a link that's only ever up for half a second loses nothing, and its drift is found" {
  var replay = with_holdover(10s)
  replay.play(1h, k => if k % 1000 >= 50 { none } else { 10_002us * (k + 1) })
  expect replay.timeline.written == 8_640_000
  expect replay.lost_nothing() and replay.timeline.underruns == 0
  expect replay.timeline.drift_ppm().is_near(-200.0, 10.0)
}

test "a link that's up in short bursts follows a wandering clock for five hours" {
  var replay = with_holdover(20s)
  replay.play(5h, k => {
    if k >= 6000 and k % 2000 >= 100 { return none }
    curved(999_900.0, 0.005, F64(k + 1) / 100.0)
  })

  expect replay.lost_nothing() and replay.timeline.underruns == 0
}

test "a long gap in a run's first second costs no sample" {
  period = each(10_002us, 9998us)
  var replay = with_holdover(120s)
  replay.play(200s, k => if 10 <= k < 11_910 { none } else { period * (k + 1) })
  expect replay.lost_nothing() and replay.is_settled_by(180s)
  expect (replay.underran_at else 0s) < period * 11_911
}

test "long gaps cost no sample on a link that's never up for long enough to settle" {
  var replay = with_holdover(60s)
  replay.play(1h, k => if k % 3000 >= 100 { none } else { 9998us * (k + 1) })
  expect replay.lost_nothing()
}

// This is about the worst that stamps within their limit can do to a settled loop's drift.
test "stamps that slide across their range just before the longest gap leave it on course" {
  settings = Settings { block_size: 512, packet_size: 1400, stamp_jitter: 388us, call_jitter: 0s }
  var replay = Replay.new(Settings { ..settings, holdover_time: 120s })
  for k in 0..1400 {
    error = 388us - 776us * (1150 - k).clamp(0, 550) / 550
    replay.write(1400, 1400 * (k + 1) * 1s / 48_000 + error, 1400 * k)
  }

  expect replay.timeline.is_settled()
  replay.read_until(160.8s)
  lag = replay.timeline.frames_read - settings.delay_frames() - replay.timeline.place
  expect replay.timeline.underruns == 0 and lag.abs() * 1s / 48_000 <= 2 * 388us + 3.2ms
}

test "with precise stamps, four gaps early in a run leave it to settle on time" {
  var replay =
    Replay.new(Settings { block_size: 128, packet_size: 48, stamp_jitter: 1us, call_jitter: 20ms })
  for k in 0..120_000 {
    if 1200 <= k < 5200 and k % 1000 != 199 { continue }
    replay.write(48, curved(1_000_198.0, -0.00995, F64(k + 1) / 1000.0), 48 * k)
  }

  expect replay.lost_nothing() and replay.timeline.underruns == 0
  expect replay.is_settled_by(60s)
}
