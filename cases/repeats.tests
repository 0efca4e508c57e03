// Packets that come again, in the same run or as old ones after a fault.

import ../driftbuffer { NumberedStream, Settings }
import ./replay { Replay, with_holdover }
import ./schedule { is_read_before }

test "three seconds of nothing but repeats don't end a run" {
  var replay = with_holdover(120s)
  for turn in 0..12_000 {
    replay.read_until(10ms * (turn + 1))
    k = if 6000 <= turn < 6300 { turn - 300 } else { turn }
    replay.write(480, 10ms * (k + 1), 480 * k)
  }

  expect replay.timeline.overruns == 0 and replay.timeline.underruns == 0
  expect replay.timeline.discarded == 144_000 and replay.is_settled_by(41s)
}

test "repeats of the packets that an early start cut short are stale" {
  var replay = Replay.new(Settings {})
  for k in 0..20 {
    replay.write(480, 10ms * (k + 1) - 60ms, 480 * k)
    if k == 2 {
      for again in [1, 0] { replay.write(480, 10ms * (again + 1) - 60ms, 480 * again) }
    }
  }

  replay.read_through(5)
  expect replay.writes == [(0, :late(480)), (480, :late(187)), (480, :stale(480)), (0, :stale(480))]
  expect replay.timeline.first_number == 667 and replay.reads.all(((block, _)) => block > 5)
  expect replay.timeline.discarded == 1627 and replay.timeline.missing == 0
}

test "a repeat that comes just after an underrun isn't heard again" {
  var stream = NumberedStream.new(Settings { holdover_time: 0s, block_size: 64, stamp_jitter: 5ms })
  var block = [F32(9); 64], output = List<F32>(), samples = [F32(0); 480]
  for k in 0..100 {
    stamp = if k == 99 { 1005ms } else { (k + 1) * 10ms }
    while is_read_before(output.size, stamp) {
      expect stream.read(edit block) is not :underrun(_)
      output.extend(block)
    }

    if k == 99 { samples[380] = 1.0 }
    expect stream.write(samples, stamp, 480 * k) == :stored
  }

  while output.size < 900 * 64 {
    if output.size == 811 * 64 { expect stream.timeline.place == 47_972 }
    report = stream.read(edit block)
    if output.size <= 811 * 64 { expect (report is :underrun(_)) == (output.size == 811 * 64) }
    if output.size == 811 * 64 {
      // The last frame was on place 47,971, so it used all but the packet's last 12 samples.
      discarded = stream.timeline.discarded
      expect stream.write(samples, 1005ms, 480 * 99) == :late(468)
      expect stream.timeline.discarded == discarded + 468
    }

    output.extend(block)
  }

  expect output[51_831] > 0.5 and output[51_900..].all(frame => frame == 0.0)
}

test "an old packet from before the count started again doesn't end the new run" {
  var replay = with_holdover(120s)
  for k in 0..7000 {
    if k != 5999 { replay.write(480, 10ms * (k + 1), 480 * (k % 6000)) }
  }

  k = each(5998, 5999)
  expect replay.timeline.write(480, 10ms * (k + 1), 480 * k) == :stale(480)
}

test "a stamp that's far in the future doesn't make a restarted count look like repeats" {
  wild = each(3000, 5999)
  var replay = with_holdover(120s)
  for k in 0..12_000 {
    replay.read_until(10ms * (k + 1))
    _ = replay.timeline.write(480, if k == wild { 1h } else { 10ms * (k + 1) }, 480 * (k % 6000))
  }

  expect replay.timeline.discarded <= 49_440 and replay.timeline.is_running
}
