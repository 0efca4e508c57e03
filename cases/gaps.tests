// Packets that never come: which frames are patched, and when a gap is an underrun.

import ../core/bits { bits_of }
import ../driftbuffer { Settings, Stream }
import ./playback { link_without, patched_until, perfect_link, play_numbered, play_plain }
import ./replay { Replay, patched, with_holdover }
import ./schedule { is_read_before }

test "packets that never come are played as silence, and reported" {
  (lost, last_block, last_frame) = each((1, 2815, 147), (100, 2861, 563))
  var silenced = perfect_link(62s)
  for edit delivery in silenced[6000..6000 + lost] { delivery.content = :silence }

  outcome = play_numbered(link_without(lost, 64s))
  expect outcome.writes.is_empty() and outcome.reads == patched_until(last_block, last_frame)
  expect bits_of(outcome.output) == bits_of(play_plain(silenced))
  outcome.expect_ridden_out(missing: 480 * lost, discarded: 0)
}

test "a block with two gaps is patched from the first to the last, over the whole frames between" {
  var replay = Replay.new(Settings {})
  for k in 0..200 {
    if k != 90 and k != 100 { replay.write(48, (k + 1) * 1ms, 48 * k) }
  }

  replay.read_through(8)
  expect replay.reads.filter(((_, report)) => report is :patched(_)) == patched((6, 373), (6, 931))
  expect replay.timeline.missing == 96 and replay.timeline.discarded == 0
}

test "a gap that's within a longer holdover is patched, and the stream stays settled" {
  (holdover_time, lost, last_block, last_frame) = each((5s, 300, 2955, 307), (2s, 200, 2908, 435))
  outcome = play_numbered(link_without(lost, 70s), holdover_time)
  expect outcome.writes.is_empty() and outcome.reads == patched_until(last_block, last_frame)
  outcome.expect_ridden_out(missing: 480 * lost, discarded: 0)
}

test "a gap that's past a longer holdover is an underrun, and the stream settles again" {
  outcome = play_numbered(link_without(203, 103s), holdover_time: 2s)
  expect outcome.writes.is_empty()
  expect outcome.reads == patched_until(2907, 1023) + [(2908, :underrun(0)), (2909, :starting(837))]
  expect outcome.timeline.missing == 95_595 and outcome.timeline.underruns == 1
  expect not outcome.stayed_settled and outcome.timeline.is_settled() and outcome.stayed_aligned
}

test "a run that was settled once has its whole holdover, even after a gap has unsettled it" {
  var replay = with_holdover(120s)
  for k in 0..9000 {
    replay.read_until(10ms * (k + 1))
    if k >= 6599 { expect not replay.timeline.is_settled() }
    if not (6000 <= k < 6600 or 7000 <= k < 8500) { replay.write(480, 10ms * (k + 1), 480 * k) }
  }

  replay.read_through(4218)
  expect replay.reads_from(3200) == patched((3283, 405), (3986, 563))
  expect replay.lost_nothing() and replay.timeline.underruns == 0
  expect replay.timeline.missing == 1_008_000
}

test "with no holdover, a gap that has later samples waiting behind it is still patched" {
  outcome = play_numbered(link_without(1, 64s), holdover_time: 0s)
  expect outcome.writes.is_empty() and outcome.reads == patched_until(2815, 147)
  outcome.expect_ridden_out(missing: 480, discarded: 0)
}

test "with no holdover, any other gap is an underrun" {
  outcome = play_numbered(link_without(10, 64s), holdover_time: 0s)
  expect outcome.reads == [
    (2814, :underrun(677)),
    (2815, :underrun(0)),
    (2816, :underrun(0)),
    (2817, :underrun(0)),
    (2818, :starting(1024)),
    (2819, :starting(357)),
  ]

  expect outcome.timeline.missing == 0 and outcome.timeline.discarded == 677
}

test "a plain stream ignores the holdover" {
  var chosen = Stream.new(Settings { holdover_time: 5s }), usual = Stream.new()
  var block = [F32(9); 1024], expected = [F32(9); 1024]
  for delivery in link_without(10, 64s) {
    while is_read_before(usual.timeline.frames_read, delivery.at) {
      expect chosen.read(edit block) == usual.read(edit expected)
        and bits_of(block) == bits_of(expected)
    }

    samples = delivery.content.samples()
    expect chosen.write(samples, delivery.stamp) == usual.write(samples, delivery.stamp)
  }

  expect chosen.timeline == usual.timeline and usual.timeline.underruns > 0
}
