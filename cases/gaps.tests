// Packets that never come: which frames are patched, and when a gap is an underrun.

import ../core/bits { bits_of }
import ../driftbuffer { Settings, Stream }
import ./playback { link_without, patched_until, perfect_link, play_numbered, play_plain }
import ./schedule { is_read_before }

test "packets that never come are played as silence, and reported" {
  (lost, last_block, last_frame) = each((1, 2815, 147), (100, 2861, 563))
  var silenced = perfect_link(62s)
  for edit delivery in silenced[6000..6000 + lost] { delivery.content = :silence }

  outcome = play_numbered(link_without(lost, 64s))
  expect outcome.writes.is_empty() and outcome.reads == patched_until(last_block, last_frame)
  expect bits_of(outcome.output) == bits_of(play_plain(silenced))
  outcome.expect_ridden_out(missing: 480 * lost, discarded: 0)
}

test "a gap that's within a longer holdover is patched, and the stream stays settled" {
  (holdover_time, lost, last_block, last_frame) = each((5s, 300, 2955, 307), (2s, 200, 2908, 435))
  outcome = play_numbered(link_without(lost, 70s), holdover_time)
  expect outcome.writes.is_empty() and outcome.reads == patched_until(last_block, last_frame)
  outcome.expect_ridden_out(missing: 480 * lost, discarded: 0)
}

test "a gap that's past a longer holdover is an underrun, and the stream settles again" {
  outcome = play_numbered(link_without(203, 103s), holdover_time: 2s)
  expect outcome.writes.is_empty()
  expect outcome.reads == patched_until(2907, 1023) + [(2908, :underrun(0)), (2909, :starting(837))]
  expect outcome.timeline.missing == 95_595 and outcome.timeline.underruns == 1
  expect not outcome.stayed_settled and outcome.timeline.is_settled() and outcome.stayed_aligned
}

test "with no holdover, a gap that has later samples waiting behind it is still patched" {
  outcome = play_numbered(link_without(1, 64s), holdover_time: 0s)
  expect outcome.writes.is_empty() and outcome.reads == patched_until(2815, 147)
  outcome.expect_ridden_out(missing: 480, discarded: 0)
}

test "with no holdover, any other gap is an underrun" {
  outcome = play_numbered(link_without(10, 64s), holdover_time: 0s)
  expect outcome.reads == [
    (2814, :underrun(677)),
    (2815, :underrun(0)),
    (2816, :underrun(0)),
    (2817, :underrun(0)),
    (2818, :starting(1024)),
    (2819, :starting(357)),
  ]

  expect outcome.timeline.missing == 0 and outcome.timeline.discarded == 677
}

test "a plain stream ignores the holdover" {
  var chosen = Stream.new(Settings { holdover_time: 5s }), usual = Stream.new()
  var block = [F32(9); 1024], expected = [F32(9); 1024]
  for delivery in link_without(10, 64s) {
    while is_read_before(usual.timeline.frames_read, delivery.at) {
      expect chosen.read(edit block) == usual.read(edit expected)
        and bits_of(block) == bits_of(expected)
    }

    samples = delivery.content.samples()
    expect chosen.write(samples, delivery.stamp) == usual.write(samples, delivery.stamp)
  }

  expect chosen.timeline == usual.timeline and usual.timeline.underruns > 0
}
