// Numbered packets that are held up, or come out of order.

import ../core/bits { bits_of }
import ./playback {
  Content, Delivery, compared_from, patched_until, perfect_link, play_numbered, play_plain,
}
import ./replay { stale_packets, with_holdover }

test "a packet that's out of order is heard in its place, and a repeat isn't heard at all" {
  var link = perfect_link(64s)
  link[6000].at = 60.025s
  link.push(Delivery { at: 60.026s, stamp: 70s, number: 480 * 6000, content: :nans })

  outcome = play_numbered(link)
  expect outcome.writes == stale_packets(6000, 1) and outcome.reads.is_empty()
  expect bits_of(outcome.output) == bits_of(play_plain(perfect_link(62s)))
  outcome.expect_ridden_out(missing: 0, discarded: 480)
}

test "of a packet that's held up, the samples that no frame has used are heard in their places" {
  var link = perfect_link(64s)
  link[6000].at = 60.045s

  outcome = play_numbered(link)
  expect outcome.writes == [(480 * 6000, :stale(363))] and outcome.reads == patched_until(2815, 30)
  outcome.expect_ridden_out(missing: 363, discarded: 363)

  start = 480 * 6000 + 2213 - compared_from
  expect outcome.output[start..start + 480] == [F32(0); 363] + Content.sound(6000).samples()[363..]
}

test "a backlog loses only what frames have used, and causes no fault" {
  var link = perfect_link(64s)
  for edit delivery in link[6000..6016] { delivery.at = 60.17s }

  outcome = play_numbered(link)
  expect outcome.writes == stale_packets(6000, 13) + [(480 * 6013, :stale(267))]
  expect outcome.reads == patched_until(2821, 30)
  outcome.expect_ridden_out(missing: 6507, discarded: 6507)
}

test "a backlog of three seconds doesn't end a run" {
  var replay = with_holdover(120s)
  for k in 0..12_000 {
    if k == 6000 { replay.read_until(63_005ms) }
    replay.write(480, 10ms * (k + 1), 480 * k)
  }

  expect replay.timeline.overruns == 0 and replay.timeline.underruns == 0
  expect replay.timeline.discarded == 142_699 and replay.is_settled_by(41s)
}

test "packets that were overtaken by a run's first aren't misnumbered" {
  var replay = with_holdover(4s)
  for k in [2, 1, 0] { replay.write(480, 10ms * (k + 1), 480 * k) }
  replay.read_until(4s)
  expect replay.timeline.discarded == 960 and replay.timeline.underruns == 0
}
