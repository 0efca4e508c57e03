// Counts that start again, and numbers that are far too high.

import ../driftbuffer { NumberedReadReport }
import ./playback { patched_until, perfect_link, play_numbered }
import ./replay { Replay, patched, stale_packets, with_holdover }

test "when the hydrophone's count starts again, a new run begins after the holdover" {
  var link = perfect_link(102s)
  for edit delivery in link[6000..] { delivery.number -= 480 * 6000 }

  outcome = play_numbered(link)
  expect outcome.writes == stale_packets(0, 103)
  expect outcome.reads == patched_until(2860, 1023) + [(2861, :underrun(0)), (2862, :starting(965))]
  expect outcome.timeline.missing == 47_467 and outcome.timeline.discarded == 49_440
  expect outcome.timeline.underruns == 1 and outcome.timeline.overruns == 0
  expect outcome.timeline.is_settled() and outcome.stayed_aligned
}

test "a shorter holdover gets over a count that starts again sooner" {
  var link = perfect_link(101s)
  for edit delivery in link[6000..] { delivery.number -= 480 * 6000 }

  outcome = play_numbered(link, holdover_time: 250ms)
  expect outcome.writes == stale_packets(0, 28)
  expect outcome.reads == patched_until(2825, 1023) + [(2826, :underrun(0)), (2827, :starting(805))]
  expect outcome.timeline.missing == 11_627 and outcome.timeline.discarded == 13_440
  expect outcome.timeline.is_settled() and outcome.stayed_aligned
}

// Plays for ten minutes with exact stamps. The link gives each packet's number, or none if it never
// comes.
fn play_renumbered(link: fn(Int) -> Int?) -> Replay {
  var replay = with_holdover(120s)
  for k in 0..60_000 {
    if link(k) is some(number) { replay.write(480, 10ms * (k + 1), number) }
  }

  replay
}

test "one number that's far too high costs a long holdover no more than the default one" {
  replay = play_renumbered(k => 480 * k + if k == 6000 { 1 << 30 } else { 0 })
  expect replay.timeline.overruns == 1 and replay.timeline.underruns == 1
  expect replay.timeline.discarded <= 50_661 and replay.is_settled_by(102s)
}

test "a count that starts again costs a long holdover no more than the default one" {
  (restart, settled_by) = each((6000, 102s), (7000, 112s))
  replay = play_renumbered(k => {
    if k < 6000 { 480 * k } else if k < restart { none } else { 480 * (k - restart) }
  })

  expect replay.timeline.overruns == 0 and replay.timeline.underruns > 0
  expect replay.timeline.discarded <= 49_440 and replay.is_settled_by(settled_by)
}

test "the run after a restarted count hasn't been settled, so a long gap ends it" {
  var replay = with_holdover(120s)
  for k in 0..9000 {
    if not (7000 <= k < 8500) { replay.write(480, 10ms * (k + 1), 480 * (k % 6000)) }
  }

  replay.read_through(4218)
  expect replay.writes == stale_packets(0, 103) and replay.reads.has((2861, :underrun(0)))
  expect replay.reads_from(3200)
    == patched((3283, 405), (3751, 1023))
      + List.filled_by(233, index => (3752 + index, NumberedReadReport.underrun(0)))
      + [(3985, :starting(1024)), (3986, :starting(549))]
  expect replay.timeline.underruns == 234 and replay.timeline.overruns == 0
  expect replay.timeline.discarded == 49_440 and replay.timeline.missing == 527_318
}

// Packets stop at 60 s, but for those that come here, each on time.
test "it takes two misnumbered packets to cut a gap short, and a kept one undoes them" {
  var replay = with_holdover(120s)
  replay.play(60s, k => 10ms * (k + 1))
  for _ in 0..2 { replay.write(480, 62s, 0) }
  replay.write(480, 65s, 480 * 6499)
  for stamp in [65.5s, 65.6s] { replay.write(480, stamp, 0) }
  replay.write(480, 65.7s, 480 * 6569)
  replay.read_until(70s)
  expect replay.timeline.underruns == 0

  for stamp in [70s, 75s] { replay.write(480, stamp, 0) }
  expect replay.timeline.underruns == 0 and replay.timeline.read() == :underrun(0)
}
