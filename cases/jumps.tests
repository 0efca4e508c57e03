// Jumps in timing, and single stamps that are far out.

import ./exact_run { ExactRun }

test "a jump in timing unsettles it within 2 s, and it settles again once it's aligned" {
  (packet_size, jump) = each((480, 1ms), (480, 400us), (480, -400us), (48, 1ms))
  var run = ExactRun.new(packet_size)
  run.run_until(60s)
  expect run.timeline.is_settled()

  run.next_end += jump
  run.run_until(62s)
  expect not run.timeline.is_settled()

  run.forget()
  run.run_until(110s)
  expect run.timeline.is_settled()
  run.run_until(150s)
  expect run.stayed_aligned()
}

test "after a jump in timing while it's settling, it doesn't say that it's settled too soon" {
  var run = ExactRun.new()
  run.run_until(35s)
  run.next_end += 1ms
  run.run_until(85s)
  expect run.timeline.is_settled()
  run.run_until(120s)
  expect run.stayed_aligned()
}

test "one stamp that's 1 ms late leaves it settled, and one that's 100 ms late doesn't fool it" {
  lateness = each(1ms, 100ms)
  var run = ExactRun.new()
  run.run_until(60s - 1us)
  run.forget()
  expect run.write(lateness) == :stored
  run.run_until(110s)
  expect run.timeline.is_settled() and run.stayed_aligned()
  if lateness == 1ms { expect not run.was_unsettled }
}
