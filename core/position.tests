expect advance(0, one, 10) == (10, 0)
expect advance(0, one - 1, 10) == (9, one - 10)
expect advance(one - 10, one + 1, 10) == (11, 0)
expect advance(123, one + 1000, 0) == (0, 123)

expect step_for(0.0) == one
expect step_for(0.0001) == one + 429_497
expect step_for(-0.0001) == one - 429_497
expect step_for(0.5) == one + max_correction
expect step_for(-0.5) == one - max_correction

test "many short moves end where one long one does" (start: Fraction, step: Step, moves: List<u8>) {
  var whole = 0, fraction = start, frames = 0
  for move in moves {
    (passed, left) = advance(fraction, step, move)
    whole += passed
    fraction = left
    frames += move
  }

  expect (whole, fraction) == advance(start, step, frames)
}

test "the smallest correction adds up to exactly one sample in 2^32 frames" {
  var whole = 0, fraction: Fraction = 0
  for _ in 0..one / max_frames {
    (passed, left) = advance(fraction, one + 1, max_frames)
    whole += passed
    fraction = left
  }

  expect whole == one + 1 and fraction == 0
}

type Correction = Int where -max_correction < it < max_correction

test "a ratio is rounded just as a step is, even at a tie" (whole: Correction) {
  correction = (F64(whole) + each(-0.5, -0.499_999, 0.0, 1e-300, 0.5, 0.500_001)) / F64(one)
  expect ratio_for(correction) == in_samples(step_for(correction))
}
