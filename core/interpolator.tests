import math { tau }
import random

import ./position { max_correction }

// The plain version has no table and no vectors. It works out each weight in full, in F64.
fn plain_value(input: [F32], at: F64) -> F64 {
  var sum = 0.0
  for index, sample in input {
    distance = F64(index - 15) - at
    if distance.abs() < 16.0 { sum += F64(sample) * windowed_sinc(distance) }
  }

  sum
}

fn noise(seed: u16, size: Size) -> List<F32> {
  var rng = random.new(seed)
  List.filled_by(size, _ => F32(2.0 * rng.float() - 1.0))
}

expect bessel_i0(0.0) == 1.0
expect bessel_i0(10.0).is_near(2815.716628466254, 1e-9)

test "a position that's on a sample gives that sample" (seed: u16) {
  input = noise(seed, 40 + taps - 1)
  var output = List.filled(40, F32(0))
  resample(input, 0, one, edit output)
  expect output == input[history..history + 40]
}

test "it agrees with the plain version" (seed: u16, start: Fraction, step: Step) {
  input = noise(seed, 20 + taps)
  var output = List.filled(20, F32(0))
  resample(input, start, step, edit output)
  for frame, value in output {
    expect F64(value).is_near(plain_value(input, F64(start + frame * step) / F64(one)), 2e-5)
  }
}

// In 1,100 frames the position goes through every fraction, and on to the next sample.
test "a tone of up to 0.4 of the sample rate is right to 90 dB" {
  radians = tau * F64(each(0..=40)) / 100.0
  step = one + each(-max_correction, max_correction)
  input = List.filled_by(1140, index => F32((radians * F64(index - history) + 1.0).sin()))
  var output = List.filled(1100, F32(0))
  resample(input, 0, step, edit output)
  for frame, value in output {
    expect F64(value).is_near((radians * F64(frame * step) / F64(one) + 1.0).sin(), 3.16e-5)
  }
}
