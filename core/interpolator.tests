import math { tau }
import random

import ./bits { bits_of }
import ./position { max_correction }

// The model has no table and no vectors. It works out each weight in full, in F64.
fn model_value(input: [F32], at: F64) -> F64 {
  var sum = 0.0
  for index, sample in input {
    distance = F64(index - 15) - at
    if distance.abs() < 16.0 { sum += F64(sample) * windowed_sinc(distance) }
  }

  sum
}

fn noise(seed: u16, size: Size) -> List<F32> {
  var rng = random.new(seed)
  List.filled_by(size, _ => F32(2.0 * rng.float() - 1.0))
}

expect bessel_i0(0.0) == 1.0
expect bessel_i0(10.0).is_near(2815.716628466254, 1e-9)

test "a position that's on a sample gives that sample" (seed: u16) {
  input = noise(seed, 40 + taps - 1)
  var output = List.filled(40, F32(0))
  expect resample(input, 0, one, edit output) == output.size
  expect output == input[history..history + 40]
}

test "it agrees with the model" (seed: u16, start: Fraction, step: Step) {
  input = noise(seed, 20 + taps)
  var output = List.filled(20, F32(0))
  expect resample(input, start, step, edit output) == output.size
  for frame, value in output {
    expect F64(value).is_near(model_value(input, F64(start + frame * step) / F64(one)), 2e-5)
  }
}

// In 1,100 frames the position goes through every fraction, and on to the next sample.
fn expect_true_tone(cycles_per_sample: F64, step: Step, limit: F64) {
  radians = tau * cycles_per_sample
  input = List.filled_by(1140, index => F32((radians * F64(index - history) + 1.0).sin()))
  var output = List.filled(1100, F32(0))
  expect resample(input, 0, step, edit output) == output.size
  for frame, value in output {
    expect F64(value).is_near((radians * F64(frame * step) / F64(one) + 1.0).sin(), limit)
  }
}

test "a tone at any hundredth of the sample rate, up to 0.4, is right to 90 dB" {
  expect_true_tone(F64(each(0..=40)) / 100.0, one + each(-max_correction, max_correction), 3.16e-5)
}

test "the worst tones, which are near 0.383 of the sample rate, are right to 89.9 dB" {
  expect_true_tone(F64(each(3700..=4000)) / 10_000.0, one + max_correction, 3.198e-5)
}

// This looks up each frame's phase by itself. `resample` has to give the very same bits.
fn frame_by_frame(input: [F32], start: Fraction, step: Step, size: Size) -> List<F32> {
  List.filled_by(size, frame => {
    at = start + frame * step
    phase = phases[at % one / (one / 256)]
    blend = F32(at % (one / 256)) / F32(one / 256)
    var sums = [F32(0); 8]
    for tap in 0..32 {
      weight = (phase.slopes[tap] * F32(one / 256)).mul_add(blend, phase.weights[tap])
      sums[tap % 8] = weight.mul_add(input[at / one + tap], sums[tap % 8])
    }

    ((sums[0] + sums[4]) + (sums[2] + sums[6])) + ((sums[1] + sums[5]) + (sums[3] + sums[7]))
  })
}

fn expect_same_bits(input: [F32], start: Fraction, step: Step, size: Size) {
  var output = List.filled(size, F32(9))
  expect resample(input, start, step, edit output) == output.size
  expect bits_of(output) == bits_of(frame_by_frame(input, start, step, size))
}

fn samples_needed(start: Fraction, step: Step, size: Size) -> Size {
  (start + (size - 1) * step) / one + taps
}

type OutputSize = Int where 1 <= it <= 200
type SpareSamples = Int where 0 <= it <= 3

test "rows give the same bits as single frames" (seed: u16, size: OutputSize, spare: SpareSamples) {
  var rng = random.new(seed)
  start = rng.below(one)
  step = one + (rng.between(-max_correction, max_correction) >> rng.below(7))
  expect_same_bits(noise(seed, samples_needed(start, step, size) + spare), start, step, size)
}

test "a stretch of any length ends on the right frame, at the edge of a phase or a sample" {
  step = one + each(-1, 1) * phase_width / each(4, 5, 6, 15, 16, 31, 32, 47, 48, 64, 1 << 24, one)
  start = each(0, 20, phase_width - 1, phase_width, one - 20, one - 1)
  expect_same_bits(noise(1, samples_needed(start, step, 100)), start, step, 100)
}

test "an odd sample changes only the frames that it would singly" {
  var input = if each(true, false) { noise(2, 200) } else { List.filled(200, F32(-0.0)) }
  input[each(0, 47, 100, 180, 181, 182)] = each(F32.nan(), F32.infinity(), F32.max_value(), 1e-44)
  expect_same_bits(input, each(0, 12_345), one + each(-400_000, 0, 400_000), 150)
}

test "it stops at the first frame that the input is too short for" (
  start: Fraction,
  step: Step,
  size: OutputSize,
) {
  input = noise(3, size + taps - 1)
  var output = List.filled(250, F32(9))
  count = resample(input, start, step, edit output)
  expect samples_needed(start, step, count) <= input.size < samples_needed(start, step, count + 1)
  expect output[..count] == frame_by_frame(input, start, step, count)
}
