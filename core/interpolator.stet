// Works out the signal between its samples, with a Kaiser-windowed sinc of 32 taps.
//
// The taps are tabulated for 256 evenly spaced fractions, and blended in a straight line between
// those. Up to 0.4 of the sample rate, the error is at least 90 dB below the signal.

import math { pi }

import ./position { Fraction, Step, fraction_bits, max_frames, one }

// A frame needs this many samples from before the one that the position is on, and after it.
pub const history = 15
pub const lookahead = 16
pub const taps = history + 1 + lookahead

// This balances the window's ripple against the width of the band that's kept flat.
const kaiser_beta = 10.0

const phase_bits = 8
const phase_count = 1 << phase_bits
const blend_bits = fraction_bits - phase_bits

const lanes = 8

// The taps at one fraction, and how much each has changed by the next.
type Phase { weights: [F32; taps], slopes: [F32; taps] }

const phases: [Phase; phase_count] = tabulate_phases()

fn tabulate_phases() -> [Phase; phase_count] {
  var all = [Phase { weights: [0.0; taps], slopes: [0.0; taps] }; phase_count]
  for index, edit phase in all {
    for tap in 0..taps {
      distance = F64(tap - history) - F64(index) / F64(phase_count)
      weight = windowed_sinc(distance)
      phase.weights[tap] = F32(weight)
      phase.slopes[tap] = F32(windowed_sinc(distance - 1.0 / F64(phase_count)) - weight)
    }
  }

  all
}

// The weight of a sample that's this far from the position.
fn windowed_sinc(distance: F64) -> F64 {
  // These are exact, so that a position that's on a sample gives that very sample.
  if distance == 0.0 { return 1.0 }
  if distance == distance.round() { return 0.0 }

  edge = distance / F64(lookahead)
  window = bessel_i0(kaiser_beta * (1.0 - edge * edge).sqrt()) / bessel_i0(kaiser_beta)
  window * (pi * distance).sin() / (pi * distance)
}

// The modified Bessel function of order 0. For x up to 10, the series has converged by term 25.
fn bessel_i0(x: F64) -> F64 {
  var sum = 1.0, term = 1.0
  for k in 1..=25 {
    term *= x * x / F64(4 * k * k)
    sum += term
  }

  sum
}

// Fills `output` with the signal at evenly spaced positions. The first is `start` past
// `input[history]`, and `input` has to reach `lookahead` samples beyond the last.
pub simd fn resample(input: [F32], start: Fraction, step: Step, edit output: [F32]) {
  require 1 <= output.size <= max_frames
  require (start + (output.size - 1) * step) / one + taps <= input.size

  for frame, edit value in output {
    at = start + frame * step
    samples = input[at >> fraction_bits..(at >> fraction_bits) + taps]
    phase = phases[(at >> blend_bits) & (phase_count - 1)]
    blend = F32(i32(at & ((1 << blend_bits) - 1))) / F32(1 << blend_bits)

    var sums = [F32(0); lanes]
    for row in 0..taps / lanes {
      for lane in 0..lanes {
        tap = row * lanes + lane
        weight = phase.slopes[tap].mul_add(blend, phase.weights[tap])
        sums[lane] = weight.mul_add(samples[tap], sums[lane])
      }
    }

    var halves = [F32(0); lanes / 2]
    for lane in 0..lanes / 2 { halves[lane] = sums[lane] + sums[lane + lanes / 2] }
    value = (halves[0] + halves[2]) + (halves[1] + halves[3])
  }
}
