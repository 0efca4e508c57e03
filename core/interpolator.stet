// Works out the signal between its samples, with a Kaiser-windowed sinc of 32 taps.
//
// The taps are tabulated for 256 evenly spaced fractions, and blended in a straight line between
// those. Up to 0.4 of the sample rate, the error is at least 89.9 dB below the signal.

import math { pi }

import ./position { Fraction, Step, fraction_bits, max_frames, one }

// A frame needs this many samples from before the one that the position is on, and after it.
pub const history = 15
pub const lookahead = 16
pub const taps = history + 1 + lookahead

// This balances the window's ripple against the width of the band that's kept flat.
const kaiser_beta = 10.0

const phase_bits = 8
const phase_count = 1 << phase_bits
const blend_bits = fraction_bits - phase_bits
const phase_width = 1 << blend_bits

// A frame is added up in this many strands, each of every eighth tap. That fixes the order of its
// additions, and so its last bits.
const strands = 8

// A row is a vector, with a lane for each of this many frames.
const row_size = 16

// Fewer frames than this are quicker to work out singly.
const fewest_for_row = 6

// So is a whole block, if its step is further than this from one sample. That's about 650 ppm.
const most_slip_for_rows = phase_width / fewest_for_row

type Row = [F32; row_size]

// The taps at one fraction, and how much each changes for every 2^-32 of a sample after it.
type Phase { weights: [F32; taps], slopes: [F32; taps] }

const phases: [Phase; phase_count] = tabulate_phases()

fn tabulate_phases() -> [Phase; phase_count] {
  var all = [Phase { weights: [0.0; taps], slopes: [0.0; taps] }; phase_count]
  for index, edit phase in all {
    for tap in 0..taps {
      distance = F64(tap - history) - F64(index) / F64(phase_count)
      weight = windowed_sinc(distance)
      next_weight = windowed_sinc(distance - 1.0 / F64(phase_count))
      phase.weights[tap] = F32(weight)
      phase.slopes[tap] = F32((next_weight - weight) / F64(phase_width))
    }
  }

  all
}

// The weight of a sample that's this far from the position.
fn windowed_sinc(distance: F64) -> F64 {
  // These are exact, so that a position that's on a sample gives that very sample.
  if distance == 0.0 { return 1.0 }
  if distance == distance.round() { return 0.0 }

  edge = distance / F64(lookahead)
  window = bessel_i0(kaiser_beta * (1.0 - edge * edge).sqrt()) / bessel_i0(kaiser_beta)
  window * (pi * distance).sin() / (pi * distance)
}

// The modified Bessel function of order 0. For x up to 10, the series has converged by term 25.
fn bessel_i0(x: F64) -> F64 {
  var sum = 1.0, term = 1.0
  for k in 1..=25 {
    term *= x * x / F64(4 * k * k)
    sum += term
  }

  sum
}

// The signal at `at` past `input[history]`, in fixed point, down to the order of its additions.
pub spec fn signal_at(input: [F32], at: Int) -> F32? {
  if at < 0 or at / one + taps > input.size { return none }
  filtered(input[at / one..at / one + taps], at % one)
}

// Whether these are the signal at `start`, and at each `step` after that.
pub spec fn is_resampled(frames: [F32], input: [F32], start: Int, step: Int) -> Bool {
  every index, frame in frames {
    identical(some(frame), signal_at(input, start + index * step))
  }
}

// Frames that were resampled from a piece of some input are those of the whole, at that offset.
pub proof fn piece_sounds_the_same(
  frames: [F32],
  piece: [F32],
  whole: [F32],
  offset: Int,
  start: Int,
  step: Int,
) {
  require 0 <= offset <= whole.size - piece.size
  require identical(piece, whole[offset..offset + piece.size])
  require is_resampled(frames, piece, start, step)
  claim is_resampled(frames, whole, offset * one + start, step)
}

spec fn filtered(window: [F32], fraction: Int) -> F32 {
  require window.size == taps, 0 <= fraction < one

  phases[fraction / phase_width].sum(window, F32(i32(fraction % phase_width)))
}

spec fn Phase.sum(self, window: [F32], blend: F32) -> F32 {
  opaque

  require window.size == taps

  @half_sum(0, window, blend) + @half_sum(1, window, blend)
}

// The sum of the even strands, or of the odd ones.
spec fn Phase.half_sum(self, first: Int, window: [F32], blend: F32) -> F32 {
  require 0 <= first < 2, window.size == taps

  (@strand_sum(first, window, blend) + @strand_sum(first + 4, window, blend))
    + (@strand_sum(first + 2, window, blend) + @strand_sum(first + 6, window, blend))
}

spec fn Phase.strand_sum(self, strand: Int, window: [F32], blend: F32) -> F32 {
  require 0 <= strand < strands, window.size == taps

  first = @weight(strand, blend).mul_add(window[strand], 0.0)
  second = @weight(strand + 8, blend).mul_add(window[strand + 8], first)
  third = @weight(strand + 16, blend).mul_add(window[strand + 16], second)
  @weight(strand + 24, blend).mul_add(window[strand + 24], third)
}

// Fills `output` with the signal at evenly spaced positions. The first is `start` past
// `input[history]`. It stops early at a frame that `input` doesn't reach `lookahead` samples
// beyond, and returns how many it filled. It may write over the rest.
pub inline fn resample(input: [F32], start: Fraction, step: Step, edit output: [F32]) -> Size {
  require 1 <= output.size <= max_frames, taps <= input.size
  claim 1 <= result <= output.size
  claim is_resampled(output[..result], input, start, step)

  if output.size < row_size or (step - one).abs() > most_slip_for_rows {
    resample_singly(input, start, step, edit output)
  } else {
    resample_by_rows(input, start, step, edit output)
  }
}

// A step is so near to one sample that a stretch of frames share a phase: 19 of them at 200 ppm,
// and more with less drift. Those are worked out side by side, up to three rows at a time. A row
// that runs past the end of its stretch is wrong from there, and the next stretch writes over that.
simd fn resample_by_rows(input: [F32], start: Fraction, step: Step, edit output: [F32]) -> Size {
  require 1 <= output.size <= max_frames, taps <= input.size
  claim 1 <= result <= output.size
  claim is_resampled(output[..result], input, start, step)

  slip = step - one
  var frame: Size = 0
  while frame < output.size {
    // Whatever a row got wrong is at `frame` or later.
    invariant frame <= output.size and is_resampled(output[..frame], input, start, step)

    at = start + frame * step
    if (at >> fraction_bits) + taps > input.size { break }

    samples = input[at >> fraction_bits..]
    phase = phases[(at >> blend_bits) & (phase_count - 1)]
    offset = at & (phase_width - 1)
    blend = Ramp { offset: i32(offset), slip: i32(slip) }
    stretch = frames_in_phase(offset, slip)
    room = min(output.size - frame, samples.size - (taps - 1))

    // All through a stretch, each frame has the same phase and is one sample further on.
    prove every later in frame..frame + min(min(stretch, room), 3 * row_size) {
      index = later - frame
      value = phase.sum(samples[index..index + taps], blend.at(i32(index)))
      identical(signal_at(input, start + later * step), some(value))
    }

    if stretch >= 2 * row_size and room >= 3 * row_size {
      phase.fill_rows<3>(samples, blend, edit output[frame..])
      frame += min(stretch, 3 * row_size - 1)
    } else if stretch >= row_size and room >= 2 * row_size {
      phase.fill_rows<2>(samples, blend, edit output[frame..])
      frame += min(stretch, 2 * row_size - 1)
    } else if stretch >= fewest_for_row and room >= row_size {
      phase.fill_rows<1>(samples, blend, edit output[frame..])
      frame += min(stretch, row_size - 1)
    } else {
      count = min(stretch, room)
      frame += resample_singly(samples, at & (one - 1), step, edit output[frame..frame + count])
    }
  }

  frame
}

// How far into its phase a stretch's first frame is, and how much further each one after it is.
type Ramp { offset: i32, slip: i32 }
  where 0 <= offset < phase_width and -phase_width < slip < phase_width

// This is added up as integers, since the prover can't tell that floats would be exact too.
inline fn Ramp.at(self, frame: i32) -> F32 {
  require 0 <= frame < 3 * row_size

  F32(@offset + frame * @slip)
}

// Where the frame before is. As `at(frame - 1)` it's compiled to shuffles, which are slower.
inline fn Ramp.before(self, frame: i32) -> F32 {
  require 0 <= frame < 3 * row_size

  F32(@offset - @slip + frame * @slip)
}

// How many frames stay in a phase, if the first is `offset` into it and each moves on by `slip`.
inline fn frames_in_phase(offset: Int, slip: Int) -> Int {
  require 0 <= offset < phase_width, slip.abs() < phase_width
  claim result >= 1
  claim every frame in 0..result { 0 <= offset + frame * slip < phase_width }

  if slip == 0 { return max_frames }
  to_edge = if slip < 0 { offset } else { phase_width - 1 - offset }
  Int(u32(to_edge) / u32(slip.abs())) + 1
}

// Like `resample`, but one frame at a time, with a strand in each lane.
simd fn resample_singly(input: [F32], start: Fraction, step: Step, edit output: [F32]) -> Size {
  require 1 <= output.size <= max_frames, taps <= input.size
  claim 1 <= result <= output.size
  claim is_resampled(output[..result], input, start, step)

  for frame, edit value in output {
    at = start + frame * step
    first = at >> fraction_bits
    if first + taps > input.size { return frame }

    phase = phases[(at >> blend_bits) & (phase_count - 1)]
    value = phase.single_frame(input[first..first + taps], F32(i32(at & (phase_width - 1))))
  }

  output.size
}

inline fn Phase.single_frame(self, samples: [F32], blend: F32) -> F32 {
  require samples.size == taps
  claim identical(result, @sum(samples, blend))

  var sums = [F32(0); strands]
  for turn in 0..taps / strands {
    for strand in 0..strands {
      tap = turn * strands + strand
      sums[strand] = @weight(tap, blend).mul_add(samples[tap], sums[strand])
    }
  }

  var halves = [F32(0); 4], quarters = [F32(0); 4]
  for strand in 0..4 { halves[strand] = sums[strand] + sums[strand + 4] }
  for strand in 0..4 { quarters[strand] = halves[strand] + halves[strand ^ 2] }
  quarters[0] + quarters[1]
}

// Works out n rows of frames, of which the very last is wrong. It has a frame in each lane, and
// adds in the same order as `resample_singly`.
inline fn Phase.fill_rows<n>(self, samples: [F32], blend: Ramp, edit output: [F32]) {
  require n * row_size <= output.size, n * row_size + taps - 1 <= samples.size
  claim every frame in 0..n * row_size - 1 {
    identical(output[frame], @sum(samples[frame..frame + taps], blend.at(i32(frame))))
  }

  first = @two_strands<n>(0, samples, blend).plus(@two_strands<n>(4, samples, blend))
  second = @two_strands<n>(2, samples, blend).plus(@two_strands<n>(6, samples, blend))
  first.plus(second).add_up(edit output)
}

// Sums of even strands, and of odd ones. The odd ones are one lane later, since a frame's odd tap
// is on the same sample as the next frame's even tap. That halves the loads of samples.
type Sums<n> { even: [Row; n], odd: [Row; n] }

spec fn Sums.even_at(self, frame: Int) -> F32 {
  require 0 <= frame < n * row_size - 1

  @even[frame / row_size][frame % row_size]
}

spec fn Sums.odd_at(self, frame: Int) -> F32 {
  require 0 <= frame < n * row_size - 1

  @odd[(frame + 1) / row_size][(frame + 1) % row_size]
}

inline fn Sums.add_up(self, edit output: [F32]) {
  require n * row_size <= output.size
  claim every frame in 0..n * row_size - 1 {
    identical(output[frame], @even_at(frame) + @odd_at(frame))
  }

  for row in 0..n {
    var odd: Row = [0.0; row_size]
    for lane in 0..row_size {
      odd[lane] = if lane + 1 < row_size {
        @odd[row][lane + 1]
      } else {
        @odd[min(row + 1, n - 1)][0]
      }
    }

    for lane in 0..row_size { output[row * row_size + lane] = @even[row][lane] + odd[lane] }
  }
}

inline fn Sums.plus(take self, other: Sums<n>) -> Sums<n> {
  claim every frame in 0..n * row_size - 1 {
    identical(result.even_at(frame), (old self).even_at(frame) + other.even_at(frame))
      and identical(result.odd_at(frame), (old self).odd_at(frame) + other.odd_at(frame))
  }

  for row in 0..n {
    for lane in 0..row_size {
      @even[row][lane] += other.even[row][lane]
      @odd[row][lane] += other.odd[row][lane]
    }
  }

  self
}

// Adds up an even strand, and the odd one after it.
inline fn Phase.two_strands<n>(self, strand: Int, samples: [F32], blend: Ramp) -> Sums<n> {
  require 0 <= strand < strands - 1, n * row_size + taps - 1 <= samples.size
  claim every frame in 0..n * row_size - 1 {
    window = samples[frame..frame + taps]
    identical(result.even_at(frame), @strand_sum(strand, window, blend.at(i32(frame))))
      and identical(result.odd_at(frame), @strand_sum(strand + 1, window, blend.at(i32(frame))))
  }

  var even: [Row; n] = [[0.0; row_size]; n], odd: [Row; n] = [[0.0; row_size]; n]
  for turn in 0..taps / strands {
    tap = turn * strands + strand
    for row in 0..n {
      for lane in 0..row_size {
        frame = row * row_size + lane
        sample = samples[frame + tap]
        even[row][lane] = @weight(tap, blend.at(i32(frame))).mul_add(sample, even[row][lane])
        odd[row][lane] = @weight(tap + 1, blend.before(i32(frame))).mul_add(sample, odd[row][lane])
      }
    }
  }

  Sums { even, odd }
}

inline fn Phase.weight(self, tap: Int, blend: F32) -> F32 {
  require 0 <= tap < taps

  @slopes[tap].mul_add(blend, @weights[tap])
}
