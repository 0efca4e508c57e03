// Positions in the input, in fixed point with 32 bits after the point. Moving one is integer
// addition, so it comes to the same place however its moves are grouped, and never gathers error.

pub const fraction_bits = 32

// One whole sample.
pub const one = 1 << fraction_bits

// A step is never more than 1,000 ppm from one sample, which changes pitch by under 2 cents.
pub const max_correction = one / 1000

// How far a position is past a whole sample.
pub type Fraction = Int where 0 <= it < one

// How far the position moves for each frame of output.
pub type Step = Int where one - max_correction <= it <= one + max_correction

// The most frames that one move covers, which keeps the arithmetic well inside an Int.
pub const max_frames = 1 << 24

pub type FrameCount = Int where 0 <= it <= max_frames

// Returns the whole samples that are passed in that many frames, and the fraction that's left.
pub fn advance(from: Fraction, step: Step, frames: FrameCount) -> (Size, Fraction) {
  claim result.0 * one + result.1 == from + frames * step

  end = from + frames * step
  (end >> fraction_bits, end & (one - 1))
}

// Returns the step that's nearest to 1 + correction samples, within the range of a Step.
pub fn step_for(correction: F64) -> Step {
  one + (correction * F64(one)).round_half_even().to_int_clamped(-max_correction, max_correction)
}

// Returns `step_for(correction)` in samples, for a correction that's within a Step's range. It's
// far quicker than converting to an Int and back.
pub inline fn ratio_for(correction: F64) -> F64 { (correction + rounder) - (rounder - 1.0) }

// The last bit of an F64 this large is worth 2^-32, so adding it rounds a number to fixed point.
const rounder = 1.5 * F64(1 << (52 - fraction_bits))

// Converts a fixed-point distance to samples.
pub fn in_samples(distance: Int) -> F64 { F64(distance) / F64(one) }
