// Several of `random`'s generators side by side. Each lane gives the numbers that its own would.

import arrays
import random { Rng }

import ../core/lanes { Lane, Lanes, Mask, lane_count }

type Words = [u64; lane_count]

// The four words of xoshiro256**'s state.
pub type RngLanes { a: Words, b: Words, c: Words, d: Words }

pub fn RngLanes.new(rngs: [Rng; lane_count]) -> RngLanes {
  states = arrays.map(rngs, rng => rng.stand_in())
  RngLanes {
    a: arrays.map(states, state => state.0),
    b: arrays.map(states, state => state.1),
    c: arrays.map(states, state => state.2),
    d: arrays.map(states, state => state.3),
  }
}

pub fn RngLanes.outcome(self, lane: Lane) -> Rng {
  Rng.from_stand_in((@a[lane], @b[lane], @c[lane], @d[lane]))
    else panic("a generator's state never becomes all zeros")
}

// Returns numbers from `-limit` to `limit`. Only the chosen lanes' generators move on.
pub inline fn RngLanes.within(edit self, limit: F64, is_chosen: Mask) -> Lanes {
  var numbers = [0.0; lane_count]
  for lane in 0..lane_count {
    (a, b, c, d) = (@a[lane], @b[lane], @c[lane], @d[lane])
    rotated = (b +% (b <<% 2)).rotate_left(7)
    bits = rotated +% (rotated <<% 3)
    numbers[lane] = F64(Int(bits >> 11)).mul_add(limit / F64(1 << 52), -limit)

    @a[lane] = if is_chosen[lane] { a ^ d ^ b } else { a }
    @b[lane] = if is_chosen[lane] { b ^ c ^ a } else { b }
    @c[lane] = if is_chosen[lane] { c ^ a ^ (b <<% 17) } else { c }
    @d[lane] = if is_chosen[lane] { (d ^ b).rotate_left(45) } else { d }
  }

  numbers
}
