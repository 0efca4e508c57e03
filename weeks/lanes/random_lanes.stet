// Several of `random`'s generators side by side. Each lane gives the numbers that its own would,
// and `within` follows `Hydrophone.uniform`.

import random { Rng }

import ./lanes { Lane, Lanes, Mask, lane_count, map_lanes }

const bits_of_one = F64(1).bits()

type Words = [u64; lane_count]

// The four words of xoshiro256**'s state.
pub type RngLanes { a: Words, b: Words, c: Words, d: Words }

pub fn RngLanes.new(rngs: [Rng; lane_count]) -> RngLanes {
  states = map_lanes(rngs, rng => rng.stand_in())
  RngLanes {
    a: map_lanes(states, state => state.0),
    b: map_lanes(states, state => state.1),
    c: map_lanes(states, state => state.2),
    d: map_lanes(states, state => state.3),
  }
}

pub fn RngLanes.outcome(self, lane: Lane) -> Rng {
  Rng.from_stand_in((@a[lane], @b[lane], @c[lane], @d[lane]))
    else panic("a generator's state never becomes all zeros")
}

// Returns numbers from `-limit` to `limit`. Only the chosen lanes' generators move on.
pub inline fn RngLanes.within(edit self, limit: F64, is_chosen: Mask) -> Lanes {
  var numbers = [0.0; lane_count]
  for lane in 0..lane_count {
    (a, b, c, d) = (@a[lane], @b[lane], @c[lane], @d[lane])
    rotated = (b +% (b <<% 2)).rotate_left(7)
    bits = rotated +% (rotated <<% 3)

    // The top bit picks the half of the range, and the next 52 a place in it. Vectors are slow to
    // convert an Int, so those go straight into a float from 1 to 2.
    place = F64.from_bits((bits >> 11) | bits_of_one)
    numbers[lane] = place.mul_add(limit, if Int.wrap(bits) < 0 { -limit } else { -2.0 * limit })

    @a[lane] = if is_chosen[lane] { a ^ d ^ b } else { a }
    @b[lane] = if is_chosen[lane] { b ^ c ^ a } else { b }
    @c[lane] = if is_chosen[lane] { c ^ a ^ (b <<% 17) } else { c }
    @d[lane] = if is_chosen[lane] { (d ^ b).rotate_left(45) } else { d }
  }

  numbers
}
