// Numbers for several streams side by side, which a `simd fn` keeps in one vector.

pub const lane_count = 4

pub type Lane = Int where 0 <= it < lane_count
pub type Lanes = [F64; lane_count]

// Which lanes a step is for.
pub type Mask = [Bool; lane_count]

pub inline fn map_lanes<T, U: Plain>(items: [T; lane_count], f: fn(T) -> U) -> [U; lane_count] {
  [f(items[0]), f(items[1]), f(items[2]), f(items[3])]
}

// These take one instruction, since unlike `min` and `max` they don't look for a NaN or for -0.
pub inline fn lesser(new: F64, so_far: F64) -> F64 {
  if new < so_far { new } else { so_far }
}

pub inline fn greater(new: F64, so_far: F64) -> F64 {
  if new > so_far { new } else { so_far }
}
