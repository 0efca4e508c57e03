// Numbers for several streams side by side, which a `simd fn` keeps in one vector.

pub const lane_count = 4

pub type Lane = Int where 0 <= it < lane_count
pub type Lanes = [F64; lane_count]

// Which lanes a step is for.
pub type Mask = [Bool; lane_count]

pub inline fn map_lanes<T, U: Plain>(items: [T; lane_count], f: fn(T) -> U) -> [U; lane_count] {
  [f(items[0]), f(items[1]), f(items[2]), f(items[3])]
}
