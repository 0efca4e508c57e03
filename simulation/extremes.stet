// Keeps the least or the greatest of many numbers.
//
// These take one instruction, since unlike `min` and `max` they don't look for a NaN or for -0.

pub inline fn lesser(new: F64, so_far: F64) -> F64 {
  if new < so_far { new } else { so_far }
}

pub inline fn greater(new: F64, so_far: F64) -> F64 {
  if new > so_far { new } else { so_far }
}
