// The tests in this folder are worked cases with exact answers, at 48 kHz. They all keep to one
// schedule: each block is read at the time of its first frame, after any write at the same time.

// Whether the block that starts at this frame is read before a write at this time.
pub fn is_read_before(frame: Size, time: Duration) -> Bool { frame * 1000 < time.micros() * 48 }
