// Comparing frames by their bits tells -0 from 0, and lets a NaN equal itself.
pub fn bits_of(frames: [F32]) -> List<u32> { frames.map(frame => frame.bits()) }
