// A ring that remembers the last samples that it was given.
//
// Each sample is stored twice, one lap apart. That makes any run of them a single slice, so the
// interpolator's loop never has to test for the end of the ring.

// The next sample goes in at `head`, and again at `head + size`.
pub type Ring { pub readonly size: Size, slots: List<F32>, head: Size }
  where slots.size == 2 * size and head < size
  claim every at in 0..@size { identical(@slots[at], @slots[at + @size]) }

// The sample that was pushed this many before the last.
pub spec fn Ring.recent(self, age: Int) -> F32? {
  if 0 <= age < @size { @slots[@head + @size - 1 - age] } else { none }
}

// Returns a ring that's full of silence.
pub fn Ring.new(size: Size) -> Ring {
  require 1 <= size <= 1 << 40
  claim result.size == size

  Ring { size, slots: List.filled(2 * size, F32(0)), head: 0 }
}

// Adds samples, and forgets as many of the oldest.
pub fn Ring.push(edit self, samples: [F32]) {
  require samples.size <= @size
  claim @size == old @size
  claim every age in 0..samples.size {
    identical(@recent(age), some(samples[samples.size - 1 - age]))
  }

  claim every age in samples.size..@size {
    identical(@recent(age), (old self).recent(age - samples.size))
  }

  end = @head + samples.size
  before_wrap = min(samples.size, @size - @head)
  @slots[@head..end].copy_from(samples)
  @slots[@head + @size..@head + @size + before_wrap].copy_from(samples[..before_wrap])
  @slots[..samples.size - before_wrap].copy_from(samples[before_wrap..])
  @head = if end < @size { end } else { end - @size }
}

// Returns the last samples that were pushed, oldest first.
pub fn Ring.newest(self, count: Size) -> [F32] {
  require count <= @size
  claim result.size == count
  claim every at in 0..count { identical(some(result[at]), @recent(count - 1 - at)) }

  @slots[@head + @size - count..@head + @size]
}
