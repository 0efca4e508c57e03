// A ring that remembers the last samples that it was given.
//
// Its first few slots are repeated after its last. That makes any short run of samples a single
// slice, so the interpolator never has to test for the end of the ring within a frame.

// The next sample goes in at `head`.
pub type Ring { pub readonly size: Size, pub readonly overlap: Size, slots: List<F32>, head: Size }
  where slots.size == size + overlap and head < size and overlap <= size
  claim every at in 0..@overlap { identical(@slots[at], @slots[at + @size]) }

// The sample that was pushed this many before the last.
pub spec fn Ring.recent(self, age: Int) -> F32? {
  if age < 0 or age >= @size {
    none
  } else if age < @head {
    @slots[@head - 1 - age]
  } else {
    @slots[@head + @size - 1 - age]
  }
}

// The last `count` samples that were pushed, oldest first, in one piece.
pub spec fn Ring.last(self, count: Int) -> [F32] {
  require 0 <= count <= @size
  claim result.size == count
  claim every at in 0..count { identical(some(result[at]), @recent(count - 1 - at)) }

  (@slots[@head..@size] + @slots[..@head])[@size - count..]
}

// Returns a ring that's full of silence.
pub fn Ring.new(size: Size, overlap: Size) -> Ring {
  require 1 <= size <= 1 << 40, overlap <= size
  claim result.size == size and result.overlap == overlap

  Ring { size, overlap, slots: List.filled(size + overlap, F32(0)), head: 0 }
}

// Adds samples, and forgets as many of the oldest.
pub fn Ring.push(edit self, samples: [F32]) {
  require samples.size <= @size
  claim @size == old @size and @overlap == old @overlap
  claim every age in 0..samples.size {
    identical(@recent(age), some(samples[samples.size - 1 - age]))
  }

  claim every age in samples.size..@size {
    identical(@recent(age), (old self).recent(age - samples.size))
  }

  end = @head + samples.size
  if end <= @size {
    @slots[@head..end].copy_from(samples)
  } else {
    @slots[@head..@size].copy_from(samples[..@size - @head])
    @slots[..end - @size].copy_from(samples[@size - @head..])
  }

  if @head < @overlap or end > @size { @slots.copy_items(0, @size, @overlap) }
  @head = if end < @size { end } else { end - @size }
}

// Adds this many samples of silence, and forgets as many of the oldest.
pub fn Ring.push_silence(edit self, count: Size) {
  require count <= @size
  claim @size == old @size and @overlap == old @overlap
  claim every age in 0..@size {
    identical(@recent(age), if age < count { some(F32(0)) } else { (old self).recent(age - count) })
  }

  end = @head + count
  @slots[@head..min(end, @size)].fill(0.0)
  if end > @size { @slots[..end - @size].fill(0.0) }
  @slots.copy_items(0, @size, @overlap)
  @head = if end < @size { end } else { end - @size }
}

// Writes over the first of the last `count` samples that were pushed.
pub fn Ring.overwrite(edit self, count: Size, samples: [F32]) {
  require samples.size <= count <= @size
  claim @size == old @size and @overlap == old @overlap
  claim every age in 0..@size {
    index = count - 1 - age
    identical(
      @recent(age),
      if 0 <= index < samples.size { some(samples[index]) } else { (old self).recent(age) },
    )
  }

  start = if count <= @head { @head - count } else { @head + @size - count }
  before_end = min(samples.size, @size - start)
  @slots[start..start + before_end].copy_from(samples[..before_end])
  @slots[..samples.size - before_end].copy_from(samples[before_end..])
  @slots.copy_items(0, @size, @overlap)
}

// Returns the last `count` samples that were pushed, oldest first. If they go around the end of the
// ring it may return just the first of them, but always more than `overlap`.
pub fn Ring.newest(self, count: Size) -> [F32] {
  require count <= @size
  claim min(count, @overlap + 1) <= result.size <= count
  claim every at in 0..result.size { identical(some(result[at]), @recent(count - 1 - at)) }

  start = if count <= @head { @head - count } else { @head + @size - count }
  @slots[start..min(start + count, @slots.size)]
}
