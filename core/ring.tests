type SmallSize = Int where 1 <= it <= 9
type Change = push(u8) | push_silence(u8) | overwrite(u8, u8)

test "a ring holds the end of a list" (size: SmallSize, extra: u8, changes: List<Change>) {
  overlap = Int(extra) % (size + 1)
  var ring = Ring.new(size, overlap), model = List.filled(size, F32(0))
  for turn, change in changes {
    fresh = List.filled_by(size, index => F32(turn * size + index + 1))
    match change {
      :push(amount) => {
        samples = fresh[..Int(amount) % (size + 1)]
        ring.push(samples)
        model.extend(samples)
      }
      :push_silence(amount) => {
        ring.push_silence(Int(amount) % (size + 1))
        model.grow_by(Int(amount) % (size + 1), 0.0)
      }
      :overwrite(back, amount) => {
        count = Int(back) % (size + 1)
        samples = fresh[..Int(amount) % (count + 1)]
        ring.overwrite(count, samples)
        for index, sample in samples { model[model.size - count + index] = sample }
      }
    }

    for count in 0..=size {
      first = ring.newest(count)
      expect first.size >= min(count, overlap + 1)
      expect first + ring.newest(count - first.size) == model.last_items(count)
    }
  }
}
