type SmallSize = Int where 1 <= it <= 9

test "a ring holds the end of a plain list" (size: SmallSize, extra: u8, pushes: List<u8>) {
  overlap = Int(extra) % (size + 1)
  var ring = Ring.new(size, overlap), model = List.filled(size, F32(0))
  for push in pushes {
    samples = List.filled_by(Int(push) % (size + 1), index => F32(model.size + index))
    ring.push(samples)
    model.extend(samples)
    for count in 0..=size {
      first = ring.newest(count)
      expect first.size >= min(count, overlap + 1)
      expect first + ring.newest(count - first.size) == model.last_items(count)
    }
  }
}
