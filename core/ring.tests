type SmallSize = Int where 1 <= it <= 9

test "a ring holds the end of a plain list" (size: SmallSize, pushes: List<u8>) {
  var ring = Ring.new(size), model = List.filled(size, F32(0))
  for push in pushes {
    samples = List.filled_by(Int(push) % (size + 1), index => F32(model.size + index))
    ring.push(samples)
    model.extend(samples)
    for count in 0..=size { expect ring.newest(count) == model.last_items(count) }
  }
}
