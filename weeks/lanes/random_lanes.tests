test "each lane gives its own generator's numbers" (seed: u32, masks: List<Mask>) {
  var rngs = map_lanes([0, 1, 2, 3], index => random.stream(seed, index))
  var lanes = RngLanes.new(rngs)
  for is_chosen in masks {
    numbers = lanes.within(0.005, is_chosen)
    for lane, edit rng in rngs {
      if is_chosen[lane] { expect numbers[lane] == 0.005 * (2.0 * rng.float() - 1.0) }
      expect lanes.outcome(lane).stand_in() == rng.stand_in()
    }
  }
}
