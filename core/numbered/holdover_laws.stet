// Proves that the choice of holdover decides when a numbered timeline underruns, and nothing else.

part of numbered_timeline

spec fn NumberedTimeline.is_same_but_for_holdover(self, other: NumberedTimeline) -> Bool {
  identical(self, NumberedTimeline { ..other, holdover: @holdover })
}

pub proof fn a_start_ignores_the_holdover(settings: Settings, holdover_time: HoldoverTime?) {
  spec other = Settings { ..settings, holdover_time }

  claim other.delay_frames() == settings.delay_frames() and other.capacity() == settings.capacity()
  claim other.settle_time() == settings.settle_time() and other.tolerance() == settings.tolerance()
  claim identical(Timeline.new(other), Timeline.new(settings))
  claim NumberedTimeline.new(other).is_same_but_for_holdover(NumberedTimeline.new(settings))
}

pub fn a_write_ignores_the_holdover(
  take a: NumberedTimeline,
  take b: NumberedTimeline,
  size: Size,
  stamp: Duration,
  number: Size,
) -> ProofOnly<Bool> {
  proved require a.is_same_but_for_holdover(b)
  claim result

  (from_a, from_b) = (a.write(size, stamp, number), b.write(size, stamp, number))
  proof_only(from_a == from_b and a.is_same_but_for_holdover(b))
}

// Two reads can only differ if the one with the shorter holdover underruns, and the other doesn't.
pub fn a_read_ignores_the_holdover(
  take a: NumberedTimeline,
  take b: NumberedTimeline,
) -> ProofOnly<Bool> {
  proved require a.is_same_but_for_holdover(b) and a.holdover <= b.holdover
  claim result

  (from_a, from_b) = (a.read(), b.read())
  proof_only(
    (from_a is :underrun(_) and from_b is not :underrun(_))
      or (from_a == from_b and a.is_same_but_for_holdover(b)),
  )
}
