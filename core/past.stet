// What a numbered stream remembers of the runs that have ended, so as not to play a repeat again.
//
// A number alone can't show that a packet is a repeat, since the count may have started again. But
// a new count has new stamps. So a packet is *old* if its stamp is from before the last fault, and
// its *old samples* are those whose numbers an ended run may have played.
//
// A stamp is *wild* if it's too far ahead to believe. If it made all earlier ones old, no stamp
// would be new until its time came. So it's kept apart, and only the last one is remembered.

// The earliest stamp that there can be.
pub const long_ago = -(1 << 60) * 1us

// The stamps of the packets that a run has kept: the latest that wasn't wild, and the last that
// was.
pub data KeptStamps { latest: Duration = long_ago, wild: Duration? = none }

pub inline fn KeptStamps.add(edit self, stamp: Duration, is_wild: Bool) {
  if is_wild { @wild = stamp } else { @latest = max(@latest, stamp) }
}

pub data Past {
  // No frame of an ended run used this number, or any higher.
  played_end: Int = 0,

  // Every stamp up to this one is old. It's the latest that an ended run kept, or the latest that
  // was overdue at the last fault, whichever is later.
  old_until: Duration = long_ago,

  // The last wild stamp that an ended run kept, which is old too.
  wild: Duration? = none,
} where 0 <= played_end <= 1 << 58

pub fn Past.is_old(self, stamp: Duration) -> Bool { stamp <= @old_until or @wild == stamp }

// How many old samples a packet has. They're always its first.
pub inline fn Past.old_samples(self, size: Size, stamp: Duration, number: Size) -> Size {
  claim result == 0 or (@is_old(stamp) and number + result <= @played_end)

  if number < @played_end and @is_old(stamp) { min(@played_end - number, size) } else { 0 }
}

// Takes in a run that kept these stamps, and whose frames used the numbers before `played_end`.
pub fn Past.add_run(edit self, played_end: Int, stamps: KeptStamps) {
  proved require played_end <= 1 << 58

  @played_end = max(@played_end, played_end)
  @old_until = max(@old_until, stamps.latest)
  if stamps.wild is not none { @wild = stamps.wild }
}

// Takes in a fault. A packet that was overdue by then is old, whether or not it has come.
pub fn Past.add_fault(edit self, latest_overdue: Duration) {
  @old_until = max(@old_until, latest_overdue)
}
