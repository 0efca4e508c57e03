// What a numbered stream remembers of the runs that have ended, so as not to play a repeat again.
//
// A number alone can't show that a packet is a repeat, since the count may have started again. But
// a new count has new stamps.

// The earliest stamp that there can be.
pub const long_ago = -(1 << 60) * 1us

// Stamps of packets that were kept: any up to `latest`, and perhaps one that's wild. A wild one is
// too far ahead to believe. If it counted as the latest, no stamp would be new until its time came.
pub data Stamps { latest: Duration = long_ago, wild: Duration? = none }

pub inline fn Stamps.add(edit self, stamp: Duration, is_wild: Bool) {
  if is_wild { @wild = stamp } else { @latest = max(@latest, stamp) }
}

pub data Past {
  // No frame of an ended run used this number, or any higher.
  played_end: Int = 0,

  stamps: Stamps = Stamps {},
} where 0 <= played_end <= 1 << 58

// Whether a packet with this stamp is from before the last fault.
pub fn Past.includes(self, stamp: Duration) -> Bool {
  stamp <= @stamps.latest or @stamps.wild == stamp
}

// How many of a packet's first samples may have been played already.
pub inline fn Past.played_of(self, size: Size, stamp: Duration, number: Size) -> Size {
  claim result == 0 or (@includes(stamp) and number + result <= @played_end)

  if number < @played_end and @includes(stamp) { min(@played_end - number, size) } else { 0 }
}

// Takes in a run that kept these stamps, and whose frames used the numbers before `played_end`.
pub fn Past.add_run(edit self, played_end: Int, stamps: Stamps) {
  proved require played_end <= 1 << 58

  @played_end = max(@played_end, played_end)
  @stamps.latest = max(@stamps.latest, stamps.latest)
  if stamps.wild is not none { @stamps.wild = stamps.wild }
}
