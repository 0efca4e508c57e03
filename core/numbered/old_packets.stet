// How a numbered timeline keeps up its Past, and the terms for what it claims of old packets.
// past.stet says what *old* and *wild* mean.

part of numbered_timeline

pub inline fn old_samples(
  timeline: NumberedTimeline,
  size: Size,
  stamp: Duration,
  number: Size,
) -> Size {
  timeline.past.old_samples(size, stamp, number)
}

// Notes the stamp of a packet that's added to the run.
inline fn NumberedTimeline.remember_stamp(edit self, stamp: Duration) {
  @stamps.add(stamp, @is_wild(stamp))
}

inline fn NumberedTimeline.is_wild(self, stamp: Duration) -> Bool {
  @design.frames_after(@frames_read, stamp) > F64(@lead_in + @thresholds.wild_lead)
}

// At a fault, makes the run's packets old, and all those that are overdue.
inline fn NumberedTimeline.remember_run(edit self) {
  // A run that never played may have begun with a wild stamp.
  if @used_end > 0 { @past.add_run(@first_number + @used_end, @stamps) }
  @past.add_fault(@design.overdue_at(@frames_read))
}

// Whether a frame of any run may have used this sample of a packet with this stamp.
spec fn NumberedTimeline.has_played(self, number: Int, stamp: Duration) -> Bool {
  (number < @past.played_end and stamp <= @past.old_until)
    or (@used_end > 0 and number < @first_number + @used_end and stamp <= @stamps.latest)
}

spec fn NumberedTimeline.has_kept_nothing_played(
  self,
  before: NumberedTimeline,
  packet: Arrival,
) -> Bool {
  if packet.is_for_run {
    every place in packet.start..packet.end {
      if before.is_open_at(place) {
        not before.has_played(before.first_number + place, packet.stamp)
      }
    }
  } else if packet.size > 0 and @is_running {
    not before.has_played(@first_number, packet.stamp)
  }
}

// Whether the run's stamps still cover those that they did, and the packet's if any of it was kept.
spec fn NumberedTimeline.remembers_stamp_of(
  self,
  before: NumberedTimeline,
  packet: Arrival,
) -> Bool {
  was_kept = @waiting > (if packet.is_for_run or packet.size == 0 { before.waiting } else { 0 })
  (if packet.is_for_run { @stamps.latest >= before.stamps.latest })
    and (if was_kept and not @is_wild(packet.stamp) { packet.stamp <= @stamps.latest })
}

spec fn NumberedTimeline.remembers_all_of(self, before: NumberedTimeline) -> Bool {
  every number: Int {
    every stamp: Duration {
      if before.has_played(number, stamp) { @has_played(number, stamp) }
    }
  }
}

// Whether nothing that's remembered could make a packet with this stamp pass for old, now or
// after a fault.
spec fn NumberedTimeline.is_new(self, stamp: Duration) -> Bool {
  stamp > max(@stamps.latest, @past.old_until) and @stamps.wild != stamp and @past.wild != stamp
}

// Whether each stamp after this one is still new, unless it was overdue.
spec fn NumberedTimeline.leaves_new(self, before: NumberedTimeline, after: Duration) -> Bool {
  every stamp: Duration {
    if before.is_new(stamp) and stamp > max(after, before.design.overdue_at(before.frames_read)) {
      @is_new(stamp)
    }
  }
}

// Whether this stamp, if it was new and not overdue, wasn't old and still isn't.
spec fn NumberedTimeline.spares_new(self, before: NumberedTimeline, stamp: Duration) -> Bool {
  if before.is_new(stamp) and stamp > before.design.overdue_at(before.frames_read) {
    not before.past.is_old(stamp) and not @past.is_old(stamp)
  }
}
