// How a numbered timeline takes in a packet.

part of numbered_timeline

// Where a packet goes.
pub type Route =
  // It fits in the run, though any of its samples may be stale.
  | into_run

  // It doesn't fit, but it's old, so it can't end the run. It's wholly stale.
  | stray

  // It doesn't fit, and ends any run that there is. What's kept of it begins a new one.
  | overrun

  // There's no run, so what's kept of it begins one.
  | no_run

pub inline fn route_of(
  timeline: NumberedTimeline,
  size: Size,
  stamp: Duration,
  number: Size,
) -> Route {
  capacity = timeline.design.capacity
  if not timeline.is_running {
    return if size > capacity { :overrun } else { :no_run }
  }

  end = number - timeline.first_number + size
  if end - timeline.place <= capacity { return :into_run }
  if timeline.past.is_old(stamp) { :stray } else { :overrun }
}

// Takes in a packet of `size` samples, of which the first has this number. `stamp` is when its last
// sample ended by the master clock. An empty packet changes nothing.
pub fn NumberedTimeline.write(
  edit self,
  size: Size,
  stamp: Duration,
  number: Size,
) -> NumberedWriteReport {
  spec before = old self
  spec packet = before.arrival(size, stamp, number)

  claim never allocates
  claim never frees
  claim terminates
  claim @has_settings_of(before) and @frames_read == before.frames_read
  claim @written == before.written + size and @missing == before.missing
  claim (result is :overrun(_))
    == (size > 0 and not packet.is_for_run and (before.is_running or size > @capacity()))
  claim @has_reported(before, packet, result)

  // A packet goes into the run, or else begins one, and not late.
  claim if packet.is_for_run { @has_filled_open_places(before, packet) }
  claim if size > 0 and not packet.is_for_run { @has_begun_run(packet) }
  claim if size > 0 and not packet.is_for_run { @begins_on_time(before, packet) }

  // A wholly stale packet has no effect on the run.
  claim if size == 0 or (packet.is_for_run and @waiting == before.waiting) {
    @has_only_counted(before, packet)
  } else {
    @misnumbered == :no_packet
  }

  // No sample that has been played is kept again, in any run, unless its stamp was wild.
  claim @has_kept_nothing_played(before, packet)
  claim @remembers_all_of(before) and @remembers_stamp_of(before, packet)

  // A packet that isn't overdue, and is stamped later than all before it, is never taken for old.
  claim @leaves_new(before, stamp) and @spares_new(before, stamp)

  if size == 0 { return :stored }
  match route_of(self, size, stamp, number) {
    :into_run => @add_to_run(size, stamp, number)
    :stray => @throw_away(size, stamp)
    :overrun => @write_outside_run(size, stamp, number, is_overrun: true)
    :no_run => @write_outside_run(size, stamp, number, is_overrun: false)
  }
}

// Takes in a packet that fits.
inline fn NumberedTimeline.add_to_run(
  edit self,
  size: Size,
  stamp: Duration,
  number: Size,
) -> NumberedWriteReport {
  proved require @is_running and number + size - @first_number <= @place + @design.capacity

  // Whatever is before `from` is stale, and so is what's filled from there on.
  start = number - @first_number
  (from, to) = (max(start + @past.old_samples(size, stamp, number), @used_end), start + size)
  kept = if from < to { @gaps.empty_in(from, to) } else { 0 }
  if kept == 0 { return @throw_away(size, stamp) }

  count_packet(size, kept, edit @written, edit @waiting, edit @consumed, edit @discarded)
  fill(edit @gaps, @place, from, to)

  // A packet counts for as much of it as is new, so that a repeat doesn't count its stamp twice.
  @dll.observe(@gauge().surplus(@design, to - @place, stamp, @dll.ratio), kept)
  @reckoning.observe(Mark { end: to, stamp })
  @remember_stamp(stamp)
  @misnumbered = :no_packet
  if kept == size { :stored } else { :stale(size - kept) }
}

// Takes in a packet that's wholly stale.
inline fn NumberedTimeline.throw_away(
  edit self,
  size: Size,
  stamp: Duration,
) -> NumberedWriteReport {
  proved require @is_running

  count_packet(size, 0, edit @written, edit @waiting, edit @consumed, edit @discarded)
  if @waiting == 0 and @design.frames_after(@frames_read, stamp).abs() <= @design.call_slack {
    @misnumbered = @misnumbered.with_packet(stamp)
  }

  :stale(size)
}

// Takes in a packet that overruns, or that comes when there's no run.
fn NumberedTimeline.write_outside_run(
  edit self,
  size: Size,
  stamp: Duration,
  number: Size,
  is_overrun: Bool,
) -> NumberedWriteReport {
  proved require size > 0 and is_overrun == (@is_running or size > @design.capacity)

  var overrun: Size? = none
  if is_overrun {
    overrun = @interrupt()
    @overruns += 1
  }

  start = RunStart.new(@design, @frames_read, size, stamp)
    .skipping(@past.old_samples(size, stamp, number))
  count_packet(size, start.kept, edit @written, edit @waiting, edit @consumed, edit @discarded)
  if start.kept > 0 {
    @is_running = true
    @lead_in = start.lead_in
    @first_number = number + start.skipped
    @stamps = KeptStamps { latest: stamp }
    @reckoning = Reckoning.new(Mark { end: start.kept, stamp })
    fill(edit @gaps, 0, 0, start.kept)
  }

  as_numbered(start.report(overrun))
}

// Fills the places in `from..to`, which are no earlier than the read position's.
inline fn fill(edit gaps: Gaps, place: Size, from: Place, to: Place) {
  require gaps.oldest <= place <= from < to <= gaps.oldest + gaps.window
  claim gaps.filled_in(place, endless)
    == (old gaps).filled_in(place, endless) + to - from - (old gaps).filled_in(from, to)

  gaps.fill(from, to)
  proof gaps.counts_after_fill(old gaps, place, from, to)
}

// A packet, as the claims see it. They work this out for themselves, and not from its Route.
spec data Arrival {
  size: Size,
  stamp: Duration,
  number: Size,
  is_for_run: Bool,

  // The places that it may fill, if it's for the run.
  start: Int,
  end: Int,
}

spec fn NumberedTimeline.arrival(self, size: Size, stamp: Duration, number: Size) -> Arrival {
  end = number + size - @first_number
  fits = @is_running and end - 1 - @place < @capacity()

  // An old packet can't end a run. If it doesn't fit, it's wholly stale.
  is_for_run = fits or (@is_running and @past.is_old(stamp))
  start = if fits { end - size + @past.old_samples(size, stamp, number) } else { end }
  Arrival { size, stamp, number, is_for_run, start, end }
}

// Whether each sample that was thrown away is reported, and counted, once, and nothing else is
// consumed.
spec fn NumberedTimeline.has_reported(
  self,
  before: NumberedTimeline,
  packet: Arrival,
  report: NumberedWriteReport,
) -> Bool {
  @consumed - before.consumed == @discarded - before.discarded and match report {
    :stored => @has_counted(before, overruns: 0, underruns: 0, discarded: 0)
    :stale(lost) => packet.is_for_run
      and lost > 0
      and @has_counted(before, overruns: 0, underruns: 0, discarded: lost)
    :overrun(lost) => @has_counted(before, overruns: 1, underruns: 0, discarded: lost)
    :late(lost) => not before.is_running
      and lost > 0
      and @has_counted(before, overruns: 0, underruns: 0, discarded: lost)
  }
}

// Whether the packet has filled just its open places, and left the read position alone.
spec fn NumberedTimeline.has_filled_open_places(
  self,
  before: NumberedTimeline,
  packet: Arrival,
) -> Bool {
  (start, end) = (packet.start, packet.end)
  @is_running
    and @first_number == before.first_number
    and @position() == before.position()
    and @lead_in == before.lead_in
    and @used_end == before.used_end
    and @has_settled == before.has_settled
    and if start < end { reach_of(self) == max(reach_of(before), end) }
    and every place: Int {
      @is_empty_at(place)
        == (before.is_empty_at(place) and not (start <= place < end and before.is_open_at(place)))
    }
}

// Whether nothing has changed but the counts, and the note of misnumbered packets.
spec fn NumberedTimeline.has_only_counted(self, before: NumberedTimeline, packet: Arrival) -> Bool {
  is_on_time =
    before.design.frames_after(before.frames_read, packet.stamp).abs() <= before.design.call_slack
  misnumbered = if packet.size > 0 and is_on_time and @waiting == 0 {
    before.misnumbered.with_packet(packet.stamp)
  } else {
    before.misnumbered
  }

  identical(self, NumberedTimeline {
    ..before,
    written: @written,
    consumed: @consumed,
    discarded: @discarded,
    misnumbered,
  })
}

// Whether the run is made of just what a Timeline would keep of this packet, less its old samples,
// and whether that's due when it would be there.
spec fn NumberedTimeline.has_begun_run(self, packet: Arrival) -> Bool {
  plain = RunStart.new(@design, @frames_read, packet.size, packet.stamp)
  skipped = max(plain.skipped, @past.old_samples(packet.size, packet.stamp, packet.number))
  @waiting == packet.size - skipped
    and @is_running == (@waiting > 0)
    and @position() == 0
    and @used_end == 0
    and not @has_settled
    and @gaps.filled_end() == @waiting
    and if @is_running {
      @lead_in == min(plain.lead_in + skipped - plain.skipped, 1 << 56)
        and @first_number == packet.number + skipped
    }
    and every place in 0..endless { @is_empty_at(place) == (place >= @waiting) }
}

// Whether any run that the packet has begun will play its first sample when that's due, to the
// nearest frame.
spec fn NumberedTimeline.begins_on_time(self, before: NumberedTimeline, packet: Arrival) -> Bool {
  wait = F64(packet.stamp.micros()) * before.design.frames_per_microsecond
    + F64(before.design.delay - before.frames_read)
    - F64(packet.size)
  skipped = packet.size - @waiting
  if @is_running and wait <= 1e12 {
    (F64(@lead_in - skipped) - wait).abs() <= 0.51
      and (skipped == @past.old_samples(packet.size, packet.stamp, packet.number) or @lead_in == 0)
  }
}
