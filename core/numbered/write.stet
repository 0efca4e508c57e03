// How a numbered timeline takes in a packet.

part of numbered_timeline

// Where a packet goes.
pub type Route =
  // It fits in the run, though any of its samples may be stale.
  | into_run

  // It doesn't fit, but it's old, so it can't end the run. It's wholly stale.
  | stray

  // It doesn't fit, and ends any run that there is. What's kept of it begins a new one.
  | overrun

  // There's no run, so what's kept of it begins one.
  | no_run

pub inline fn route_of(
  timeline: NumberedTimeline,
  size: Size,
  stamp: Duration,
  number: Size,
) -> Route {
  capacity = timeline.design.capacity
  if not timeline.is_running {
    return if size > capacity { :overrun } else { :no_run }
  }

  end = number - timeline.first_number + size
  if end - timeline.place <= capacity { return :into_run }
  if timeline.past.is_old(stamp) { :stray } else { :overrun }
}

// Takes in a packet of `size` samples, of which the first has this number. `stamp` is when its last
// sample ended by the master clock. An empty packet changes nothing.
pub fn NumberedTimeline.write(
  edit self,
  size: Size,
  stamp: Duration,
  number: Size,
) -> NumberedWriteReport {
  spec before = old self
  spec end = number + size - before.first_number
  spec fits = before.is_running and end - 1 - before.place < before.capacity()

  // An old packet can't end a run. If it doesn't fit, it's wholly stale.
  spec is_for_run = fits or (before.is_running and before.past.is_old(stamp))
  spec start = if fits { end - size + before.past.old_samples(size, stamp, number) } else { end }

  claim never allocates
  claim never frees
  claim terminates
  claim @has_settings_of(before) and @frames_read == before.frames_read
  claim @written == before.written + size and @missing == before.missing
  claim (result is :overrun(_))
    == (size > 0 and not is_for_run and (before.is_running or size > @capacity()))

  // Each sample that's thrown away is reported, and counted, once. Nothing else is consumed.
  claim @consumed - before.consumed == @discarded - before.discarded
  claim match result {
    :stored => @has_counted(before, overruns: 0, underruns: 0, discarded: 0)
    :stale(lost) =>
      is_for_run and lost > 0 and @has_counted(before, overruns: 0, underruns: 0, discarded: lost)
    :overrun(lost) => @has_counted(before, overruns: 1, underruns: 0, discarded: lost)
    :late(lost) => not before.is_running
      and lost > 0
      and @has_counted(before, overruns: 0, underruns: 0, discarded: lost)
  }

  // A packet that fits fills its open places, and leaves the read position alone.
  claim if is_for_run {
    @is_running
      and @first_number == before.first_number
      and @position() == before.position()
      and @lead_in == before.lead_in
      and @used_end == before.used_end
      and @has_settled == before.has_settled
      and every place: Int {
        @is_empty_at(place)
          == (before.is_empty_at(place) and not (start <= place < end and before.is_open_at(place)))
      }
  }

  claim if is_for_run and start < end { reach_of(self) == max(reach_of(before), end) }

  // No sample that has been played is kept again, in this run or any other, unless its stamp was
  // wild.
  claim @remembers_all_of(before)
  claim if is_for_run {
    every place in start..end {
      if before.is_open_at(place) { not before.has_played(before.first_number + place, stamp) }
    }
  } else if size > 0 and @is_running {
    not before.has_played(@first_number, stamp)
  }

  claim if is_for_run { @stamps.latest >= before.stamps.latest }
  claim if @waiting > (if is_for_run or size == 0 { before.waiting } else { 0 })
      and not @is_wild(stamp) {
    stamp <= @stamps.latest
  }

  // A packet that isn't overdue, and is stamped later than all before it, is never taken for a
  // repeat.
  claim @leaves_new(before, stamp)
  claim if before.is_new(stamp) and stamp > before.design.overdue_at(before.frames_read) {
    not before.past.is_old(stamp) and not @past.is_old(stamp)
  }

  // If none is open, nothing changes but the counts, and the note of misnumbered packets.
  spec is_on_time =
    before.design.frames_after(before.frames_read, stamp).abs() <= before.design.call_slack
  claim if size == 0 or (is_for_run and @waiting == before.waiting) {
    identical(self, NumberedTimeline {
      ..before,
      written: @written,
      consumed: @consumed,
      discarded: @discarded,
      misnumbered: if size > 0 and is_on_time and @waiting == 0 {
        before.misnumbered.with_packet(stamp)
      } else {
        before.misnumbered
      },
    })
  } else {
    @misnumbered == :no_packet
  }

  // Any other packet begins a run, as it would in a Timeline, with what hasn't been played.
  claim if size > 0 and not is_for_run { @has_begun_run(size, stamp, number) }

  // That run never begins late. Its first sample plays when it's due, to the nearest frame.
  spec wait = F64(stamp.micros()) * before.design.frames_per_microsecond
    + F64(before.design.delay - before.frames_read)
    - F64(size)
  claim if size > 0 and not is_for_run and @is_running and wait <= 1e12 {
    skipped = size - @waiting
    (F64(@lead_in - skipped) - wait).abs() <= 0.51
      and (skipped == @past.old_samples(size, stamp, number) or @lead_in == 0)
  }

  if size == 0 { return :stored }
  match route_of(self, size, stamp, number) {
    :into_run => @add_to_run(size, stamp, number)
    :stray => @throw_away(size, stamp)
    :overrun => @write_outside_run(size, stamp, number, is_overrun: true)
    :no_run => @write_outside_run(size, stamp, number, is_overrun: false)
  }
}

// Takes in a packet that fits.
inline fn NumberedTimeline.add_to_run(
  edit self,
  size: Size,
  stamp: Duration,
  number: Size,
) -> NumberedWriteReport {
  // Whatever is before `from` is stale, and so is what's filled from there on.
  start = number - @first_number
  (from, to) = (max(start + @past.old_samples(size, stamp, number), @used_end), start + size)
  kept = if from < to { @gaps.empty_in(from, to) } else { 0 }
  if kept == 0 { return @throw_away(size, stamp) }

  count_packet(size, kept, edit @written, edit @waiting, edit @consumed, edit @discarded)
  fill(edit @gaps, @place, from, to)

  // A packet counts for as much of it as is new, so that a repeat doesn't count its stamp twice.
  @dll.observe(@gauge().surplus(@design, to - @place, stamp, @dll.ratio), kept)
  @reckoning.observe(Mark { end: to, stamp })
  @remember_stamp(stamp)
  @misnumbered = :no_packet
  if kept == size { :stored } else { :stale(size - kept) }
}

// Takes in a packet that's wholly stale.
inline fn NumberedTimeline.throw_away(
  edit self,
  size: Size,
  stamp: Duration,
) -> NumberedWriteReport {
  count_packet(size, 0, edit @written, edit @waiting, edit @consumed, edit @discarded)
  if @waiting == 0 and @design.frames_after(@frames_read, stamp).abs() <= @design.call_slack {
    @misnumbered = @misnumbered.with_packet(stamp)
  }

  :stale(size)
}

// Takes in a packet that overruns, or that comes when there's no run.
fn NumberedTimeline.write_outside_run(
  edit self,
  size: Size,
  stamp: Duration,
  number: Size,
  is_overrun: Bool,
) -> NumberedWriteReport {
  proved require size > 0 and is_overrun == (@is_running or size > @design.capacity)

  var overrun: Size? = none
  if is_overrun {
    overrun = @interrupt()
    @overruns += 1
  }

  start = RunStart.new(@design, @frames_read, size, stamp)
    .skipping(@past.old_samples(size, stamp, number))
  count_packet(size, start.kept, edit @written, edit @waiting, edit @consumed, edit @discarded)
  if start.kept > 0 {
    @is_running = true
    @lead_in = start.lead_in
    @first_number = number + start.skipped
    @stamps = KeptStamps { latest: stamp }
    @reckoning = Reckoning.new(Mark { end: start.kept, stamp })
    fill(edit @gaps, 0, 0, start.kept)
  }

  as_numbered(start.report(overrun))
}

// Fills the places in `from..to`, which are no earlier than the read position's.
inline fn fill(edit gaps: Gaps, place: Size, from: Place, to: Place) {
  require gaps.oldest <= place <= from < to <= gaps.oldest + gaps.window
  claim gaps.filled_in(place, endless)
    == (old gaps).filled_in(place, endless) + to - from - (old gaps).filled_in(from, to)

  gaps.fill(from, to)
  proof gaps.counts_after_fill(old gaps, place, from, to)
}

// Whether the run is made of just what a Timeline would keep of this packet, less what has been
// played, and whether that's due when it would be there.
spec fn NumberedTimeline.has_begun_run(self, size: Size, stamp: Duration, number: Size) -> Bool {
  plain = RunStart.new(@design, @frames_read, size, stamp)
  skipped = max(plain.skipped, @past.old_samples(size, stamp, number))
  @waiting == size - skipped
    and @is_running == (@waiting > 0)
    and @position() == 0
    and @used_end == 0
    and not @has_settled
    and @gaps.filled_end() == @waiting
    and if @is_running {
      @lead_in == min(plain.lead_in + skipped - plain.skipped, 1 << 56)
        and @first_number == number + skipped
    }
    and every place in 0..endless { @is_empty_at(place) == (place >= @waiting) }
}
