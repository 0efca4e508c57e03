// How a numbered timeline moves on by a block, and finds which of its frames are patched.

part of numbered_timeline

// Moves on by one block of output.
pub fn NumberedTimeline.read(edit self) -> NumberedReadReport {
  spec before = old self
  spec wanted = before.frames_due()
  spec used_end = if wanted > 0 { before.place_after(wanted - 1) + 17 } else { before.used_end }
  spec gap = used_end - before.gaps.filled_end()

  claim never allocates
  claim never frees
  claim terminates
  claim @has_settings_of(before) and @frames_read == before.frames_read + @block_size()
  claim @written == before.written
  claim @remembers_all_of(before) and @leaves_new(before, long_ago)
  claim (result is :underrun(_))
    == (wanted > 0
      and (not before.is_running
        or gap > @holdover
        or (gap > @thresholds.unsettled_holdover and not before.has_settled)
        or (gap > @thresholds.misnumbered_holdover and before.misnumbered == :several)))

  // An underrun uses no place. Any other read counts each empty place that it's the first to use.
  claim if result is :underrun(lost) {
    lost == before.waiting
      and not @is_running
      and @missing == before.missing
      and @has_counted(before, overruns: 0, underruns: 1, discarded: lost)
  } else {
    @position() == before.position() + wanted * before.step()
      and @lead_in == max(before.lead_in - @block_size(), 0)
      and @is_running == before.is_running
      and @first_number == before.first_number
      and @used_end == used_end
      and @stamps == before.stamps
      and @misnumbered == before.misnumbered
      and @has_settled == (before.has_settled or (@is_running and @is_settled()))
      and @gaps.filled_end() == before.gaps.filled_end()
      and @missing - before.missing
        == used_end - before.used_end - before.gaps.filled_in(before.used_end, used_end)
      and @has_counted(before, overruns: 0, underruns: 0, discarded: 0)
      and every place in @gaps.oldest..endless { @is_empty_at(place) == before.is_empty_at(place) }
  }

  // A block is patched if any frame uses an empty place, and the report has the first and the last.
  claim match result {
    :played => wanted == @block_size() and before.is_whole(0, wanted)
    :starting(silence) => 0 < silence == @block_size() - wanted and before.is_whole(0, wanted)
    :patched(patch) => patch.silence == @block_size() - wanted and before.is_described_by(patch)
    :underrun(_) => true
  }

  block = @design.block_size
  frames_read = add_to_count(@frames_read, block)
  if @written == 0 {
    @frames_read = frames_read
    return :starting(block)
  }

  silence = min(@lead_in, block)
  var patch: Patch? = none, missing: Size = 0, past_newest = 0
  if silence < block {
    past_newest = @used_after(block - silence) - @gaps.filled_end()
    if not @is_running or past_newest > @longest_gap() {
      lost = @interrupt()
      @frames_read = frames_read
      @underruns += 1
      return :underrun(lost)
    }

    patch = @next_patch(silence)
    missing = @play(block - silence)
  }

  @frames_read = frames_read
  @lead_in -= silence
  if not is_far_from_playing(@design, @lead_in) {
    @reckoning.update(@design, @dll)
    reckoned = @reckoning.at(@design, @gauge(), @place)
    @flywheel.steer(edit @dll, @design, missing, past_newest > @thresholds.long_gap, reckoned)
  }

  if @is_settled() { @has_settled = true }
  if patch is some(found) { return :patched(found) }
  if silence > 0 { :starting(silence) } else { :played }
}

// How far past its highest sample the run may play.
fn NumberedTimeline.longest_gap(self) -> Size {
  if @misnumbered is :several { return min(@holdover, @thresholds.misnumbered_holdover) }
  if @has_settled { @holdover } else { min(@holdover, @thresholds.unsettled_holdover) }
}

// The place after the last that the next frames of sound would use.
fn NumberedTimeline.used_after(self, frames: ChunkSize) -> Size {
  claim result == @place_after(frames - 1) + 17

  add_to_count(@place, advance(@fraction, @step(), frames - 1).0 + lookahead + 1)
}

// Returns which frames of the next block would use an empty place, if it begins with this silence.
fn NumberedTimeline.next_patch(self, silence: Size) -> Patch? {
  proved require silence < @block_size() and silence == @block_size() - @frames_due()
  claim if result is some(patch) {
    patch.silence == silence and @is_described_by(patch)
  } else {
    @is_whole(0, @frames_due())
  }

  frames = @design.block_size - silence
  empty = try @gaps.extent_in(max(@place - history, 0), @used_after(frames))
  first = @frames_before(empty.start - lookahead)
  last = min(@frames_before(empty.end + history), frames) - 1
  Patch { first: silence + first, last: silence + last, silence }
}

// How many frames of sound there will be before the read position reaches this place.
fn NumberedTimeline.frames_before(self, place: Int) -> Size {
  proved require place <= @place + 2 * max_frames
  claim result == 0 or @place_after(result - 1) < place
  claim place <= @place_after(result)

  if place <= @place { 0 } else { ((place - @place) * one - @fraction).ceil_div(@step()) }
}

// Moves the read position on by some frames of sound. Returns how many places they found missing.
fn NumberedTimeline.play(edit self, frames: ChunkSize) -> Size {
  proved require @is_running

  used_end = @used_after(frames)
  (passed, fraction) = advance(@fraction, @step(), frames)
  missing = @gaps.empty_in(@used_end, used_end)
  heard = passed - @gaps.empty_in(@place, @place + passed)
  @missing = add_to_count(@missing, missing)
  @consumed += heard
  @waiting -= heard
  @place += passed
  @fraction = fraction
  @used_end = used_end
  @gaps.forget_before(max(@place - history, 0))
  missing
}

// How many of the next block's frames come after its starting silence.
pub spec fn NumberedTimeline.frames_due(self) -> Int {
  if @written == 0 { 0 } else { max(@block_size() - @lead_in, 0) }
}

// The place that the read position is on after this many frames of sound.
spec fn NumberedTimeline.place_after(self, frames: Int) -> Int {
  @place + (@fraction + frames * @step()) / one
}

// Whether the frame after this many frames of sound uses an empty place.
spec fn NumberedTimeline.uses_empty_place(self, frames: Int) -> Bool {
  any place in max(@place_after(frames) - 15, 0)..@place_after(frames) + 17 { @is_empty_at(place) }
}

// Whether none of these frames of sound does.
spec fn NumberedTimeline.is_whole(self, from: Int, to: Int) -> Bool {
  every frames in from..to { not @uses_empty_place(frames) }
}

// Whether these are the first and the last frames of the next block that use an empty place.
spec fn NumberedTimeline.is_described_by(self, patch: Patch) -> Bool {
  (first, last) = (patch.first - patch.silence, patch.last - patch.silence)
  0 <= first <= last < @frames_due()
    and @uses_empty_place(first)
    and @uses_empty_place(last)
    and @is_whole(0, first)
    and @is_whole(last + 1, @frames_due())
}
