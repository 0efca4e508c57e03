// A stream for a link that loses, repeats and reorders packets. Each packet says where it belongs,
// by the hydrophone's own number for its first sample.

part of driftbuffer

// The ring's newest sample is that of the place before `reach_of(timeline)`. A place goes into the
// ring as silence, and a sample that's kept is written over that.
pub type NumberedStream { pub readonly timeline: NumberedTimeline, ring: Ring }
  claim @ring.size == history + @timeline.capacity() and @ring.overlap == taps - 1

  // An empty place is silence, and so is each before the run's first.
  claim if @timeline.is_running {
    every place in @timeline.place - history..reach_of(@timeline) {
      if place < 0 or @timeline.is_empty_at(place) { identical(@sound_at(place), F32(0)) }
    }
  }

// What a frame would hear at this place. This only means something from `history` places before the
// read position on.
pub spec fn NumberedStream.sound_at(self, place: Int) -> F32 {
  @ring.recent(reach_of(@timeline) - 1 - place) else 0.0
}

// This is the only call that allocates.
pub fn NumberedStream.new(settings: Settings = Settings {}) -> NumberedStream {
  claim identical(result.timeline, NumberedTimeline.new(settings))

  fresh = NumberedTimeline.new(settings)
  NumberedStream { ring: Ring.new(history + fresh.capacity(), taps - 1), timeline: fresh }
}

// Takes in a packet whose first sample has this number. `stamp` is when its last sample ended by
// the master clock, which reads 0 at the first frame of output. An empty packet changes nothing.
pub fn NumberedStream.write(
  edit self,
  samples: [F32],
  stamp: Duration,
  number: Size,
) -> NumberedWriteReport {
  spec before = old self
  spec start = number - before.timeline.first_number
  spec route = route_of(before.timeline, samples.size, stamp, number)
  spec is_for_run = route is :into_run | :stray

  claim never allocates
  claim never frees
  claim terminates
  claim identical(
    (@timeline, result),
    after_numbered_write(before.timeline, samples.size, stamp, number),
  )

  // A sample that's kept goes in its own place, and no other place changes.
  claim if is_for_run or (samples.size == 0 and @timeline.is_running) {
    every place in @timeline.place - history..@timeline.place + @timeline.capacity() {
      is_kept = route is :into_run
        and start + old_samples(before.timeline, samples.size, stamp, number)
          <= place
          < start + samples.size
        and before.timeline.is_open_at(place)
      identical(
        @sound_at(place),
        if is_kept { samples[place - start] } else { before.sound_at(place) },
      )
    }
  }

  // A new run has what's kept of its first packet.
  claim if not is_for_run and samples.size > 0 {
    every place in 0..@timeline.waiting {
      identical(@sound_at(place), samples[@timeline.first_number + place - number])
    }
  }

  if samples.is_empty() { return :stored }
  match route_of(@timeline, samples.size, stamp, number) {
    :into_run => {
      skipped = old_samples(@timeline, samples.size, stamp, number)
      if skipped < samples.size {
        put_in_place(
          edit @ring,
          @timeline,
          samples[skipped..],
          number + skipped - @timeline.first_number,
        )
      }

      @timeline.write(samples.size, stamp, number)
    }
    :stray => @timeline.write(samples.size, stamp, number)
    :overrun | :no_run => {
      report = @timeline.write(samples.size, stamp, number)
      if @timeline.is_running {
        // Without this, a run's first frames would be blended with the end of the run before.
        @ring.push_silence(history)
        @ring.push(samples.last_items(@timeline.waiting))
      }

      report
    }
  }
}

// Puts those of a packet's samples that aren't stale in the ring, before the timeline is told.
fn put_in_place(edit ring: Ring, timeline: NumberedTimeline, samples: [F32], start: Int) {
  proved require ring.size == history + timeline.capacity()
  proved require -(1 << 57) <= start
    and start + samples.size <= timeline.place + timeline.capacity()
  claim terminates
  claim ring.size == old ring.size and ring.overlap == old ring.overlap
  claim has_packet_until(ring, old ring, timeline, samples, start, start + samples.size)

  end = start + samples.size
  reach = max(reach_of(timeline), end)
  ring.push_silence(reach - reach_of(timeline))
  var at = start
  while first_open(timeline, at, end) is some(gap) {
    invariant start <= at <= end and has_packet_until(ring, old ring, timeline, samples, start, at)
    decreases end - at

    ring.overwrite(reach - gap.start, samples[gap.start - start..gap.end - start])
    at = gap.end
  }
}

// Whether the ring reaches the packet's end, has its samples in the open places before `until`, and
// is otherwise as it was.
spec fn has_packet_until(
  ring: Ring,
  before: Ring,
  timeline: NumberedTimeline,
  samples: [F32],
  start: Int,
  until: Int,
) -> Bool {
  reach = max(reach_of(timeline), start + samples.size)
  every age in 0..ring.size {
    place = reach - 1 - age
    expected = if start <= place < min(until, start + samples.size) and timeline.is_open_at(place) {
      samples[place - start]
    } else {
      before.recent(reach_of(timeline) - 1 - place) else 0.0
    }

    identical(ring.recent(age), some(expected))
  }
}

// Fills `output` with the next block. Silence stands in for any sample that hasn't come.
pub fn NumberedStream.read(edit self, edit output: [F32]) -> NumberedReadReport {
  require output.size == @timeline.block_size()
  spec before = old self
  spec silent = output.size - before.timeline.frames_due()

  claim never allocates
  claim never frees
  claim terminates
  claim identical((@timeline, result), after_numbered_read(before.timeline))

  // Each frame of sound is the signal of the run's places at the read position.
  claim if result is :underrun(_) {
    is_silent(output)
  } else {
    is_silent(output[..silent]) and before.sounds_like(output[silent..], reach_of(@timeline))
  }

  claim if @timeline.is_running {
    every place in @timeline.place - history..@timeline.place + @timeline.capacity() {
      identical(@sound_at(place), before.sound_at(place))
    }
  }

  (place, reach) = (@timeline.place, reach_of(@timeline))
  start = @timeline.fraction
  step = @timeline.step()
  report = @timeline.read()
  silence = match report {
    :played => 0
    :patched(patch) => patch.silence
    :starting(frames) => frames
    :underrun(_) => output.size
  }

  output[..silence].fill(0.0)
  if silence < output.size {
    // The block may have gone past the newest sample.
    @ring.push_silence(reach_of(@timeline) - reach)
    prove identical(
      @ring.last(history + reach_of(@timeline) - place),
      before.sound_until(reach_of(@timeline)),
    )
    play(@ring, history + reach_of(@timeline) - place, start, step, edit output[silence..])
  }

  report
}

// The sound in each place from the first that the next frame uses, up to `end`.
spec fn NumberedStream.sound_until(self, end: Int) -> [F32] {
  range_list(@timeline.place - history, end).map(place => @sound_at(place))
}

spec fn NumberedStream.sounds_like(self, frames: [F32], end: Int) -> Bool {
  is_resampled(frames, @sound_until(end), @timeline.fraction, @timeline.step())
}

// What a NumberedTimeline does by itself. These are for claims, which can't make a call that edits.
fn after_numbered_write(
  take alone: NumberedTimeline,
  size: Size,
  stamp: Duration,
  number: Size,
) -> (NumberedTimeline, NumberedWriteReport) {
  report = alone.write(size, stamp, number)
  (alone, report)
}

fn after_numbered_read(take alone: NumberedTimeline) -> (NumberedTimeline, NumberedReadReport) {
  report = alone.read()
  (alone, report)
}
