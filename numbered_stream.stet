// A stream for a link that loses, repeats and reorders packets. Each packet says where it belongs,
// by the hydrophone's own number for its first sample.

part of driftbuffer

// The ring's newest sample is that of the place before `reach_of(timeline)`. A place goes into the
// ring as silence, and a sample that's kept is written over that.
pub type NumberedStream { pub readonly timeline: NumberedTimeline, ring: Ring }

// This is the only call that allocates.
pub fn NumberedStream.new(settings: Settings = Settings {}) -> NumberedStream {
  fresh = NumberedTimeline.new(settings)
  NumberedStream { ring: Ring.new(history + fresh.capacity(), taps - 1), timeline: fresh }
}

// Takes in a packet whose first sample has this number. `stamp` is when its last sample ended by
// the master clock, which reads 0 at the first frame of output. An empty packet changes nothing.
pub fn NumberedStream.write(
  edit self,
  samples: [F32],
  stamp: Duration,
  number: Size,
) -> NumberedWriteReport {
  if samples.is_empty() { return :stored }
  if fits_in_run(@timeline, samples.size, number) {
    put_in_place(edit @ring, @timeline, samples, number - @timeline.first_number)
    return @timeline.write(samples.size, stamp, number)
  }

  report = @timeline.write(samples.size, stamp, number)
  if @timeline.is_running {
    // Without this, a run's first frames would be blended with the end of the run before.
    @ring.push_silence(history)
    @ring.push(samples.last_items(@timeline.waiting))
  }

  report
}

// Puts those of a packet's samples that aren't stale in the ring, before the timeline is told.
fn put_in_place(edit ring: Ring, timeline: NumberedTimeline, samples: [F32], start: Int) {
  end = start + samples.size
  reach = max(reach_of(timeline), end)
  ring.push_silence(reach - reach_of(timeline))
  var at = start
  while first_open(timeline, at, end) is some(gap) {
    ring.overwrite(reach - gap.start, samples[gap.start - start..gap.end - start])
    at = gap.end
  }
}

// Fills `output` with the next block. Silence stands in for any sample that hasn't come.
pub fn NumberedStream.read(edit self, edit output: [F32]) -> NumberedReadReport {
  require output.size == @timeline.block_size()

  (place, reach) = (@timeline.place, reach_of(@timeline))
  start = @timeline.fraction
  step = @timeline.step()
  report = @timeline.read()
  silence = match report {
    :played => 0
    :patched(patch) => patch.silence
    :starting(frames) => frames
    :underrun(_) => output.size
  }

  output[..silence].fill(0.0)
  if silence < output.size {
    // The block may have gone past the newest sample.
    @ring.push_silence(reach_of(@timeline) - reach)
    play(@ring, history + reach_of(@timeline) - place, start, step, edit output[silence..])
  }

  report
}
