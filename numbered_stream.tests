import random

import ./core/position { one }

// A stream with no ring and no list of gaps. It keeps each sample of its run by its number.
type MapStream {
  samples: Map<Int, F32> = Map(),

  // The read position is this many 2^-32 samples past the run's first.
  first: Int = 0,
  position: Int = 0,
  is_running: Bool = false,

  // No frame has used this number, or any after it.
  unused: Int = 0,
}

fn MapStream.write(edit self, samples: [F32], number: Int, report: NumberedWriteReport) {
  if report is :overrun(_) or not @is_running {
    waiting = @samples.count((at, _) => at >= @first + @position / one)
    skipped = if report is :overrun(lost) | :late(lost) { lost - waiting } else { 0 }
    first = number + skipped
    self = MapStream { first, unused: first, is_running: skipped < samples.size }
  }

  for index, sample in samples {
    if number + index >= @unused { _ = @samples.get_or_insert(number + index, sample) }
  }
}

fn MapStream.read(edit self, size: Size, step: Int, report: NumberedReadReport) -> List<F32> {
  if report is :underrun(_) { self = MapStream {} }
  silence = match report {
    :played => 0
    :patched(patch) => patch.silence
    :starting(frames) => frames
    :underrun(_) => size
  }

  var output = List.filled(silence, F32(0))
  while output.size < size {
    number = @first + @position / one
    window = List.filled_by(32, tap => @samples.get(number - 15 + tap) else F32(0))
    var frame = [F32(0)]
    expect resample(window, @position % one, one, edit frame) == 1
    output.extend(frame)
    @unused = number + 17
    @position += step
  }

  output
}

fn same_bits(a: [F32], b: [F32]) -> Bool { a.map(x => x.bits()) == b.map(x => x.bits()) }

// Each packet is fresh noise, so a repeat that replaced a sample would be heard.
test "whatever the calls, it plays what a map of its samples would" (seed: u32) {
  var rng = random.new(seed)
  block_size = rng.between(1, 70)
  settings = Settings { sample_rate: 10, block_size, packet_size: 7, call_jitter: 0s }
  capacity = settings.capacity()
  var stream = NumberedStream.new(settings), alone = NumberedTimeline.new(settings)
  var plain = MapStream {}, block = List.filled(block_size, F32(9))
  start = if rng.chance(0.5) { 2000 } else { 1 << 55 }
  for _ in 0..40 {
    for _ in 0..rng.below(4) {
      size = rng.below(if rng.chance(0.9) { block_size + 1 } else { capacity + 30 })
      offset = rng.between(-40, capacity + 2) - size
      number = offset + if alone.is_running { alone.first_number + alone.place } else { start }
      if number < 0 { continue }
      due = alone.frames_read + alone.lead_in + offset + size + rng.between(-3, 3)
      stamp = (due - settings.delay_frames()) * 100ms
      samples = List.filled_by(size, _ => F32(2.0 * rng.float() - 1.0))
      report = stream.write(samples, stamp, number)
      expect report == alone.write(size, stamp, number)
      plain.write(samples, number, report)
    }

    for _ in 0..(if rng.chance(0.02) { 40 } else { rng.below(2) }) {
      step = alone.step()
      block.fill(9.0)
      report = stream.read(edit block)
      expect report == alone.read() and stream.timeline == alone
      expect same_bits(block, plain.read(block_size, step, report))
    }
  }
}
