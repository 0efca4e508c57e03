import math { tau }
import random

import ./core/bits { bits_of }
import ./core/interpolator { lookahead }
import ./core/position { one }
import ./simulation/hydrophone { Conditions, Hydrophone }

const tiny = Settings {
  sample_rate: 1000,
  block_size: 8,
  packet_size: 8,
  stamp_jitter: 0s,
  call_jitter: 0s,
}

test "a perfect clock's samples come out unchanged, one delay later" {
  var stream = Stream.new(tiny), block = [F32(9); 8], output = List<F32>()
  input = List.filled_by(400, index => F32(index + 1))
  for at in 0..400 by 8 {
    _ = stream.read(edit block)
    output.extend(block)
    expect stream.write(input[at..at + 8], (at + 8) * 1ms) == :stored
  }

  expect output == List.filled(tiny.delay_frames(), F32(0)) + input[..400 - tiny.delay_frames()]
}

test "nothing from before a fault is heard after it" {
  var stream = Stream.new(tiny), block = [F32(0); 8]
  (capacity, delay) = (tiny.capacity(), tiny.delay_frames())
  expect stream.write(List.filled(capacity, F32.nan()), (capacity - delay) * 1ms) == :stored
  if each(true, false) {
    while stream.read(edit block) is not :underrun(_) {}
    expect block == [F32(0); 8]
  }

  // This overruns if nothing was read. Any NaNs that it begins with are overdue.
  packet = List.filled(each(0, 1), F32.nan()) + List.filled(40, F32(0))
  _ = stream.write(packet, (stream.timeline.frames_read + 40 - delay) * 1ms)
  for _ in 0..3 {
    expect stream.read(edit block) == :played
    expect block == [F32(0); 8]
  }
}

// A stream with no ring. It keeps the whole of its run, and one position in that.
type StreamModel { run: List<F32> = [], position: Int = 0 }

fn StreamModel.write(edit self, samples: [F32], report: WriteReport) {
  var skipped = 0
  if report is :overrun(lost) {
    skipped = lost - (@run.size - @position / one)
    self = StreamModel {}
  } else if report is :late(lost) {
    expect @run.is_empty()
    skipped = lost
  }

  expect 0 <= skipped <= samples.size
  @run.extend(samples[skipped..])
}

fn StreamModel.read(edit self, size: Size, step: Int, report: ReadReport) -> List<F32> {
  if report is :underrun(lost) {
    expect lost == @run.size - @position / one
    expect @run.size <= (@position + (size - 1) * step) / one + lookahead
    self = StreamModel {}
    return List.filled(size, F32(0))
  }

  var output = List.filled(if report is :starting(silence) { silence } else { 0 }, F32(0))
  padded = List.filled(history, F32(0)) + @run
  while output.size < size {
    var frame = [F32(0)]
    expect resample(padded[@position / one..], @position % one, one, edit frame) == 1
    output.extend(frame)
    @position += step
  }

  output
}

// A stream and its model, which are given the same calls and have to play the same bits.
type Pair { settings: Settings, stream: Stream, model: StreamModel, rng: random.Rng }

fn Pair.new(settings: Settings) -> Pair {
  Pair { settings, stream: Stream.new(settings), model: StreamModel {}, rng: random.new(0) }
}

// Writes noise, with a stamp that's this many frames later than would leave the stream on target.
fn Pair.write(edit self, size: Size, lateness: Int) -> WriteReport {
  samples = List.filled_by(size, _ => F32(2.0 * @rng.float() - 1.0))
  timeline = @stream.timeline
  frame = timeline.frames_read + timeline.waiting + size - @settings.delay_frames() + lateness
  report = @stream.write(samples, frame * 1s / @settings.sample_rate)
  @model.write(samples, report)
  report
}

// Overruns with a packet that fills the stream, and begins a run after this much silence.
fn Pair.flood(edit self, lead_in: Size) {
  waiting = @stream.timeline.waiting
  expect @write(@settings.capacity(), lead_in - waiting) == :overrun(waiting)
}

fn Pair.read(edit self) -> ReadReport {
  var block = List.filled(@settings.block_size, F32(9))
  step = @stream.timeline.step()
  report = @stream.read(edit block)
  expect bits_of(block) == bits_of(@model.read(block.size, step, report))
  report
}

type Call = write(PacketSize, Lateness) | read(ReadCount)
type PacketSize = Int where 0 <= it <= 50
type Lateness = Int where -20 <= it <= 20
type ReadCount = Int where 1 <= it <= 4

// Blocks of 8 frames are resampled singly, and the larger ones by one, two and three rows.
test "whatever the calls, it plays what a stream with no ring would" (calls: List<Call>) {
  scale = each(1, 3, 5, 13)
  var pair = Pair.new(Settings { ..tiny, block_size: 8 * scale, packet_size: 8 * scale })
  for call in calls {
    match call {
      :write(size, lateness) => _ = pair.write(size * scale, lateness * scale)
      :read(count) => for _ in 0..count { _ = pair.read() }
    }
  }
}

const roomy = Settings { ..tiny, block_size: 100, packet_size: 100 }

test "rows meet a lead-in, a fault and the ring's end, wherever in the ring a run begins" {
  var pair = Pair.new(roomy)
  capacity = roomy.capacity()

  // Two runs that end in underruns move the ring's head on, to each of its slots in turn.
  offset = each(0..history + capacity)
  for size in [1 + offset / 2, 1 + (offset + 1) / 2] {
    expect pair.write(size, 0) == :stored
    while pair.read() is not :underrun(_) {}
  }

  lead_in = 1 + offset % 84
  expect pair.write(capacity - 1, lead_in) == :stored
  expect pair.read() == :starting(lead_in)

  // Stamps that are off target pull the step away from one sample, and so shorten the stretches.
  lateness = each(-2, 2)
  for _ in 0..4 {
    expect pair.read() == :played
    expect pair.write(100, lateness) == :stored
  }

  expect (pair.stream.timeline.step() - one).abs() > one / 2000
  pair.flood(0)
  expect pair.read() == :played and pair.read() == :played
  expect pair.read() is :underrun(_)
}

type BlockSize = Int where 16 <= it <= 300

test "a long run with mishaps plays what a stream with no ring would" (
  seed: u32,
  block_size: BlockSize,
) {
  var rng = random.new(seed)
  settings = Settings { ..tiny, block_size, packet_size: rng.between(10, 300) }
  var pair = Pair.new(settings), played = 0
  for block in 0..60 {
    while pair.stream.timeline.waiting <= block_size + lookahead {
      (size, lateness) = (rng.between(0, settings.packet_size), rng.between(-2, 2))
      overdue = if pair.stream.timeline.is_running { 0 } else { min(-lateness, size) }
      expect pair.write(size, lateness) == if overdue > 0 { :late(overdue) } else { :stored }
    }

    if block % 20 == 9 { pair.flood(rng.below(40)) }

    if pair.read() is :played { played += 1 }
    if block % 20 == 19 {
      while pair.read() is not :underrun(_) {}
    }
  }

  expect played >= 45
}

// Plays the input in step with the reads, with stamps that are this late after the first. Returns
// each frame of sound, beside the number of the sample that the position was on.
fn play_through(settings: Settings, input: [F32], lateness: Duration) -> List<(Int, F32)> {
  var stream = Stream.new(settings), block = List.filled(settings.block_size, F32(9))
  var frames = List<(Int, F32)>()
  for packet in input.chunks(settings.block_size) {
    start = stream.timeline.consumed * one + stream.timeline.fraction
    step = stream.timeline.step()
    report = stream.read(edit block)
    expect report is not :underrun(_)
    silence = if report is :starting(count) { count } else { 0 }
    for at, frame in block[silence..] { frames.push(((start + at * step) / one, frame)) }

    on_time = (stream.timeline.written + packet.size) * 1ms
    stamp = if stream.timeline.is_running { on_time + lateness } else { on_time }
    expect stream.write(packet, stamp) == :stored
  }

  frames
}

// The bad sample is tried in every slot of the ring, and as the very first of the run.
test "a NaN spreads to the 32 or so frames around it, and changes no other" {
  settings = each(tiny, roomy)
  lateness = each(-500us, 0s, 500us)
  bad = each(0..=history + settings.capacity())
  var input = List.filled_by(5 * settings.capacity(), index => F32(index % 17))
  clean = play_through(settings, input, lateness)
  input[bad] = F32.nan()
  spoiled = play_through(settings, input, lateness)

  expect spoiled.size == clean.size
  for at, (sample, frame) in spoiled {
    expect if -16 <= sample - bad <= 15 { frame.is_nan() } else { (sample, frame) == clean[at] }
  }

  // A run has no frames before its first sample.
  expect (spoiled.count(((_, frame)) => frame.is_nan()) - min(bad + 16, 32)).abs() <= 1

  // It ran until the bad sample's slot had been played again.
  expect spoiled[spoiled.size - 1].0 > bad + history + settings.capacity() + 15
}

// Returns what comes out of a stream whose hydrophone hears a sine wave.
fn record_tone(settings: Settings, conditions: Conditions, hertz: F64, seconds: Int) -> List<F32> {
  var stream = Stream.new(settings), hydrophone = Hydrophone.new(settings, conditions)
  var block = List.filled(settings.block_size, F32(0)), output = List<F32>()
  while output.size < seconds * settings.sample_rate {
    now = hydrophone.read_time(output.size)
    while hydrophone.packet_by(now) is some(packet) {
      samples = List.filled_by(packet.size, index => {
        F32((tau * hertz * (packet.start + F64(index) * packet.sample_period)).sin())
      })

      expect stream.write(samples, packet.stamp) == :stored
    }

    expect stream.read(edit block) is not :underrun(_)
    output.extend(block)
  }

  output
}

// This judges by the sound alone, and not by the stream's own counts.
test "tones from a fast and a slow clock come out smooth, and then together" {
  settings = Settings { sample_rate: 4000, block_size: 64, packet_size: 40 }
  fast = record_tone(settings, Conditions { seed: 1, drift_ppm: 200.0 }, 100.0, 50)
  slow = record_tone(settings, Conditions { seed: 2, drift_ppm: -200.0, start: 0.3 }, 100.0, 50)

  // Each sample of a sine follows from the two before. One dropped or repeated would be out by 0.01
  // or more, nearby.
  ratio = 2.0 * (tau * 100.0 / 4000.0).cos()
  for tone in [fast, slow] {
    for at in 2000..tone.size {
      expect F64(tone[at]).is_near(ratio * F64(tone[at - 1]) - F64(tone[at - 2]), 2e-4)
    }
  }

  // Without the buffer these two would by now be 16 ms apart.
  limit = tau * 100.0 * settings.tolerance().float_seconds()
  for at in 41 * 4000..fast.size {
    truth = (tau * 100.0 * F64(at - settings.delay_frames()) / 4000.0).sin()
    expect F64(fast[at]).is_near(truth, limit / 2.0) and F64(slow[at]).is_near(truth, limit / 2.0)
  }
}
