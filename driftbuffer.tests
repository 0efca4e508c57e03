import math { tau }

import ./core/interpolator { lookahead }
import ./core/position { one }
import ./simulation/hydrophone { Conditions, Hydrophone }

const tiny = Settings {
  sample_rate: 1000,
  block_size: 8,
  packet_size: 8,
  stamp_jitter: 0s,
  call_jitter: 0s,
}

test "a perfect clock's samples come out unchanged, one delay later" {
  var stream = Stream.new(tiny), block = [F32(9); 8], output = List<F32>()
  input = List.filled_by(400, index => F32(index + 1))
  for at in 0..400 by 8 {
    _ = stream.read(edit block)
    output.extend(block)
    expect stream.write(input[at..at + 8], (at + 8) * 1ms) == :stored
  }

  expect output == List.filled(tiny.delay_frames(), F32(0)) + input[..400 - tiny.delay_frames()]
}

test "nothing from before a fault is heard after it" {
  var stream = Stream.new(tiny), block = [F32(0); 8]
  _ = stream.write(List.filled(tiny.capacity(), F32.nan()), 0s)
  if each(true, false) {
    while stream.read(edit block) is not :underrun(_) {}
    expect block == [F32(0); 8]
  }

  // This overruns if nothing was read.
  _ = stream.write(List.filled(40, F32(0)), 0s)
  for _ in 0..3 {
    expect stream.read(edit block) == :played
    expect block == [F32(0); 8]
  }
}

// A stream with no ring. It keeps the whole of its run, and one position in that.
type PlainStream { run: List<F32> = [], position: Int = 0 }

fn PlainStream.write(edit self, samples: [F32], report: WriteReport) {
  if report is :overrun(lost) {
    waiting = @run.size - @position / one
    self = PlainStream {}
    if lost == waiting + samples.size { return }
    expect lost == waiting
  }

  @run.extend(samples)
}

fn PlainStream.read(edit self, step: Int, report: ReadReport) -> List<F32> {
  if report is :underrun(lost) {
    expect lost == @run.size - @position / one
    expect @run.size <= (@position + 7 * step) / one + lookahead
    self = PlainStream {}
    return List.filled(8, F32(0))
  }

  var output = List.filled(if report is :starting(silence) { silence } else { 0 }, F32(0))
  padded = List.filled(history, F32(0)) + @run
  while output.size < 8 {
    var frame = [F32(0)]
    expect resample(padded[@position / one..], @position % one, one, edit frame) == 1
    output.extend(frame)
    @position += step
  }

  output
}

type Call = write(PacketSize, Lateness) | read(ReadCount)
type PacketSize = Int where 0 <= it <= 50
type Lateness = Int where -20 <= it <= 20
type ReadCount = Int where 1 <= it <= 4

test "whatever the calls, it plays what a stream with no ring would" (calls: List<Call>) {
  var stream = Stream.new(tiny), plain = PlainStream {}, block = [F32(9); 8]
  for call in calls {
    match call {
      :write(size, lateness) => {
        samples = List.filled_by(size, index => F32(stream.timeline.written + index + 1))
        on_time = stream.timeline.frames_read + stream.timeline.waiting + size - tiny.delay_frames()
        plain.write(samples, stream.write(samples, (on_time + lateness) * 1ms))
      }
      :read(count) => for _ in 0..count {
        step = stream.timeline.step()
        report = stream.read(edit block)
        expect block[..] == plain.read(step, report)
      }
    }
  }
}

// Returns what comes out of a stream whose hydrophone hears a sine wave.
fn record_tone(settings: Settings, conditions: Conditions, hertz: F64, seconds: Int) -> List<F32> {
  var stream = Stream.new(settings), hydrophone = Hydrophone.new(settings, conditions)
  var block = List.filled(settings.block_size, F32(0)), output = List<F32>()
  while output.size < seconds * settings.sample_rate {
    now = hydrophone.read_time(output.size)
    while hydrophone.packet_by(now) is some(packet) {
      samples = List.filled_by(packet.size, index => {
        F32((tau * hertz * (packet.start + F64(index) * packet.sample_period)).sin())
      })

      expect stream.write(samples, packet.stamp) == :stored
    }

    expect stream.read(edit block) is not :underrun(_)
    output.extend(block)
  }

  output
}

// This judges by the sound alone, and not by the stream's own counts.
test "tones from a fast and a slow clock come out smooth, and then together" {
  settings = Settings { sample_rate: 4000, block_size: 64, packet_size: 40 }
  fast = record_tone(settings, Conditions { seed: 1, drift_ppm: 200.0 }, 100.0, 50)
  slow = record_tone(settings, Conditions { seed: 2, drift_ppm: -200.0, start: 0.3 }, 100.0, 50)

  // Each sample of a sine follows from the two before. One dropped or repeated would be out by 0.01
  // or more, nearby.
  ratio = 2.0 * (tau * 100.0 / 4000.0).cos()
  for tone in [fast, slow] {
    for at in 2000..tone.size {
      expect F64(tone[at]).is_near(ratio * F64(tone[at - 1]) - F64(tone[at - 2]), 2e-4)
    }
  }

  // Without the buffer these two would by now be 16 ms apart.
  limit = tau * 100.0 * settings.tolerance().float_seconds()
  for at in 41 * 4000..fast.size {
    truth = (tau * 100.0 * F64(at - settings.delay_frames()) / 4000.0).sin()
    expect F64(fast[at]).is_near(truth, limit / 2.0) and F64(slow[at]).is_near(truth, limit / 2.0)
  }
}
