import ./position { max_correction, one }

// At 1 MHz, a microsecond is a frame.
const small = Settings {
  sample_rate: 1_000_000,
  block_size: 1000,
  packet_size: 500,
  stamp_jitter: 0s,
  call_jitter: 0s,
}

const delay = small.delay_frames()

// Returns a timeline whose first sample is the next frame's.
fn about_to_play(size: Size) -> Timeline {
  var timeline = Timeline.new(small)
  expect timeline.write(size, (size - delay) * 1us) == :stored
  timeline
}

test "it's silent until its first packet, and that's no underrun" {
  var timeline = Timeline.new(small)
  expect timeline.write(0, 0s) == :stored
  expect timeline.read() == :starting(1000)
  expect not timeline.is_running and timeline.underruns == 0
}

test "the first sample plays one delay after it was heard" {
  var timeline = Timeline.new(small)
  expect timeline.write(500, 800us) == :stored
  expect timeline.lead_in == 300 + delay
  expect timeline.read() == :starting(1000)
  expect timeline.lead_in == delay - 700 and timeline.consumed == 0
}

test "a block needs its own samples and the interpolator's lookahead" {
  var enough = about_to_play(1016), short = about_to_play(1015)
  expect enough.read() == :played
  expect enough.consumed == 1000 and enough.waiting == 16
  expect short.read() == :underrun(1015)
  expect short.consumed == 1015 and short.discarded == 1015 and short.waiting == 0
}

test "each block is an underrun until a packet comes" {
  var timeline = about_to_play(10)
  expect timeline.read() == :underrun(10)
  expect timeline.read() == :underrun(0)
  expect timeline.underruns == 2
  expect timeline.write(500, 2500us) == :stored
  expect timeline.lead_in == delay
}

test "it holds its capacity and no more" {
  var timeline = about_to_play(small.capacity())
  expect timeline.write(1, 1us) == :overrun(small.capacity())
  expect timeline.overruns == 1 and timeline.waiting == 1 and timeline.lead_in == delay
}

test "a packet that could never fit is thrown away too" {
  var timeline = about_to_play(10)
  expect timeline.write(small.capacity() + 1, 0s) == :overrun(small.capacity() + 11)
  expect timeline.overruns == 1 and timeline.waiting == 0 and not timeline.is_running
}

test "a wild time stamp doesn't silence it for good" {
  var timeline = Timeline.new(small), reports = List<WriteReport>()
  expect timeline.write(500, (1 << 60) * 1us) == :stored
  for packet in 1..=40 {
    reports.push(timeline.write(500, packet * 500us))
    if packet % 2 == 0 { _ = timeline.read() }
  }

  expect reports.count(report => report is :overrun(_)) == 1
  expect timeline.read() == :played
}

type Call = write(PacketSize, Duration) | write_on_time(PacketSize) | read
type PacketSize = Int where 0 <= it <= 9000

test "whatever the calls, the reports account for every sample" (calls: List<Call>) {
  var timeline = Timeline.new(small), written = 0, lost = 0, faults = 0

  // Where the position is, going only by the reports and the steps.
  var position = 0
  for call in calls {
    step = timeline.step()
    expect (step - one).abs() <= max_correction

    (size, stamp) = match call {
      :write(size, stamp) => (size, stamp)
      :write_on_time(size) => (size, (timeline.frames_read + timeline.waiting + size - delay) * 1us)
      :read => (0, 0s)
    }

    written += size
    var cost: Size? = none
    if call is :read {
      match timeline.read() {
        :played => position += 1000 * step
        :starting(silence) => position += (1000 - silence) * step
        :underrun(count) => cost = count
      }
    } else if timeline.write(size, stamp) is :overrun(count) {
      cost = count
    }

    if cost is some(count) {
      lost += count
      faults += 1
      position = (position / one + count) * one
    }

    expect timeline.consumed * one + timeline.fraction == position
    expect timeline.written == written and written == timeline.consumed + timeline.waiting
    expect timeline.discarded == lost and timeline.overruns + timeline.underruns == faults
  }
}
