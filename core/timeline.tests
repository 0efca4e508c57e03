import random

import ./position { max_correction, one, step_for }

// At 1 MHz, a microsecond is a frame.
const small = Settings {
  sample_rate: 1_000_000,
  block_size: 1000,
  packet_size: 500,
  stamp_jitter: 0s,
  call_jitter: 0s,
}

const delay = small.delay_frames()

// Returns a timeline whose first sample is the next frame's.
fn about_to_play(size: Size) -> Timeline {
  var timeline = Timeline.new(small)
  expect timeline.write(size, (size - delay) * 1us) == :stored
  timeline
}

test "it's silent until its first packet, and that's no underrun" {
  var timeline = Timeline.new(small)
  expect timeline.write(0, 0s) == :stored
  expect timeline.read() == :starting(1000)
  expect not timeline.is_running and timeline.underruns == 0
}

test "the first sample plays one delay after it was heard" {
  var timeline = Timeline.new(small)
  expect timeline.write(500, 800us) == :stored
  expect timeline.lead_in == 300 + delay
  expect timeline.read() == :starting(1000)
  expect timeline.lead_in == delay - 700 and timeline.consumed == 0
}

test "a block needs its own samples and the interpolator's lookahead" {
  var enough = about_to_play(1016), short = about_to_play(1015)
  expect enough.read() == :played
  expect enough.consumed == 1000 and enough.waiting == 16
  expect short.read() == :underrun(1015)
  expect short.consumed == 1015 and short.discarded == 1015 and short.waiting == 0
}

test "each block is an underrun until a packet comes" {
  var timeline = about_to_play(10)
  expect timeline.read() == :underrun(10)
  expect timeline.read() == :underrun(0)
  expect timeline.underruns == 2
  expect timeline.write(500, 2500us) == :stored
  expect timeline.lead_in == delay
}

test "it holds its capacity and no more" {
  var timeline = about_to_play(small.capacity())
  expect timeline.write(1, 1us) == :overrun(small.capacity())
  expect timeline.overruns == 1 and timeline.waiting == 1 and timeline.lead_in == delay
}

test "a packet that could never fit is thrown away too" {
  var timeline = about_to_play(10)
  expect timeline.write(small.capacity() + 1, 0s) == :overrun(small.capacity() + 11)
  expect timeline.overruns == 1 and timeline.waiting == 0 and not timeline.is_running
}

test "a first packet loses just the samples that are overdue, to the nearest frame" {
  (stamp, report, waiting) = each(
    (-36_104us, WriteReport.stored, 480),
    (-36_114us, WriteReport.stored, 480),
    (-36_115us, WriteReport.late(1), 479),
    (-36_125us, WriteReport.late(1), 479),
    (-46_083us, WriteReport.late(479), 1),
    (-46_104us, WriteReport.late(480), 0),
    (-50ms, WriteReport.late(480), 0),
    (-(1 << 60) * 1us, WriteReport.late(480), 0),
  )

  var timeline = Timeline.new()
  expect timeline.write(480, stamp) == report
  expect timeline.written == 480 and timeline.waiting == waiting and timeline.lead_in == 0
  expect timeline.consumed == 480 - waiting and timeline.discarded == 480 - waiting
  expect timeline.overruns == 0 and timeline.underruns == 0
  expect timeline.read() == :underrun(waiting)
}

test "a packet that's added to a run is never late" {
  var timeline = about_to_play(10)
  expect timeline.write(500, -1h) == :stored and timeline.waiting == 510
}

test "an overrun's number includes its own packet's overdue samples" {
  (stamp, lost, waiting) = each((-40ms, 3067, 293), (-1s, 3360, 0))
  var timeline = Timeline.new()
  for packet in 1..=6 { expect timeline.write(480, packet * 10ms) == :stored }
  expect timeline.write(480, stamp) == :overrun(lost)
  expect timeline.written == 3360 and timeline.waiting == waiting and timeline.overruns == 1
  expect timeline.is_running == (waiting > 0)
}

test "a packet that could never fit is an overrun, however much of it is overdue" {
  var timeline = Timeline.new()
  expect timeline.write(3000, each(-1s, 0s)) == :overrun(3000)
}

test "a wild time stamp doesn't silence it for good" {
  var timeline = Timeline.new(small), reports = List<WriteReport>()
  expect timeline.write(500, (1 << 60) * 1us) == :stored
  for packet in 1..=40 {
    reports.push(timeline.write(500, packet * 500us))
    if packet % 2 == 0 { _ = timeline.read() }
  }

  expect reports.count(report => report is :overrun(_)) == 1
  expect timeline.read() == :played
}

type Call = write(PacketSize, Duration) | write_on_time(PacketSize) | read
type PacketSize = Int where 0 <= it <= 9000

test "whatever the calls, the reports account for every sample" (calls: List<Call>) {
  var timeline = Timeline.new(small), written = 0, lost = 0, losses = 0, late_writes = 0

  // Where the position is, going only by the reports and the steps.
  var position = 0
  for call in calls {
    step = timeline.step()
    expect (step - one).abs() <= max_correction

    (size, stamp) = match call {
      :write(size, stamp) => (size, stamp)
      :write_on_time(size) => (size, (timeline.frames_read + timeline.waiting + size - delay) * 1us)
      :read => (0, 0s)
    }

    written += size
    var cost: Size? = none
    if call is :read {
      match timeline.read() {
        :played => position += 1000 * step
        :starting(silence) => position += (1000 - silence) * step
        :underrun(count) => cost = count
      }
    } else {
      report = timeline.write(size, stamp)
      if report is :overrun(count) | :late(count) { cost = count }
      if report is :late(_) { late_writes += 1 }
      expect report != :late(0)
    }

    if cost is some(count) {
      lost += count
      losses += 1
      position = (position / one + count) * one
    }

    expect timeline.consumed * one + timeline.fraction == position
    expect timeline.written == written and written == timeline.consumed + timeline.waiting
    expect timeline.discarded == lost
    expect timeline.overruns + timeline.underruns == losses - late_writes
  }
}

// The timeline and its loop with no fast path, and with nothing kept from one call to the next that
// could be worked out. A Timeline has to agree with it to the bit.
type TimelineModel {
  design: Design,
  written: Int = 0,
  frames_read: Int = 0,
  run: RunModel = RunModel {},
}

type RunModel {
  has_begun: Bool = false,
  waiting: Int = 0,
  fraction: Int = 0,
  lead_in: Int = 0,
  step: Int = one,
  drift: F64 = 0.0,
  error: F64 = 0.0,
  trend: F64 = 0.0,
  age: F64 = 0.0,
}

fn TimelineModel.memory(self) -> F64 {
  min(max(@run.age, @design.shortest_memory), @design.longest_memory)
}

fn TimelineModel.agility(self) -> F64 { 1.0 / @memory() }

fn TimelineModel.interrupt(edit self) -> Size { replace(edit @run, RunModel {}).waiting }

fn TimelineModel.write(edit self, size: Size, stamp: Duration) -> WriteReport {
  if size == 0 { return :stored }
  @written += size
  if size > @design.capacity { return :overrun(size + @interrupt()) }

  var report = WriteReport.stored
  if @run.waiting + size > @design.capacity { report = :overrun(@interrupt()) }
  @run.waiting += size
  due = F64(stamp.micros()) * @design.frames_per_microsecond + F64(@design.delay - @frames_read)
  if @run.has_begun {
    target = (due - F64(@run.lead_in)) * in_samples(@run.step)
    error = F64(@run.waiting) - in_samples(@run.fraction) - target
    @run.error += min(24.0 * @agility() * F64(size), 1.0) * (error - @run.error)
  } else {
    first_frame = (due - F64(size)).round()
    var overdue: Size = 0
    while overdue < size and first_frame + F64(overdue) < 0.0 { overdue += 1 }
    @run.waiting -= overdue
    @run.lead_in = first_frame.to_int_clamped(0, 1 << 56)
    @run.has_begun = overdue < size
    if report is :overrun(lost) { return :overrun(lost + overdue) }
    if overdue > 0 { return :late(overdue) }
  }

  report
}

fn TimelineModel.read(edit self) -> ReadReport {
  block = @design.block_size
  @frames_read += block
  if @written == 0 { return :starting(block) }

  silence = min(@run.lead_in, block)
  end = @run.fraction + (block - silence) * @run.step
  if silence < block and @run.waiting <= (end - @run.step) / one + 16 {
    return :underrun(@interrupt())
  }

  @run.waiting -= end / one
  @run.fraction = end % one
  @run.lead_in -= silence
  if @run.lead_in > @design.capacity { return :starting(block) }

  threshold = @design.lock_threshold(@memory())
  @run.trend += 4.0 * @agility() * F64(block) * (@run.error - @run.trend)
  is_settling = @run.age < @design.settle_time
  if @run.error.abs() > threshold or (is_settling and 3.0 * @run.trend.abs() > threshold) {
    @run.age = 0.0
    @run.trend = 0.0
  } else {
    @run.age += F64(block)
  }

  correction = @run.drift + 6.0 * @agility() * @run.error
  if correction.abs() < in_samples(max_correction) {
    @run.drift += 12.0 * @agility() * @agility() * F64(block) * @run.error
  }

  @run.step = step_for(correction)
  if silence > 0 { :starting(silence) } else { :played }
}

fn expect_same_state(timeline: Timeline, model: TimelineModel) {
  run = model.run
  expect timeline.is_running == run.has_begun and timeline.lead_in == run.lead_in
  expect timeline.waiting == run.waiting and timeline.consumed == model.written - run.waiting
  expect timeline.fraction == run.fraction and timeline.step() == run.step
  expect timeline.dll.ratio == in_samples(run.step) and timeline.dll.error == run.error
  expect timeline.drift_ppm().bits() == (run.drift * 1e6).bits()
  expect timeline.is_settled() == (run.age >= model.design.settle_time)
}

test "whatever the calls, it agrees with the model" (calls: List<Call>) {
  var timeline = Timeline.new(small), model = TimelineModel { design: Design.new(small) }
  for call in calls {
    match call {
      :write(size, stamp) => expect timeline.write(size, stamp) == model.write(size, stamp)
      :write_on_time(size) => {
        stamp = (timeline.frames_read + timeline.waiting + size - delay) * 1us
        expect timeline.write(size, stamp) == model.write(size, stamp)
      }
      :read => expect timeline.read() == model.read()
    }

    expect_same_state(timeline, model)
  }
}

test "it agrees with the model as it settles, is upset and recovers" (seed: u32) {
  var rng = random.new(seed)
  settings = Settings { sample_rate: 1000, block_size: rng.between(40, 90), packet_size: 30 }
  var timeline = Timeline.new(settings), model = TimelineModel { design: Design.new(settings) }
  rate = 1_000_000 + rng.between(-200, 200)
  var heard = 0
  for block in 0..3000 {
    if block == 1900 { expect timeline.is_settled() }
    is_upset = 1900 <= block < 1904 and rng.chance(0.5)
    while (heard + 30) * 1_000_000 / rate < timeline.frames_read {
      size = rng.between(0, if is_upset { 200 } else { 30 })
      heard += size
      stamp = (heard * 1_000_000_000 / rate + rng.between(-250, 250)) * 1us
        + (if is_upset and rng.chance(0.5) { 1s } else { 0s })
      expect timeline.write(size, stamp) == model.write(size, stamp)
    }

    expect timeline.read() == model.read()
    expect_same_state(timeline, model)
  }
}

// Stamps are measured in floats, which get coarser as the master clock goes on.
test "after a century it keeps within a microsecond of where it would on the first day" {
  century = 100 * 8766h
  var young = Timeline.new()
  var aged = Timeline { ..Timeline.new(), frames_read: century.seconds() * 48_000 }
  rate = 48_000 + each(-9, 9)
  while young.frames_read < 100 * 48_000 {
    while (young.written + 480) * 48_000 / rate <= young.frames_read {
      stamp = (young.written + 480) * 1s / rate
      expect young.write(480, stamp) == :stored and aged.write(480, century + stamp) == :stored
    }

    expect aged.read() == young.read()
    gap = in_samples((aged.consumed - young.consumed) * one + aged.fraction - young.fraction)
    expect gap.abs() <= 48_000.0 * 1e-6
  }

  expect aged.is_settled() and aged.underruns == 0
}

test "a timeline whose first sample isn't due yet doesn't settle" {
  var early = Timeline.new(Settings { sample_rate: 1000, block_size: 100, packet_size: 100 })
  expect early.write(100, 1h) == :stored
  while early.lead_in > 100 {
    expect early.read() == :starting(100) and not early.is_settled()
  }
}
