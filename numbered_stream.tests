import random

import ./core/bits { bits_of }
import ./core/position { one }
import ./simulation/hydrophone { Conditions, Hydrophone }

// A stream with no ring and no list of gaps. It keeps each sample of its run by its number. It's
// told of faults, silence and overdue samples by the reports, and finds the stale samples itself.
type MapStream {
  settings: Settings,
  frames_read: Int = 0,
  run: MapRun? = none,

  // The highest number that an ended run's frames used, and the latest stamp that's old.
  last_played: Int = -1,
  last_old_stamp: Duration? = none,
}

type MapRun {
  samples: Map<Int, F32> = Map(),

  // The latest stamp of a packet that was kept. No stamp here is wild.
  latest: Duration,

  // The read position is this many 2^-32 samples past the run's first.
  first: Int,
  position: Int = 0,

  // No frame has used this number, or any after it.
  unused: Int,
}

fn MapRun.number(self) -> Int { @first + @position / one }

// Returns how many samples were waiting.
fn MapStream.end_run(edit self) -> Size {
  // The stream works this out in floats too, which can make it a microsecond early.
  micros = F64(@frames_read - @settings.delay_frames()) / (F64(@settings.sample_rate) / 1e6)
  overdue = micros.floor().to_int_clamped() * 1us
  @last_old_stamp = max(@last_old_stamp else overdue, overdue)
  run = @run.take() else return 0
  if run.unused > run.first {
    @last_played = max(@last_played, run.unused - 1)
    @last_old_stamp = max(@last_old_stamp else run.latest, run.latest)
  }

  run.samples.count((at, _) => at >= run.number())
}

fn MapStream.write(
  edit self,
  samples: [F32],
  stamp: Duration,
  number: Int,
  report: NumberedWriteReport,
) {
  waiting = if report is :overrun(_) { @end_run() } else { 0 }
  if @run is none {
    skipped = if report is :overrun(lost) | :late(lost) { lost - waiting } else { 0 }
    if skipped == samples.size { return }
    @run = MapRun { latest: stamp, first: number + skipped, unused: number + skipped }
  }

  is_old = @last_old_stamp is some(latest) and stamp <= latest
  edit run = @run else panic("there's a run by now")
  if is_old and number + samples.size - 1 - run.number() >= @settings.capacity() { return }
  for index, sample in samples {
    at = number + index
    if at < run.unused or run.samples.has(at) or (is_old and at <= @last_played) { continue }
    run.samples[at] = sample
    run.latest = max(run.latest, stamp)
  }
}

fn MapStream.read(edit self, step: Int, report: NumberedReadReport) -> List<F32> {
  size = @settings.block_size
  if report is :underrun(_) { _ = @end_run() }
  @frames_read += size
  silence = match report {
    :played => 0
    :patched(patch) => patch.silence
    :starting(frames) => frames
    :underrun(_) => size
  }

  var output = List.filled(silence, F32(0))
  while output.size < size {
    edit run = @run else panic("only a run has frames of sound")
    number = run.number()
    window = List.filled_by(32, tap => run.samples.get(number - 15 + tap) else F32(0))
    var frame = [F32(0)]
    expect resample(window, run.position % one, one, edit frame) == 1
    output.extend(frame)
    run.unused = number + 17
    run.position += step
  }

  output
}

// A packet's size, stamp and number.
type Header = (Size, Duration, Size)

// Draws a packet near the read position, or with no run, near `start`.
fn any_header(
  settings: Settings,
  timeline: NumberedTimeline,
  start: Int,
  edit rng: random.Rng,
) -> Header? {
  capacity = timeline.capacity()
  size = rng.below(if rng.chance(0.9) { settings.block_size + 1 } else { capacity + 30 })
  offset = rng.between(-40, capacity + 2) - size
  number = offset + if timeline.is_running { timeline.first_number + timeline.place } else { start }
  due = timeline.frames_read + timeline.lead_in + offset + size + rng.between(-3, 3)
  (size, (due - settings.delay_frames()) * 100ms, try Size.of(number))
}

// Sometimes draws one of the last few packets again, but not from the future, where it may be wild.
fn any_repeat(sent: [Header], timeline: NumberedTimeline, edit rng: random.Rng) -> Header? {
  if rng.chance(0.75) { return none }
  header = try sent.get(sent.size - 1 - rng.below(8))
  if header.1 <= timeline.frames_read * 100ms { header } else { none }
}

// Each packet is fresh noise, so a repeat that replaced a sample would be heard.
test "whatever the calls, it plays what a map of its samples would" (seed: u32) {
  var rng = random.new(seed)
  block_size = rng.between(1, 70)
  holdover_time: HoldoverTime? = each(none, 0s, rng.below(100) * 100ms)
  settings = Settings {
    sample_rate: 10,
    block_size,
    packet_size: 7,
    call_jitter: 0s,
    holdover_time,
  }

  var stream = NumberedStream.new(settings), alone = NumberedTimeline.new(settings)
  var model = MapStream { settings }, block = List.filled(block_size, F32(9))
  start = if rng.chance(0.5) { 2000 } else { 1 << 55 }
  var sent = List<Header>()
  for _ in 0..40 {
    for _ in 0..rng.below(5) {
      header = any_repeat(sent, alone, edit rng) else any_header(settings, alone, start, edit rng)
      (size, stamp, number) = header else continue
      sent.push((size, stamp, number))
      samples = List.filled_by(size, _ => F32(2.0 * rng.float() - 1.0))
      report = stream.write(samples, stamp, number)
      expect report == alone.write(size, stamp, number)
      model.write(samples, stamp, number, report)
    }

    for _ in 0..(if rng.chance(0.02) { 40 } else { rng.below(2) }) {
      step = alone.step()
      block.fill(9.0)
      report = stream.read(edit block)
      expect report == alone.read() and stream.timeline == alone
      expect bits_of(block) == bits_of(model.read(step, report))
    }
  }
}

test "with a perfect link, a drifting clock's frames are a plain stream's to the bit" {
  settings = Settings { sample_rate: 2000, block_size: 64, packet_size: 30 }
  holdover_time: HoldoverTime? = each(none, 0s, 120s)
  conditions = Conditions { drift_ppm: each(-200.0, 200.0), is_ragged: true, start: -0.1 }
  var hydrophone = Hydrophone.new(settings, conditions), rng = random.new(1)
  var numbered = NumberedStream.new(Settings { ..settings, holdover_time })
  var plain = Stream.new(settings)
  var block = [F32(9); 64], expected = [F32(9); 64]
  while not plain.timeline.is_settled() {
    now = hydrophone.read_time(plain.timeline.frames_read)
    while hydrophone.packet_by(now) is some(packet) {
      samples = List.filled_by(packet.size, _ => F32(rng.float()))
      _ = numbered.write(samples, packet.stamp, (1 << 55) + plain.timeline.written)
      _ = plain.write(samples, packet.stamp)
    }

    expect numbered.read(edit block) == :played and plain.read(edit expected) == :played
    expect bits_of(block) == bits_of(expected)
  }
}

// A packet that was sent, and how many of its first samples frames have used since it was kept.
type Sent { size: Size, stamp: Duration, number: Size, run: Int? = none, played: Size = 0 }

// A stream whose runs are counted, and that's given NaN for any sample that it has played.
type Witness { stream: NumberedStream, sent: List<Sent> = [], run: Int = 0 }

fn Witness.write(edit self, index: Size) -> NumberedWriteReport {
  edit packet = @sent[index]
  samples = List.filled_by(packet.size, at => if at < packet.played { F32.nan() } else { F32(1) })
  report = @stream.write(samples, packet.stamp, packet.number)
  if report is :overrun(_) { @run += 1 }
  if report is :stored | :overrun(0) { packet.run = @run }
  report
}

fn Witness.read(edit self, edit block: [F32]) {
  report = @stream.read(edit block)
  expect not block.any(frame => frame.is_nan())
  if report is :underrun(_) { @run += 1 }

  timeline = @stream.timeline
  if timeline.place == 0 { return }
  for edit packet in @sent {
    if packet.run == @run {
      packet.played =
        (timeline.first_number + timeline.place + 15 - packet.number).clamp(0, packet.size)
    }
  }
}

// Stamps can be out by several packets, so a repeat may look as if it's still to be played.
test "whatever the faults and the count do, no repeat is heard, or ends a run" (seed: u32) {
  var rng = random.new(seed)
  settings = Settings {
    sample_rate: 1000,
    block_size: rng.between(1, 20),
    packet_size: rng.between(1, 40),
    stamp_jitter: rng.below(50) * 1ms,
    call_jitter: rng.below(5) * 1ms,
    holdover_time: each(0s, rng.below(50) * 1ms),
  }

  conditions = Conditions { seed: seed + (1 << 40), stamps: :extreme, is_ragged: rng.chance(0.5) }
  var hydrophone = Hydrophone.new(settings, conditions)
  var witness = Witness { stream: NumberedStream.new(settings) }
  var block = List.filled(settings.block_size, F32(0)), number: Size = 0, down_until = 0.0
  wild_stamp_at = rng.below(100)
  while witness.stream.timeline.frames_read < 4000 {
    now = hydrophone.read_time(witness.stream.timeline.frames_read)
    if rng.below(300) < settings.block_size { down_until = now + 0.3 * rng.float() }
    while hydrophone.packet_by(now) is some(packet) {
      if rng.below(1000) < packet.size {
        number = rng.below(if rng.chance(0.8) { 3000 } else { 1 << 40 })
      }

      stamp = packet.stamp + if witness.sent.size == wild_stamp_at { 1h } else { 0s }
      witness.sent.push(Sent { size: packet.size, stamp, number })
      number += packet.size
      if packet.start > down_until { _ = witness.write(witness.sent.size - 1) }
    }

    witness.read(edit block)
    newest = witness.sent.find_last_where(packet => packet.played > 0) else continue
    index = newest - rng.below(if rng.chance(0.8) { 3 } else { 100 })
    if index >= 0 and witness.sent[index].played > 0 {
      expect witness.write(index) is not :overrun(_)
    }
  }
}
