import random

import ./cases/schedule { is_read_before }
import ./core/bits { bits_of }
import ./core/position { one }
import ./simulation/hydrophone { Conditions, Hydrophone }

// A stream with no ring and no list of gaps. It keeps each sample of its run by its number.
type MapStream {
  samples: Map<Int, F32> = Map(),

  // The read position is this many 2^-32 samples past the run's first.
  first: Int = 0,
  position: Int = 0,
  is_running: Bool = false,

  // No frame has used this number, or any after it.
  unused: Int = 0,
}

fn MapStream.write(edit self, samples: [F32], number: Int, report: NumberedWriteReport) {
  if report is :overrun(_) or not @is_running {
    waiting = @samples.count((at, _) => at >= @first + @position / one)
    skipped = if report is :overrun(lost) | :late(lost) { lost - waiting } else { 0 }
    first = number + skipped
    self = MapStream { first, unused: first, is_running: skipped < samples.size }
  }

  for index, sample in samples {
    if number + index >= @unused { _ = @samples.get_or_insert(number + index, sample) }
  }
}

fn MapStream.read(edit self, size: Size, step: Int, report: NumberedReadReport) -> List<F32> {
  if report is :underrun(_) { self = MapStream {} }
  silence = match report {
    :played => 0
    :patched(patch) => patch.silence
    :starting(frames) => frames
    :underrun(_) => size
  }

  var output = List.filled(silence, F32(0))
  while output.size < size {
    number = @first + @position / one
    window = List.filled_by(32, tap => @samples.get(number - 15 + tap) else F32(0))
    var frame = [F32(0)]
    expect resample(window, @position % one, one, edit frame) == 1
    output.extend(frame)
    @unused = number + 17
    @position += step
  }

  output
}

// Each packet is fresh noise, so a repeat that replaced a sample would be heard.
test "whatever the calls, it plays what a map of its samples would" (seed: u32) {
  var rng = random.new(seed)
  block_size = rng.between(1, 70)
  holdover_time: HoldoverTime? = each(none, 0s, rng.below(100) * 100ms)
  settings = Settings {
    sample_rate: 10,
    block_size,
    packet_size: 7,
    call_jitter: 0s,
    holdover_time,
  }

  capacity = settings.capacity()
  var stream = NumberedStream.new(settings), alone = NumberedTimeline.new(settings)
  var plain = MapStream {}, block = List.filled(block_size, F32(9))
  start = if rng.chance(0.5) { 2000 } else { 1 << 55 }
  for _ in 0..40 {
    for _ in 0..rng.below(4) {
      size = rng.below(if rng.chance(0.9) { block_size + 1 } else { capacity + 30 })
      offset = rng.between(-40, capacity + 2) - size
      number = offset + if alone.is_running { alone.first_number + alone.place } else { start }
      if number < 0 { continue }
      due = alone.frames_read + alone.lead_in + offset + size + rng.between(-3, 3)
      stamp = (due - settings.delay_frames()) * 100ms
      samples = List.filled_by(size, _ => F32(2.0 * rng.float() - 1.0))
      repeats = left_over(alone, size, stamp, number) else 0
      report = stream.write(samples, stamp, number)
      expect report == alone.write(size, stamp, number)
      plain.write(samples[repeats..], number + repeats, report)
    }

    for _ in 0..(if rng.chance(0.02) { 40 } else { rng.below(2) }) {
      step = alone.step()
      block.fill(9.0)
      report = stream.read(edit block)
      expect report == alone.read() and stream.timeline == alone
      expect bits_of(block) == bits_of(plain.read(block_size, step, report))
    }
  }
}

test "with a perfect link, a drifting clock's frames are a plain stream's to the bit" {
  settings = Settings { sample_rate: 2000, block_size: 64, packet_size: 30 }
  holdover_time: HoldoverTime? = each(none, 0s, 120s)
  conditions = Conditions { drift_ppm: each(-200.0, 200.0), is_ragged: true, start: -0.1 }
  var hydrophone = Hydrophone.new(settings, conditions), rng = random.new(1)
  var numbered = NumberedStream.new(Settings { ..settings, holdover_time })
  var plain = Stream.new(settings)
  var block = [F32(9); 64], expected = [F32(9); 64]
  while not plain.timeline.is_settled() {
    now = hydrophone.read_time(plain.timeline.frames_read)
    while hydrophone.packet_by(now) is some(packet) {
      samples = List.filled_by(packet.size, _ => F32(rng.float()))
      _ = numbered.write(samples, packet.stamp, (1 << 55) + plain.timeline.written)
      _ = plain.write(samples, packet.stamp)
    }

    expect numbered.read(edit block) == :played and plain.read(edit expected) == :played
    expect bits_of(block) == bits_of(expected)
  }
}

// The rest are the tickets' cases, with no drift, and the default settings but for the holdover.

// Packet k of the hydrophone has 480 samples, the number 480k, and the stamp 10(k + 1) ms.
type Delivery { at: Duration, stamp: Duration, number: Size, content: Content }
type Content = sound(Size) | silence | nans

fn on_time(packet: Size) -> Delivery {
  stamp = (packet + 1) * 10ms
  Delivery { at: stamp, stamp, number: 480 * packet, content: :sound(packet) }
}

fn perfect_link(length: Duration) -> List<Delivery> { List.filled_by(length.ms() / 10, on_time) }

// A link on which so many packets never come, from packet 6000 on.
fn link_without(lost: Size, length: Duration) -> List<Delivery> {
  var link = perfect_link(length)
  link.remove_range(6000, 6000 + lost)
  link
}

fn Content.samples(self) -> List<F32> {
  match self {
    :sound(packet) => List.filled_by(480, index => F32(1 + (480 * packet + index) % 1009))
    :silence => List.filled(480, F32(0))
    :nans => List.filled(480, F32.nan())
  }
}

// Every case's trouble is in these frames, from block 2810 on.
const compared_from = 2810 * 1024
const compared_to = 2870 * 1024

type Outcome {
  timeline: NumberedTimeline,
  output: List<F32> = [],

  // The writes that weren't stored, by their numbers, and the blocks after the third that weren't
  // played, by theirs.
  writes: List<(Size, NumberedWriteReport)> = [],
  reads: List<(Size, NumberedReadReport)> = [],

  // Whether it was settled at every block from 41 s on, and aligned at every one that it was.
  stayed_settled: Bool = true,
  stayed_aligned: Bool = true,
}

// Deliveries at the same time are made in the order of the list.
fn play_numbered(deliveries: [Delivery], holdover_time: HoldoverTime? = none) -> Outcome {
  settings = Settings { holdover_time }
  var stream = NumberedStream.new(settings), block = [F32(9); 1024], newest = deliveries[0]
  var outcome = Outcome { timeline: NumberedTimeline.new(settings) }
  for delivery in deliveries.sorted_by(each => each.at) {
    while is_read_before(stream.timeline.frames_read, delivery.at) {
      frame = stream.timeline.frames_read
      report = stream.read(edit block)
      expect report == outcome.timeline.read()
      if compared_from <= frame < compared_to { outcome.output.extend(block) }
      if report != :played and frame > 2048 { outcome.reads.push((frame / 1024, report)) }
      if stream.timeline.is_settled() {
        if lag_of(stream.timeline, newest).abs() > 66e-6 { outcome.stayed_aligned = false }
      } else if frame >= 41 * 48_000 {
        outcome.stayed_settled = false
      }
    }

    report = stream.write(delivery.content.samples(), delivery.stamp, delivery.number)
    expect report == outcome.timeline.write(480, delivery.stamp, delivery.number)
    if report == :stored {
      newest = delivery
    } else {
      outcome.writes.push((delivery.number, report))
    }
  }

  expect stream.timeline == outcome.timeline
  outcome
}

// How many seconds later than it should the next frame plays its sound, by a packet of the run.
fn lag_of(timeline: NumberedTimeline, packet: Delivery) -> F64 {
  unplayed = packet.number + 480 - timeline.first_number - timeline.place
  frames = F64(timeline.frames_read - 2213 + unplayed) - F64(timeline.fraction) / F64(one)
  frames / 48_000.0 - packet.stamp.float_seconds()
}

fn play_plain(deliveries: [Delivery]) -> List<F32> {
  var stream = Stream.new(), block = [F32(9); 1024], output = List<F32>()
  for delivery in deliveries {
    while is_read_before(stream.timeline.frames_read, delivery.at) {
      is_compared = compared_from <= stream.timeline.frames_read < compared_to
      expect stream.read(edit block) is not :underrun(_)
      if is_compared { output.extend(block) }
    }

    expect stream.write(delivery.content.samples(), delivery.stamp) == :stored
  }

  expect output.size == compared_to - compared_from
  output
}

// The reports of a stretch of patched frames, which begins at frame 661 of block 2814.
fn patched_until(last_block: Size, last_frame: Size) -> List<(Size, NumberedReadReport)> {
  List.filled_by(last_block - 2813, index => {
    first = if index == 0 { 661 } else { 0 }
    last = if 2814 + index == last_block { last_frame } else { 1023 }
    (2814 + index, NumberedReadReport.patched(Patch { first, last }))
  })
}

fn stale_packets(first: Size, count: Size) -> List<(Size, NumberedWriteReport)> {
  List.filled_by(count, index => (480 * (first + index), NumberedWriteReport.stale(480)))
}

fn Outcome.expect_ridden_out(self, missing: Size, discarded: Size) {
  expect @timeline.missing == missing and @timeline.discarded == discarded
  expect @timeline.overruns == 0 and @timeline.underruns == 0
  expect @stayed_settled and @stayed_aligned
}

test "packets that never come are played as silence, and reported" {
  (lost, last_block, last_frame) = each((1, 2815, 147), (100, 2861, 563))
  var silenced = perfect_link(62s)
  for edit delivery in silenced[6000..6000 + lost] { delivery.content = :silence }

  outcome = play_numbered(link_without(lost, 64s))
  expect outcome.writes.is_empty() and outcome.reads == patched_until(last_block, last_frame)
  expect bits_of(outcome.output) == bits_of(play_plain(silenced))
  outcome.expect_ridden_out(missing: 480 * lost, discarded: 0)
}

test "a packet that's out of order is heard in its place, and a repeat isn't heard at all" {
  var link = perfect_link(64s)
  link[6000].at = 60.025s
  link.push(Delivery { at: 60.026s, stamp: 70s, number: 480 * 6000, content: :nans })

  outcome = play_numbered(link)
  expect outcome.writes == stale_packets(6000, 1) and outcome.reads.is_empty()
  expect bits_of(outcome.output) == bits_of(play_plain(perfect_link(62s)))
  outcome.expect_ridden_out(missing: 0, discarded: 480)
}

test "of a packet that's held up, the samples that no frame has used are heard in their places" {
  var link = perfect_link(64s)
  link[6000].at = 60.045s

  outcome = play_numbered(link)
  expect outcome.writes == [(480 * 6000, :stale(363))] and outcome.reads == patched_until(2815, 30)
  outcome.expect_ridden_out(missing: 363, discarded: 363)

  start = 480 * 6000 + 2213 - compared_from
  expect outcome.output[start..start + 480] == [F32(0); 363] + Content.sound(6000).samples()[363..]
}

test "a backlog loses only what frames have used, and causes no fault" {
  var link = perfect_link(64s)
  for edit delivery in link[6000..6016] { delivery.at = 60.17s }

  outcome = play_numbered(link)
  expect outcome.writes == stale_packets(6000, 13) + [(480 * 6013, :stale(267))]
  expect outcome.reads == patched_until(2821, 30)
  outcome.expect_ridden_out(missing: 6507, discarded: 6507)
}

test "when the hydrophone's count starts again, a new run begins after the holdover" {
  var link = perfect_link(102s)
  for edit delivery in link[6000..] { delivery.number -= 480 * 6000 }

  outcome = play_numbered(link)
  expect outcome.writes == stale_packets(0, 103)
  expect outcome.reads == patched_until(2860, 1023) + [(2861, :underrun(0)), (2862, :starting(965))]
  expect outcome.timeline.missing == 47_467 and outcome.timeline.discarded == 49_440
  expect outcome.timeline.underruns == 1 and outcome.timeline.overruns == 0
  expect outcome.timeline.is_settled() and outcome.stayed_aligned
}

test "a gap that's within a longer holdover is patched, and the stream stays settled" {
  (holdover_time, lost, last_block, last_frame) = each((5s, 300, 2955, 307), (2s, 200, 2908, 435))
  outcome = play_numbered(link_without(lost, 70s), holdover_time)
  expect outcome.writes.is_empty() and outcome.reads == patched_until(last_block, last_frame)
  outcome.expect_ridden_out(missing: 480 * lost, discarded: 0)
}

test "a gap that's past a longer holdover is an underrun, and the stream settles again" {
  outcome = play_numbered(link_without(203, 103s), holdover_time: 2s)
  expect outcome.writes.is_empty()
  expect outcome.reads == patched_until(2907, 1023) + [(2908, :underrun(0)), (2909, :starting(837))]
  expect outcome.timeline.missing == 95_595 and outcome.timeline.underruns == 1
  expect not outcome.stayed_settled and outcome.timeline.is_settled() and outcome.stayed_aligned
}

test "with no holdover, a gap that has later samples waiting behind it is still patched" {
  outcome = play_numbered(link_without(1, 64s), holdover_time: 0s)
  expect outcome.writes.is_empty() and outcome.reads == patched_until(2815, 147)
  outcome.expect_ridden_out(missing: 480, discarded: 0)
}

test "with no holdover, any other gap is an underrun" {
  outcome = play_numbered(link_without(10, 64s), holdover_time: 0s)
  expect outcome.reads == [
    (2814, :underrun(677)),
    (2815, :underrun(0)),
    (2816, :underrun(0)),
    (2817, :underrun(0)),
    (2818, :starting(1024)),
    (2819, :starting(357)),
  ]

  expect outcome.timeline.missing == 0 and outcome.timeline.discarded == 677
}

test "a shorter holdover gets over a count that starts again sooner" {
  var link = perfect_link(101s)
  for edit delivery in link[6000..] { delivery.number -= 480 * 6000 }

  outcome = play_numbered(link, holdover_time: 250ms)
  expect outcome.writes == stale_packets(0, 28)
  expect outcome.reads == patched_until(2825, 1023) + [(2826, :underrun(0)), (2827, :starting(805))]
  expect outcome.timeline.missing == 11_627 and outcome.timeline.discarded == 13_440
  expect outcome.timeline.is_settled() and outcome.stayed_aligned
}

test "a plain stream ignores the holdover" {
  var chosen = Stream.new(Settings { holdover_time: 5s }), usual = Stream.new()
  var block = [F32(9); 1024], expected = [F32(9); 1024]
  for delivery in link_without(10, 64s) {
    while is_read_before(usual.timeline.frames_read, delivery.at) {
      expect chosen.read(edit block) == usual.read(edit expected)
        and bits_of(block) == bits_of(expected)
    }

    samples = delivery.content.samples()
    expect chosen.write(samples, delivery.stamp) == usual.write(samples, delivery.stamp)
  }

  expect chosen.timeline == usual.timeline and usual.timeline.underruns > 0
}

test "a repeat that comes just after an underrun isn't heard again" {
  var stream = NumberedStream.new(Settings { holdover_time: 0s, block_size: 64, stamp_jitter: 5ms })
  var block = [F32(9); 64], output = List<F32>(), samples = [F32(0); 480]
  for k in 0..100 {
    stamp = if k == 99 { 1005ms } else { (k + 1) * 10ms }
    while is_read_before(output.size, stamp) {
      expect stream.read(edit block) is not :underrun(_)
      output.extend(block)
    }

    if k == 99 { samples[380] = 1.0 }
    expect stream.write(samples, stamp, 480 * k) == :stored
  }

  while output.size < 900 * 64 {
    if output.size == 811 * 64 { expect stream.timeline.place == 47_972 }
    report = stream.read(edit block)
    if output.size <= 811 * 64 { expect (report is :underrun(_)) == (output.size == 811 * 64) }
    if output.size == 811 * 64 {
      // The last frame was on place 47,971, so it used all but the packet's last 12 samples.
      discarded = stream.timeline.discarded
      expect stream.write(samples, 1005ms, 480 * 99) == :late(468)
      expect stream.timeline.discarded == discarded + 468
    }

    output.extend(block)
  }

  expect output[51_831] > 0.5 and output[51_900..].all(frame => frame == 0.0)
}

// A packet that was sent, and how many of its first samples frames have used since it was kept.
type Sent { size: Size, stamp: Duration, number: Size, run: Int? = none, played: Size = 0 }

// A stream whose runs are counted, and that's given NaN for any sample that it has played.
type Witness { stream: NumberedStream, sent: List<Sent> = [], run: Int = 0 }

fn Witness.write(edit self, index: Size) -> NumberedWriteReport {
  edit packet = @sent[index]
  samples = List.filled_by(packet.size, at => if at < packet.played { F32.nan() } else { F32(1) })
  report = @stream.write(samples, packet.stamp, packet.number)
  if report is :overrun(_) { @run += 1 }
  if report is :stored | :overrun(0) { packet.run = @run }
  report
}

fn Witness.read(edit self, edit block: [F32]) {
  report = @stream.read(edit block)
  expect not block.any(frame => frame.is_nan())
  if report is :underrun(_) { @run += 1 }

  timeline = @stream.timeline
  if timeline.place == 0 { return }
  for edit packet in @sent {
    if packet.run == @run {
      packet.played =
        (timeline.first_number + timeline.place + 15 - packet.number).clamp(0, packet.size)
    }
  }
}

// Stamps can be out by several packets, so a repeat may look as if it's still to be played.
test "whatever the faults and the count do, no repeat is heard, or ends a run" (seed: u32) {
  var rng = random.new(seed)
  settings = Settings {
    sample_rate: 1000,
    block_size: rng.between(1, 20),
    packet_size: rng.between(1, 40),
    stamp_jitter: rng.below(50) * 1ms,
    call_jitter: rng.below(5) * 1ms,
    holdover_time: each(0s, rng.below(50) * 1ms),
  }

  conditions = Conditions { seed: seed + (1 << 40), stamps: :extreme, is_ragged: rng.chance(0.5) }
  var hydrophone = Hydrophone.new(settings, conditions)
  var witness = Witness { stream: NumberedStream.new(settings) }
  var block = List.filled(settings.block_size, F32(0)), number: Size = 0, down_until = 0.0
  wild_stamp_at = rng.below(100)
  while witness.stream.timeline.frames_read < 4000 {
    now = hydrophone.read_time(witness.stream.timeline.frames_read)
    if rng.below(300) < settings.block_size { down_until = now + 0.3 * rng.float() }
    while hydrophone.packet_by(now) is some(packet) {
      if rng.below(1000) < packet.size {
        number = rng.below(if rng.chance(0.8) { 3000 } else { 1 << 40 })
      }

      stamp = packet.stamp + if witness.sent.size == wild_stamp_at { 1h } else { 0s }
      witness.sent.push(Sent { size: packet.size, stamp, number })
      number += packet.size
      if packet.start > down_until { _ = witness.write(witness.sent.size - 1) }
    }

    witness.read(edit block)
    newest = witness.sent.find_last_where(packet => packet.played > 0) else continue
    index = newest - rng.below(if rng.chance(0.8) { 3 } else { 100 })
    if index >= 0 and witness.sent[index].played > 0 {
      expect witness.write(index) is not :overrun(_)
    }
  }
}
