import random

import ./settings { HoldoverTime }
import ./timeline { Timeline }

fn with_first_packet() -> NumberedTimeline {
  var timeline = NumberedTimeline.new()
  expect timeline.write(480, 10ms, 1_000_000) == :stored
  timeline
}

test "a packet fits, overruns or is stale by its number" {
  (number, stamp, report, waiting) = each(
    (1_002_428, 60_583us, NumberedWriteReport.stored, 960),
    (1_002_429, 60_604us, NumberedWriteReport.overrun(480), 480),
    (999_900, 7917us, NumberedWriteReport.stale(480), 480),
    (1_000_400, 18_333us, NumberedWriteReport.stale(80), 880),
  )

  var timeline = with_first_packet()
  expect timeline.write(480, stamp, number) == report
  expect timeline.waiting == waiting and timeline.missing == 0
  expect timeline.written == 960 and timeline.consumed == 960 - waiting
  expect timeline.discarded == 960 - waiting
}

test "a packet that's larger than the capacity fits, if it ends soon enough" {
  (number, report, waiting) = each(
    (999_908, NumberedWriteReport.stale(572), 2908),
    (999_909, NumberedWriteReport.overrun(3480), 0),
  )

  var timeline = with_first_packet()
  expect timeline.write(3000, 60_583us, number) == report
  expect timeline.waiting == waiting and timeline.is_running == (waiting > 0)
}

test "a run plays on past its newest sample" {
  var timeline = with_first_packet()
  expect timeline.read() == :starting(1024) and timeline.read() == :starting(1024)
  expect timeline.read() == :patched(Patch { first: 629, last: 1023, silence: 165 })
  expect timeline.written == 480 and timeline.consumed == 480 and timeline.waiting == 0
  expect timeline.missing == 395
}

// The third block uses 875 places, and each after it 1,024 more, so the fiftieth ends at 49,003.
test "a run plays for just the holdover past its highest sample" {
  (size, report) = each(
    (1003, NumberedReadReport.patched(Patch { first: 0, last: 1023 })),
    (1002, NumberedReadReport.underrun(0)),
  )

  var timeline = NumberedTimeline.new()
  expect timeline.write(480, 10ms, 0) == :stored
  expect timeline.write(size - 480, size * 1s / 48_000, 480) == :stored
  for _ in 0..49 { expect timeline.read() is not :underrun(_) }
  expect timeline.read() == report
  expect timeline.missing == if size == 1003 { 48_000 } else { 46_977 }
}

// The 472nd block ends at place 481,131.
test "a run that has never been settled plays for just a quarter of the settle time past it" {
  (size, is_underrun) = each((1131, false), (1130, true))
  var timeline = NumberedTimeline.new(Settings { holdover_time: 120s })
  expect timeline.write(size, size * 1s / 48_000, 0) == :stored
  for _ in 0..471 { expect timeline.read() is not :underrun(_) }
  expect (timeline.read() is :underrun(_)) == is_underrun
}

test "an empty packet changes nothing, and nor does a stale one but for the counts" {
  var timeline = with_first_packet()
  before = copy timeline
  expect timeline.write(0, 1h, each(0, 1 << 55)) == :stored and timeline == before
  expect timeline.write(480, 1h, each(0, 1_000_000)) == :stale(480)
  expect timeline == NumberedTimeline { ..before, written: 960, consumed: 480, discarded: 480 }
}

// The default holdover is 1,250 samples, so fifty reads of the larger blocks go past it.
const tiny = Settings {
  sample_rate: 10,
  block_size: 13,
  packet_size: 7,
  stamp_jitter: 0s,
  call_jitter: 0s,
}

// The rules of README.md and NOTES.md, a sample and a frame at a time. A plain timeline says how a
// run begins.
type NumberedModel {
  settings: Settings,
  written: Int = 0,
  consumed: Int = 0,
  discarded: Int = 0,
  missing: Int = 0,
  overruns: Int = 0,
  underruns: Int = 0,
  frames_read: Int = 0,
  run: NumberedRunModel? = none,

  // The numbers that ended runs have used, and the stamps that are from before the last fault.
  played: Set<Int> = Set(),
  old_stamps: List<Duration> = [],
}

type NumberedRunModel {
  first: Int,
  lead_in: Int,

  // This is in units of 2^-32 samples from the first. The sets hold the samples' numbers.
  position: Int = 0,
  filled: Set<Int> = Set(),
  used: Set<Int> = Set(),

  // The stamps of the packets that were kept, and of the misnumbered ones since the last of those.
  stamps: List<Duration>,
  misnumbered: Set<Duration> = Set(),
}

fn NumberedRunModel.number(self) -> Int { @first + @position / one }

fn NumberedRunModel.fits(self, size: Size, number: Size, settings: Settings) -> Bool {
  number + size - 1 - @number() < settings.capacity()
}

fn NumberedModel.waiting(self) -> Size {
  run = @run else return 0
  run.filled.count(number => number >= run.number())
}

fn NumberedModel.discard(edit self, count: Size) -> Size {
  @consumed += count
  @discarded += count
  count
}

// The settings here have no call jitter.
fn NumberedModel.is_on_time(self, stamp: Duration) -> Bool {
  (stamp.ms() * @settings.sample_rate / 1000 - @frames_read).abs() <= @settings.block_size
}

// No stamp here is wild.
fn NumberedModel.is_old(self, stamp: Duration) -> Bool {
  @old_stamps.any(earlier => stamp <= earlier)
}

fn NumberedModel.end_run(edit self) {
  if @run.take() is some(run) and not run.used.is_empty() {
    @played.add_all(run.used)
    @old_stamps.extend(run.stamps)
  }

  @old_stamps.push((@frames_read - @settings.delay_frames()) * 1s / @settings.sample_rate)
}

// The first number that a packet with this stamp may have kept.
fn NumberedModel.first_unplayed(self, stamp: Duration) -> Int {
  if @is_old(stamp) and @played.keys().max() is some(highest) { highest + 1 } else { 0 }
}

fn NumberedModel.write(
  edit self,
  size: Size,
  stamp: Duration,
  number: Size,
) -> NumberedWriteReport {
  if size == 0 { return :stored }
  @written += size
  is_misnumbered_if_stale = @waiting() == 0 and @is_on_time(stamp)
  (is_old, first_unplayed) = (@is_old(stamp), @first_unplayed(stamp))
  if edit @run is some(run) and (is_old or run.fits(size, number, @settings)) {
    fits = run.fits(size, number, @settings)
    var stale: Size = 0
    for sample in number..number + size {
      if not fits
          or sample < max(run.first, first_unplayed)
          or run.filled.has(sample)
          or run.used.has(sample) {
        stale += 1
      } else {
        run.filled.add(sample)
      }
    }

    if stale < size {
      run.stamps.push(stamp)
      run.misnumbered = Set()
    } else if is_misnumbered_if_stale {
      run.misnumbered.add(stamp)
    }

    return if stale == 0 { :stored } else { :stale(@discard(stale)) }
  }

  var plain = Timeline.new(@settings)
  while plain.frames_read < @frames_read { _ = plain.read() }
  is_overrun = plain.write(size, stamp) is :overrun(_) or @run is not none
  waiting = @waiting()
  if is_overrun { @end_run() }
  first = @first_unplayed(stamp).clamp(number + plain.discarded, number + size)
  lost = @discard(waiting + first - number)
  if first < number + size {
    filled = Set.of(List.filled_by(number + size - first, index => first + index))
    lead_in = plain.lead_in + first - number - plain.discarded
    @run = NumberedRunModel { first, lead_in, filled, stamps: [stamp] }
  }

  if is_overrun { @overruns += 1 }
  if is_overrun { :overrun(lost) } else if lost > 0 { :late(lost) } else { :stored }
}

fn NumberedModel.underrun(edit self) -> NumberedReadReport {
  lost = @discard(@waiting())
  @end_run()
  @frames_read += @settings.block_size
  @underruns += 1
  :underrun(lost)
}

// No run here lasts long enough to settle.
fn NumberedModel.longest_gap(self, run: NumberedRunModel) -> Size {
  share = if run.misnumbered.size >= 2 { 40 } else { 4 }
  min(@settings.holdover(), @settings.settle_time().ms() * @settings.sample_rate / 1000 / share)
}

fn NumberedModel.read(edit self, step: Int) -> NumberedReadReport {
  block = @settings.block_size
  if @written == 0 {
    @frames_read += block
    return :starting(block)
  }

  var run = copy (@run else return @underrun())
  var silence: Size = 0, missing = 0, patched = List<Size>()
  furthest = (run.filled.keys().max() else panic("a run has a sample")) + @longest_gap(run)
  for frame in 0..block {
    if run.lead_in > 0 {
      run.lead_in -= 1
      silence += 1
      continue
    }

    for number in max(run.number() - 15, run.first)..=run.number() + 16 {
      if number > furthest { return @underrun() }
      if not run.filled.has(number) {
        patched.push(frame)
        if not run.used.has(number) { missing += 1 }
      }

      run.used.add(number)
    }

    run.position += step
  }

  waiting = @waiting()
  @run = run
  @frames_read += block
  @consumed += waiting - @waiting()
  @missing += missing
  if patched.first() is some(first) and patched.last() is some(last) {
    return :patched(Patch { first, last, silence })
  }

  if silence > 0 { :starting(silence) } else { :played }
}

fn expect_same_counts(timeline: NumberedTimeline, model: NumberedModel) {
  expect timeline.written == model.written and timeline.waiting == model.waiting()
  expect timeline.consumed == model.consumed and timeline.discarded == model.discarded
  expect timeline.written == timeline.consumed + timeline.waiting
  expect timeline.missing == model.missing and timeline.frames_read == model.frames_read
  expect timeline.overruns == model.overruns and timeline.underruns == model.underruns
  expect timeline.is_running == (model.run is not none)
}

// Stamps that are off target move the step, so that a frame may pass no place, or two.
test "whatever the calls, it follows the rules for each sample and frame" (seed: u32) {
  var rng = random.new(seed)
  block_size = rng.between(1, 45)
  holdover_time: HoldoverTime? = each(none, 0s, rng.below(50) * 100ms, rng.below(1201) * 100ms)
  settings = Settings { ..tiny, block_size, holdover_time }
  capacity = settings.capacity()
  var timeline = NumberedTimeline.new(settings), model = NumberedModel { settings }
  start = if rng.chance(0.5) { 2000 } else { 1 << 55 }
  largest = rng.between(1, capacity + 30)
  for _ in 0..60 {
    for _ in 0..rng.below(4) {
      size = rng.below(if rng.chance(0.9) { 9 } else { largest + 1 })
      offset = rng.between(-40, capacity + 2) - size
      number = offset
        + if timeline.is_running { timeline.first_number + timeline.place } else { start }
      due = timeline.frames_read + timeline.lead_in + offset + size + rng.between(-3, 3)
      stamp = (due - settings.delay_frames()) * 100ms
      if number < 0 { continue }
      expect timeline.write(size, stamp, number) == model.write(size, stamp, number)
      expect_same_counts(timeline, model)
    }

    for _ in 0..(if rng.chance(0.03) { 50 } else { rng.below(2) }) {
      step = timeline.step()
      expect timeline.read() == model.read(step)
      expect_same_counts(timeline, model)
    }
  }
}
