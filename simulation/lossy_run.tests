import random

import ../core/reports { NumberedReadReport }
import ../core/settings { HoldoverTime }
import ../core/timeline { Timeline }
import ./array { dozen }
import ./drawing {
  Circumstances, Setup, any_holdover, any_jump, any_magnitude, any_settings,
  any_settings_for_a_jump, link_rng, time_to_work_off,
}
import ./hydrophone { StampJitter }

test "an hour of the dozen on lossy links has no fault, and stays settled and aligned" {
  conditions = dozen[each(0..12)]
  var run = LossyRun.new(Settings {}, conditions), rng = link_rng(conditions.seed)
  run.run_until(1h, packet => {
    draw = rng.below(100)
    if packet.start.floor_mod(60.0) >= 59.5 { return :lost }
    match draw {
      0..5 => :lost
      5 => :repeated
      6 => :swapped
      else => :delivered
    }
  })

  expect run.timeline.missing > 9_000_000 and run.timeline.discarded > 1_500_000
  expect run.faults() == 0 and run.stayed_aligned() and not run.has_relapsed
  expect run.settled_at is some(time) and time.float_seconds() <= conditions.start + 60.0
}

test "with a longer holdover, an hour of the dozen rides out two seconds' loss in each minute" {
  conditions = dozen[each(0..12)]
  var run = LossyRun.new(Settings { holdover_time: 3s }, conditions)
  run.run_until(1h, packet => if packet.start.floor_mod(60.0) >= 58.0 { :lost } else { :delivered })
  expect run.timeline.missing > 119 * 48_000 and run.timeline.discarded == 0
  expect run.faults() == 0 and run.stayed_aligned() and not run.has_relapsed
  expect run.settled_at is some(time) and time.float_seconds() <= conditions.start + 41.0
}

test "with only every 90th packet it unsettles before it's misaligned, and later settles again" (
  seed: u32,
) {
  var run = LossyRun.new(Settings {}, Conditions { seed, drift_ppm: 150.0, drift: :rising })
  run.run_until(60s, _ => :delivered)
  expect run.timeline.is_settled()

  var count = 0
  run.run_until(600s, _ => {
    count += 1
    if count % 90 == 0 { :delivered } else { :lost }
  })

  expect not run.timeline.is_settled() and run.hydrophone.drift.is_near(162e-6, 0.01e-6)
  run.run_until(720s, _ => :delivered)
  expect run.timeline.is_settled() and run.stayed_aligned() and run.faults() == 0
}

// With exact stamps the tolerance is 8 us, and the drift alone would be that far off in 40 ms.
test "four seconds of gaps at any time leave it to settle within 60 s, and stay aligned" {
  settings = Settings { stamp_jitter: each(0s, 250us), holdover_time: each(none, some(4s)) }
  from = each(0.0, 0.5, 1.0, 1.6, 2.0, 3.0, 6.0, 14.0, 38.0, 41.0)
  conditions = Conditions { drift_ppm: each(-200.0, 198.0), drift: :rising, stamps: :extreme }
  var run = LossyRun.new(settings, conditions), budget = LossBudget.new(settings)
  run.run_until(100s, packet => budget.fate(packet, packet.start > from))
  expect run.timeline.missing >= 2 * 4 * 47_000
  expect run.faults() == 0 and run.stayed_aligned() and not run.has_relapsed
  expect run.settled_at is some(time) and time <= 60s
}

// A link that's within the limits. From some time on it loses all that they allow, either in the
// longest gaps, with one packet between each and the next, or at random.
type WorstLink { budget: LossBudget, rng: random.Rng, from: F64, chance: F64 }

fn WorstLink.new(settings: Settings, edit rng: random.Rng) -> WorstLink {
  from = settings.settle_time().float_seconds() * (1.1 * rng.float()).powi(2)
  chance = if rng.chance(0.7) { 1.0 } else { rng.float() }
  WorstLink { budget: LossBudget.new(settings), rng: link_rng(rng.below(1 << 32)), from, chance }
}

fn WorstLink.fate(edit self, packet: Packet) -> Fate {
  fate = @budget.fate(packet, packet.start > @from and @rng.chance(@chance))
  if fate is :delivered and @rng.chance(0.1) { :repeated } else { fate }
}

// Makes a test run with no holdover chosen, and then with one that's drawn.
fn with_each_holdover(settings: Settings, edit rng: random.Rng) -> Settings {
  if each(false, true) {
    Settings { ..settings, holdover_time: any_holdover(edit rng) }
  } else {
    settings
  }
}

fn expect_ridden_out(settings: Settings, circumstances: Circumstances, edit rng: random.Rng) {
  var run = LossyRun.new(settings, circumstances.conditions())
  var link = WorstLink.new(settings, edit rng)
  run.run_until(settings.settle_time() * 5 / 2, packet => link.fate(packet))
  expect run.faults() == 0 and run.stayed_aligned() and not run.has_relapsed
  expect run.settled_at is some(time) and time <= settings.settle_time() * 3 / 2
}

test "with any settings, losses within the limits leave it settled and aligned" (
  circumstances: Circumstances,
) {
  var rng = link_rng(circumstances.seed)
  expect_ridden_out(with_each_holdover(any_settings(edit rng), edit rng), circumstances, edit rng)
}

test "with each shape of settings, losses within the limits leave it settled and aligned" (
  setup: Setup,
  circumstances: Circumstances,
) {
  var rng = link_rng(circumstances.seed)
  expect_ridden_out(with_each_holdover(setup.settings, edit rng), circumstances, edit rng)
}

// Precise stamps leave the loop the least to spare, and a gap does the most harm before the drift
// is found. A little sound between two gaps makes that worse.
test "whatever gaps come while it's finding the drift, it settles on time and stays aligned" (
  circumstances: Circumstances,
) {
  var rng = link_rng(circumstances.seed)
  for _ in 0..8 {
    sample_rate = 8000 * any_magnitude(edit rng, 128)
    settings = Settings {
      sample_rate,
      block_size: sample_rate / rng.between(40, 150),
      packet_size: sample_rate / rng.between(40, 150),
      stamp_jitter: (any_magnitude(edit rng, 30) - 1) * 1us,
      call_jitter: rng.below(20) * 1ms,
      holdover_time: if rng.chance(0.5) { none } else { any_holdover(edit rng) },
    }

    drift_ppm = F64(rng.between(150, 198) * if rng.chance(0.5) { 1 } else { -1 })
    var run = LossyRun.new(settings, Conditions { ..circumstances.conditions(), drift_ppm })
    var budget = LossBudget.new(settings)
    (from, lull, lull_length) = (2.5 * rng.float(), 6.0 * rng.float(), 5.0 * rng.float().powi(3))
    run.run_until(settings.settle_time() * 3 / 2, packet => {
      budget.fate(packet, packet.start > from and not (0.0 < packet.start - lull < lull_length))
    })

    expect run.settled_at is not none and not run.has_relapsed
    expect run.faults() == 0 and run.stayed_aligned()
  }
}

// With exact stamps and a slow loop, the wander is nearly all of the tolerance.
test "gaps don't make a slow loop take a wandering clock for a jump, or fall behind it" {
  settings = Settings { sample_rate: 100, block_size: 400, packet_size: 400, stamp_jitter: 0s }
  from = settings.settle_time().float_seconds() * F64(each(0..24)) / 20.0
  var run = LossyRun.new(settings, Conditions { drift_ppm: -200.0, drift: :rising })
  var budget = LossBudget.new(settings)
  run.run_until(settings.settle_time() * 3, packet => budget.fate(packet, packet.start > from))
  expect run.faults() == 0 and run.stayed_aligned() and not run.has_relapsed
  expect run.settled_at is some(time) and time <= settings.settle_time() * 3 / 2
}

// Loses this many samples in a row, or as near to that as whole packets come, and then goes on
// until this time.
fn LossyRun.drop_out(edit self, samples: Size, end: Duration) {
  var sent = 0
  @run_until(end, packet => {
    sent += packet.size
    if sent <= samples { :lost } else { :delivered }
  })
}

fn expect_long_gap_ridden_out(settings: Settings, conditions: Conditions) {
  settle_time = settings.settle_time()
  var run = LossyRun.new(settings, conditions)
  run.run_until(settle_time * 11 / 10, _ => :delivered)
  expect run.timeline.is_settled()

  gap = settings.holdover() * 1s / settings.sample_rate
  run.drop_out(settings.holdover(), run.now() + gap + settle_time * 11 / 10)
  expect run.faults() == 0 and run.timeline.discarded == 0
  expect run.timeline.missing > settings.holdover() - settings.packet_size
  expect run.timeline.is_settled() and run.stayed_aligned()
}

test "after the longest gap of all, a stream that was settled is still on course" {
  conditions = Conditions {
    seed: each(0..6),
    drift_ppm: -200.0,
    drift: :rising,
    stamps: :extreme,
    calls: each(:starving, :flooding),
  }

  expect_long_gap_ridden_out(Settings { holdover_time: 120s }, conditions)
}

test "with any settings, a gap of the whole holdover costs a settled stream no fault or sample" (
  circumstances: Circumstances,
  holdover_time: HoldoverTime,
) {
  var rng = link_rng(circumstances.seed)
  settings = Settings { ..any_settings(edit rng), holdover_time: each(holdover_time, 120s) }
  expect_long_gap_ridden_out(settings, circumstances.conditions())
}

test "twenty gaps of 119 s cost a settled stream no fault or sample, and it settles again" (
  circumstances: Circumstances,
  is_one_packet: Bool,
) {
  heard = if is_one_packet { 1 } else { 400 }
  conditions = Conditions { ..circumstances.conditions(), is_ragged: false }
  var run = LossyRun.new(Settings { holdover_time: 120s }, conditions), count = 0
  run.run_until(60s, _ => :delivered)
  last_gap_end = 60s + (20 * 11_900 + 19 * heard) * 10ms
  run.run_until(last_gap_end + 59s, _ => {
    is_lost = count < 20 * (11_900 + heard) and count % (11_900 + heard) < 11_900
    count += 1
    if is_lost { :lost } else { :delivered }
  })

  expect run.faults() == 0 and run.timeline.discarded == 0
  expect run.timeline.missing == 20 * 119 * 48_000
  expect run.timeline.is_settled() and run.stayed_aligned()
}

// A link that's up for so many samples, and at least a packet, and then down for up to so many.
type FitfulLink { up: Size, down: Size, is_up: Bool = true, sent: Size = 0 }

fn FitfulLink.fate(edit self, packet: Packet) -> Fate {
  if @is_up and @sent >= @up { self = FitfulLink { ..self, is_up: false, sent: 0 } }
  if not @is_up and @sent + packet.size > @down {
    self = FitfulLink { ..self, is_up: true, sent: 0 }
  }

  @sent += packet.size
  if @is_up { :delivered } else { :lost }
}

// Stamps that are biased may keep a stream from settling, but they're within their limit.
fn expect_no_sound_lost(settings: Settings, circumstances: Circumstances, edit rng: random.Rng) {
  settle_time = settings.settle_time()
  half_period = settle_time.float_seconds() * 4.0 / F64(any_magnitude(edit rng, 400))
  stamps: StampJitter = if rng.chance(0.5) { :extreme } else { :flipping(half_period) }
  var run = LossyRun.new(settings, Conditions { ..circumstances.conditions(), stamps })
  if rng.chance(0.7) {
    run.run_until(settle_time / 100 * rng.below(200), _ => :delivered)
  }

  holdover = settings.holdover()
  var link = FitfulLink { up: 1, down: 0 }
  for _ in 0..3 {
    link.up = any_magnitude(edit rng, settle_samples(settings))
    link.down = if rng.chance(0.5) { holdover } else { rng.below(holdover + 1) }
    period = (link.up + link.down) * 1s / settings.sample_rate
    for _ in 0..4 {
      (has_settled, underruns) = (run.settled_at is not none, run.timeline.underruns)
      run.run_until(run.now() + max(period, settle_time / 4), packet => link.fate(packet))
      expect run.timeline.discarded == 0 and run.timeline.overruns == 0
      if has_settled or holdover <= settle_samples(settings) / 10 {
        expect run.timeline.underruns == underruns
      }
    }
  }

  expect run.stayed_on_course()
  if stamps is :extreme { expect run.stayed_aligned() }
}

test "with any settings, gaps within the holdover cost no sample, nor a fault once it has settled" (
  circumstances: Circumstances,
) {
  var rng = link_rng(circumstances.seed)
  holdover_time: HoldoverTime? = each(none, any_holdover(edit rng), 120s)
  settings = Settings { ..any_settings(edit rng), holdover_time }
  expect_no_sound_lost(settings, circumstances, edit rng)
}

// The delay and the capacity have the least to spare with the shortest settle time, and 388 us is
// the most jitter that has it.
test "the quickest loop loses no sample to gaps within the holdover, whatever its stamp jitter" (
  circumstances: Circumstances,
) {
  var rng = link_rng(circumstances.seed)
  settings = Settings {
    block_size: 512,
    packet_size: rng.between(200, 1400),
    stamp_jitter: [0, rng.below(388), 388][rng.below(3)] * 1us,
    holdover_time: each(none, any_holdover(edit rng), 120s),
  }

  expect settings.settle_time() == 40s
  expect_no_sound_lost(settings, circumstances, edit rng)
}

test "a settled stream stays settled and aligned through a gap of 5.7 s in each minute" (
  seed: u32,
) {
  settings = Settings { stamp_jitter: each(0s, 10us, 250us), holdover_time: 5.7s }
  conditions = Conditions { seed, drift_ppm: -200.0, drift: :rising, stamps: :extreme }
  var run = LossyRun.new(settings, conditions)
  run.run_until(41s, _ => :delivered)
  for _ in 0..5 { run.drop_out(settings.holdover(), run.now() + 1m) }
  expect run.timeline.missing > 5 * 273_000 and run.faults() == 0
  expect run.settled_at is not none and not run.has_relapsed and run.stayed_aligned()
}

test "with the default settings, it's a gap of over 5.8 s that unsettles a stream" {
  (gap, is_too_long) = each((5.8s, false), (5.9s, true))
  var run = LossyRun.new(Settings { holdover_time: each(6s, 120s) }, Conditions {})
  run.run_until(60s, _ => :delivered)
  run.drop_out(gap.ms() * 48, 110s)
  expect run.has_relapsed == is_too_long and run.timeline.is_settled() and run.faults() == 0
}

test "short gaps unsettle a stream just as soon with a longer holdover, even after a long one" {
  var run = LossyRun.new(Settings { holdover_time: 120s }, Conditions {})
  run.run_until(60s, _ => :delivered)
  run.drop_out(each(0, 5 * 48_000), 120s)
  for _ in 0..4 { run.drop_out(48_000, run.now() + 1020ms) }
  expect not run.has_relapsed
  run.drop_out(48_000, run.now() + 1020ms)
  expect run.has_relapsed
}

type Trouble = well | random_loss | bursts | trickle | chaos

test "whatever the link does, it's aligned whenever it's settled, and it settles once all is well" (
  circumstances: Circumstances,
  troubles: [Trouble; 3],
) {
  var rng = link_rng(circumstances.seed)
  settings = with_each_holdover(any_settings(edit rng), edit rng)
  settle_time = settings.settle_time()
  var run = LossyRun.new(settings, circumstances.conditions())
  run.run_until(settle_time / 100 * rng.below(150), _ => :delivered)
  for trouble in troubles {
    (share, period) = (rng.float().powi(2), settle_time.float_seconds() * rng.float())
    var count = 0
    spacing = any_magnitude(edit rng, 200)
    run.run_until(run.now() + settle_time / 100 * rng.below(100), packet => {
      count += 1
      is_lost = match trouble {
        :well => false
        :random_loss => rng.chance(share)
        :bursts => packet.start.floor_mod(period) < share * period and count % spacing != 0
        :trickle => count % spacing != 0
        :chaos => return Fate.all[rng.below(Fate.all.size)]
      }

      if is_lost { :lost } else { :delivered }
    })
  }

  run.run_until(run.now() + settle_time * 5 / 4, _ => :delivered)
  expect run.timeline.is_settled() and run.stayed_aligned()
}

test "a trickle of packets keeps it on course for an hour, with no fault" {
  spacing = each(3, 10, 30, 100)
  var run = LossyRun.new(Settings {}, Conditions { drift_ppm: each(-200.0, 200.0) }), count = -1
  run.run_until(1h, _ => {
    count += 1
    if count % spacing == 0 { :delivered } else { :lost }
  })

  expect run.faults() == 0 and run.lag().abs() < 0.002 and run.settled_at is none
}

test "with any settings, a jump is heeded within a twentieth of a settle time of sound" (
  circumstances: Circumstances,
  is_later: Bool,
) {
  var rng = link_rng(circumstances.seed)
  settings = with_each_holdover(any_settings_for_a_jump(edit rng), edit rng)
  settle_time = settings.settle_time()
  var run = LossyRun.new(settings, circumstances.conditions())
  var link = WorstLink.new(settings, edit rng)
  run.run_until(settle_time / 1000 * rng.below(1500), packet => link.fate(packet))

  jump = any_jump(settings, edit rng)
  was_settled = run.timeline.is_settled()
  run.hydrophone.jump(if is_later { jump } else { -jump })
  goal = run.timeline.frames_read - run.timeline.missing + settle_samples(settings) / 20
  while run.timeline.frames_read - run.timeline.missing < goal {
    run.run_until(run.now() + settle_time / 1000, packet => link.fate(packet))
  }

  if was_settled { expect not run.timeline.is_settled() }

  work = time_to_work_off(settings, jump)
  run.worst_lag = 0.0
  run.run_until(run.now() + jump + work + settle_time * 5 / 2, packet => link.fate(packet))
  expect run.timeline.is_settled() and run.stayed_aligned()
}

// After a jump of about a delay, a packet is stale or only just in time, by where the blocks fall.
test "a jump that makes most packets stale is worked off, or ends the run, and it settles again" {
  var run = LossyRun.new(Settings {}, Conditions { calls: :starving })
  run.run_until(50s, _ => :delivered)
  run.hydrophone.jump(each(0..24) * 1500us + 4ms)
  run.run_until(55s, _ => :delivered)
  expect not run.timeline.is_settled()

  run.worst_lag = 0.0
  run.run_until(160s, _ => :delivered)
  expect run.timeline.is_settled() and run.stayed_aligned()
}

test "with any settings, a perfect link gives just what a plain timeline does" (
  circumstances: Circumstances,
  chosen: HoldoverTime,
) {
  var rng = link_rng(circumstances.seed)
  settings = any_settings(edit rng)
  start = (rng.float() - 0.5) * settings.settle_time().float_seconds() / 100.0
  var hydrophone = Hydrophone.new(settings, Conditions { ..circumstances.conditions(), start })
  holdover_time: HoldoverTime? = each(none, 0s, chosen)
  var numbered = NumberedTimeline.new(Settings { ..settings, holdover_time })
  var plain = Timeline.new(settings)
  first_number = rng.below(1 << 55)
  while plain.frames_read < settle_samples(settings) * 6 / 5 {
    now = hydrophone.read_time(plain.frames_read)
    while hydrophone.packet_by(now) is some(packet) {
      report = numbered.write(packet.size, packet.stamp, first_number + plain.written)
      expect report == match plain.write(packet.size, packet.stamp) {
        :stored => :stored
        :late(lost) => :late(lost)
        :overrun(lost) => :overrun(lost)
      }
    }

    report: NumberedReadReport = match plain.read() {
      :played => :played
      :starting(silence) => :starting(silence)
      :underrun(lost) => :underrun(lost)
    }

    expect numbered.read() == report
    expect numbered.step() == plain.step() and numbered.fraction == plain.fraction
    expect numbered.waiting == plain.waiting and numbered.consumed == plain.consumed
    expect numbered.drift_ppm() == plain.drift_ppm() and numbered.is_settled() == plain.is_settled()
  }

  expect numbered.written == plain.written and numbered.discarded == plain.discarded
  expect numbered.overruns == 0 and numbered.underruns == plain.underruns
  expect numbered.missing == 0 and numbered.is_settled()
}
