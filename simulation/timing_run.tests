import random

import ./array { dozen }
import ./drawing {
  Circumstances, Setup, any_jump, any_magnitude, any_settings, any_settings_for_a_jump,
  time_to_work_off,
}
import ./hydrophone { CallJitter, StampJitter }

fn TimingRun.forget_lags(edit self) {
  @least_lag = F64.infinity()
  @most_lag = -F64.infinity()
  @has_relapsed = false
}

// Whether it has been settled, and was aligned whenever it was.
fn TimingRun.stayed_aligned(self) -> Bool {
  @least_lag <= @most_lag and @target.is_aligned(@least_lag) and @target.is_aligned(@most_lag)
}

test "within the limits it settles on time, and stays aligned" (
  setup: Setup,
  circumstances: Circumstances,
  start_ms: u16,
  is_extreme: Bool,
) {
  settings = setup.settings
  var run = TimingRun.new(settings, Conditions {
    ..circumstances.conditions(),
    start: F64(start_ms) / 1000.0,
    stamps: if is_extreme { :extreme } else { :uniform },
  })

  // The settle time counts from the first packet, which comes within a five-hundredth of it.
  settled_at = start_ms * 1ms + settings.settle_time() + settings.settle_time() / 500
  run.run_until(settled_at)
  for quarter in 1..=4 {
    expect run.timeline.is_settled()
    run.run_until(settled_at + settings.settle_time() * quarter / 4)
  }

  expect run.faults() == 0 and run.stayed_aligned() and not run.has_relapsed
}

test "the largest drifts are aligned from the moment of settling" {
  settings = each(Setup.all).settings
  conditions = Conditions { drift_ppm: each(-200.0, 200.0), stamps: :extreme, seed: each(0..3) }
  var run = TimingRun.new(settings, conditions)
  run.run_until(settings.settle_time() * 3 / 2)
  expect run.faults() == 0 and run.stayed_aligned() and not run.has_relapsed
}

// The loop's natural half period is about 0.8 of the settle time.
test "drift and jitter that swing in time with the loop cause no fault" {
  settings = each(Setup.all).settings
  half_period = settings.settle_time().float_seconds() * each(0.02, 0.3, 0.8, 2.0)
  var run = TimingRun.new(settings, Conditions {
    drift_ppm: each(-200.0, 200.0),
    drift: :flipping(half_period),
    stamps: :flipping(half_period),
    calls: each(CallJitter.starving, :flooding),
  })

  run.run_until(settings.settle_time() * 5)
  expect run.faults() == 0
}

test "stamps that are within their limit but biased can unsettle it, and cause no fault" {
  var run = TimingRun.new(
    Settings {},
    Conditions {
      drift_ppm: each(-200.0, 200.0),
      stamps: :flipping(each(41.0, 45.0, 100.0)),
      calls: each(CallJitter.starving, :flooding),
    },
  )

  run.run_on_course(10m)
  expect run.has_relapsed
}

// Like `run_until`, but checks at every block, settled or not, that the stream is on course.
// proved.stet shows that there can then be no fault.
fn TimingRun.run_on_course(edit self, end: Duration) {
  faults = @faults()
  while @is_before(end) {
    @play_block(@next_read_time())
    if @timeline.written > 0 { expect @target.is_on_course(@lag()) }
  }

  expect @faults() == faults
}

test "with any settings, it settles on time and stays aligned" (circumstances: Circumstances) {
  var rng = random.new(circumstances.seed)
  settings = any_settings(edit rng)
  start = rng.float() * F64(settings.block_size) / F64(settings.sample_rate)
  var run = TimingRun.new(settings, Conditions { ..circumstances.conditions(), start })

  // The hydrophone starts within a block, which is at most an eight-hundredth of the settle time.
  settle_time = settings.settle_time()
  run.run_on_course(settle_time / 800 + settle_time + settle_time / 500)
  expect run.timeline.is_settled() and run.timeline.discarded == 0
  run.run_on_course(settle_time * 2)
  expect run.timeline.is_settled() and run.stayed_aligned() and not run.has_relapsed
}

test "with any settings, drift and jitter that swing between their limits cause no fault" (
  seed: u32,
  is_fast: Bool,
  is_starving: Bool,
  is_ragged: Bool,
) {
  var rng = random.new(seed)
  settings = any_settings(edit rng)
  half_period = settings.settle_time().float_seconds() * F64(any_magnitude(edit rng, 300)) / 200.0
  var run = TimingRun.new(settings, Conditions {
    seed,
    start: rng.float() * F64(settings.block_size) / F64(settings.sample_rate),
    drift_ppm: if is_fast { 200.0 } else { -200.0 },
    drift: :flipping(half_period),
    stamps: :flipping(half_period),
    calls: if is_starving { :starving } else { :flooding },
    is_ragged,
  })

  run.run_on_course(settings.settle_time() * 3)
}

test "a hydrophone that starts long before the first read has no fault, and settles on time" {
  start = -0.1 - F64(each(0..20)) * 0.003
  var run = TimingRun.new(Settings {}, Conditions { start, drift_ppm: each(-200.0, 200.0) })
  run.run_on_course(40.1s)
  expect run.timeline.is_settled()

  // It loses what's due before frame 0, give or take one stamp's error.
  run.run_on_course(70s)
  expect F64(run.timeline.discarded).is_near(-start * 48_000.0 - 2213.0, 14.0)
  expect run.timeline.is_settled() and run.stayed_aligned()
}

test "once settled, the step stays close to the hydrophone's true rate" (seed: u32) {
  var run = TimingRun.new(Settings {}, Conditions { seed, drift_ppm: 120.0 })
  for tenth in 410..1200 {
    run.run_until(tenth * 100ms)
    expect (in_samples(run.timeline.step()) - 1.0).is_near(run.hydrophone.drift, 10e-6)
    expect run.timeline.drift_ppm().is_near(run.hydrophone.drift * 1e6, 3.0)
  }
}

test "a clock that's far too fast overruns, and one that's far too slow underruns" {
  is_fast = each(true, false)
  conditions = Conditions { drift_ppm: if is_fast { 3000.0 } else { -3000.0 }, drift: :steady }
  var run = TimingRun.new(Settings {}, conditions)
  run.run_until(120s)
  expect (run.timeline.overruns > 0) == is_fast and (run.timeline.underruns > 0) == not is_fast
  expect run.timeline.discarded > 0 and run.most_lag == -F64.infinity()
}

test "it recovers from a stalled writer, a stalled reader or lost packets" {
  mishap = each("writer stalls", "reader stalls", "packets are lost")
  seconds = each(0.012, 0.03, 0.1, 3.0)
  var run = TimingRun.new(Settings {}, Conditions { drift_ppm: each(-200.0, 200.0) })
  run.run_until(50s)
  if mishap == "writer stalls" {
    while F64(run.timeline.frames_read) < 48_000.0 * (50.0 + seconds) { _ = run.timeline.read() }
  } else {
    while run.hydrophone.packet_by(50.0 + seconds) is some(packet) {
      if mishap == "reader stalls" { _ = run.timeline.write(packet.size, packet.stamp) }
    }
  }

  // A few lost packets may cause no fault, and take a moment to show in the smoothed error.
  run.run_until(50.5s)
  if seconds >= 0.1 { expect run.faults() > 0 }
  expect not run.timeline.is_settled() or (run.faults() == 0 and run.lag().abs() < 66e-6)

  run.forget_lags()
  run.run_until(54s)
  faults = run.faults()
  run.run_until(130s)
  expect run.faults() == faults and run.timeline.is_settled() and run.stayed_aligned()
}

type Mishap = stalled_reader | stalled_writer | outage

// Afterward, whichever side stalled catches up. An outage's packets never come.
fn TimingRun.suffer(edit self, mishap: Mishap, length: Duration) {
  end = @target.time_of(@timeline.frames_read) + length.float_seconds()
  if mishap is :stalled_reader {
    while @hydrophone.packet_by(end) is some(packet) {
      _ = @timeline.write(packet.size, packet.stamp)
    }
  } else {
    while @target.time_of(@timeline.frames_read) < end { _ = @timeline.read() }
  }

  // It lasts until there's an underrun. A shorter one is a jump in timing, which is tested below.
  if mishap is :outage {
    while @timeline.is_running { _ = @timeline.read() }
    while @hydrophone.packet_by(end) is not none {}
  }
}

test "a reader that catches up after a long stall isn't told that it's settled too soon" {
  stall = each(10s, 45s)
  var run = TimingRun.new(Settings {}, Conditions { drift_ppm: each(-200.0, 200.0) })
  run.run_until(50s)
  run.suffer(:stalled_reader, stall)
  run.run_until(50s + stall + 41s)
  expect run.timeline.is_settled() and run.stayed_aligned()
}

test "whatever stalls, and for however long, it's aligned whenever it says that it's settled" (
  circumstances: Circumstances,
  mishaps: [Mishap; 2],
) {
  var rng = random.new(circumstances.seed)
  settings = any_settings(edit rng)
  settle_time = settings.settle_time()
  conditions = Conditions { ..circumstances.conditions(), stamps: :uniform, is_ragged: false }
  var run = TimingRun.new(settings, conditions)
  var now = 0s
  for mishap in mishaps {
    now += settle_time / 1000 * any_magnitude(edit rng, 1500)
    run.run_until(now)
    length = settle_time / 1000 * any_magnitude(edit rng, 1500)
    run.suffer(mishap, length)
    now += length
  }

  run.run_until(now + settle_time + settle_time / 100)
  expect run.timeline.is_settled()
  run.run_until(now + settle_time * 4)
  expect run.timeline.is_settled() and run.stayed_aligned()
}

test "with any settings, an early start or a backlog leaves it on course, and it settles on time" (
  circumstances: Circumstances,
) {
  var rng = random.new(circumstances.seed)
  settings = any_settings(edit rng)
  settle_time = settings.settle_time()
  head_start = settle_time / 10_000 * any_magnitude(edit rng, 10_000)
  var run = TimingRun.new(settings, Conditions {
    ..circumstances.conditions(),
    start: -head_start.float_seconds(),
  })

  // This allows for the first packet's wait, and for each time being rounded up to a block.
  settling = settle_time + settle_time / 200
  run.run_on_course(settling)
  expect run.timeline.is_settled()

  stall = settle_time / 10_000 * any_magnitude(edit rng, 10_000)
  run.suffer(:stalled_writer, stall)
  run.run_on_course(settling + stall + settling)
  expect run.timeline.is_settled() and run.timeline.overruns == 0 and run.stayed_aligned()
}

test "one wild time stamp unsettles it, and it settles again" {
  var run = TimingRun.new(Settings {}, Conditions { drift_ppm: each(-200.0, 200.0) })
  run.run_until(50s)
  packet = run.hydrophone.packet_by(F64.infinity()) else panic("there's always one")
  expect run.timeline.write(packet.size, each(0s, 51s, -(1 << 60) * 1us, (1 << 60) * 1us))
    == :stored
  run.run_until(50.1s)
  expect not run.timeline.is_settled()

  run.run_until(110s)
  expect run.timeline.is_settled() and run.faults() == 0 and run.stayed_aligned()
}

test "with the default settings, a jump in timing of 396 us or more unsettles it within 2 s" {
  jump = each(396us, 1600us, 1700us)
  sign = each(-1, 1)
  var run = TimingRun.new(Settings {}, Conditions {})
  run.run_until(50s)
  run.hydrophone.jump(sign * jump)
  for end in [52s, 60s] {
    run.run_until(end)
    expect not run.timeline.is_settled() and run.has_relapsed and run.faults() == 0
  }
}

// A settled stream has a twentieth of the settle time to notice the jump. After that, any stream is
// aligned whenever it says that it's settled, and it does settle.
fn expect_jump_is_heeded(settings: Settings, conditions: Conditions, at: Duration, jump: Duration) {
  settle_time = settings.settle_time()
  var run = TimingRun.new(settings, conditions)
  run.run_until(at)
  was_settled = run.timeline.is_settled()
  run.hydrophone.jump(jump)
  run.run_until(at + settle_time / 20)
  if was_settled { expect not run.timeline.is_settled() }

  work = time_to_work_off(settings, jump)
  run.forget_lags()
  run.run_until(at + max(jump, 0s) + work + settle_time * 2)
  expect run.timeline.is_settled() and run.stayed_aligned()
}

test "with any settings, a jump of three times the tolerance or more is heeded, whenever it comes" (
  circumstances: Circumstances,
  is_later: Bool,
) {
  var rng = random.new(circumstances.seed)
  settings = any_settings_for_a_jump(edit rng)
  jump = any_jump(settings, edit rng)
  expect_jump_is_heeded(
    settings,
    circumstances.conditions(),
    settings.settle_time() / 1000 * rng.below(1500),
    if is_later { jump } else { -jump },
  )
}

// The loop takes an early jump for drift, and is left with a fraction of it when it settles.
test "a jump early in the settle time is heeded, even through the worst of stamps" (
  circumstances: Circumstances,
  is_later: Bool,
) {
  var rng = random.new(circumstances.seed)
  settings = each(Setup.all).settings
  expect_jump_is_heeded(
    settings,
    Conditions { ..circumstances.conditions(), calls: :uniform, is_ragged: false },
    settings.settle_time() / 1000 * rng.below(400),
    settings.tolerance() * (if is_later { 3 } else { -3 }),
  )
}

test "an hour of the dozen is within the limits, and aligned" {
  var run = TimingRun.new(Settings {}, dozen[each(0..12)])
  expect run.hydrophone.drift.abs() <= 200.0001e-6
  run.run_until(1h)
  expect run.faults() == 0 and run.stayed_aligned() and not run.has_relapsed
}
