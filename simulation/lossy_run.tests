import random

import ./array { dozen }

// A link mustn't draw the same numbers as its hydrophone, or it would lose packets by their stamps'
// errors, and those that are left wouldn't average zero.
fn link_rng(seed: Int) -> random.Rng { random.new(seed + (1 << 40)) }

test "an hour of the dozen on lossy links has no fault, and stays settled and aligned" {
  conditions = dozen[each(0..12)]
  var run = LossyRun.new(Settings {}, conditions), rng = link_rng(conditions.seed)
  run.run_until(1h, packet => {
    draw = rng.below(100)
    if packet.start.floor_mod(60.0) >= 59.5 { return :lost }
    match draw {
      0..5 => :lost
      5 => :repeated
      6 => :swapped
      else => :delivered
    }
  })

  expect run.timeline.missing > 9_000_000 and run.timeline.discarded > 1_500_000
  expect run.faults() == 0 and run.stayed_aligned() and not run.has_relapsed
  expect run.settled_at is some(time) and time.float_seconds() <= conditions.start + 60.0
}

test "with only every 90th packet it unsettles before it's misaligned, and later settles again" (
  seed: u32,
) {
  var run = LossyRun.new(Settings {}, Conditions { seed, drift_ppm: 150.0, drift: :rising })
  run.run_until(60s, _ => :delivered)
  expect run.timeline.is_settled()

  var count = 0
  run.run_until(600s, _ => {
    count += 1
    if count % 90 == 0 { :delivered } else { :lost }
  })

  expect not run.timeline.is_settled() and run.hydrophone.drift.is_near(162e-6, 0.01e-6)
  run.run_until(720s, _ => :delivered)
  expect run.timeline.is_settled() and run.stayed_aligned() and run.faults() == 0
}

// With exact stamps the tolerance is 8 us, and the drift alone would be that far off in 40 ms.
test "four seconds of gaps at any time leave it to settle within 60 s, and stay aligned" {
  settings = Settings { stamp_jitter: each(0s, 250us) }
  from = each(0.0, 0.5, 1.0, 1.6, 2.0, 3.0, 6.0, 14.0, 38.0, 41.0)
  conditions = Conditions { drift_ppm: each(-200.0, 198.0), drift: :rising, stamps: :extreme }
  var run = LossyRun.new(settings, conditions), budget = LossBudget.new(settings)
  run.run_until(100s, packet => budget.fate(packet, packet.start > from))
  expect run.timeline.missing >= 2 * 4 * 47_000
  expect run.faults() == 0 and run.stayed_aligned() and not run.has_relapsed
  expect run.settled_at is some(time) and time <= 60s
}
