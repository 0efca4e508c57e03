import random

import ../../core/settings { Settings }
import ../../simulation/array { dozen }
import ../../simulation/drawing { Setup }
import ../../simulation/hydrophone { Conditions }

const leg_limit = 200

// Runs them side by side, and checks that each ends up just as it would by itself.
fn expect_same_side_by_side(edit runs: [TimingRun], end: Duration) {
  var alone = copy runs
  run_side_by_side(edit runs, end, leg_limit)
  for lane, edit expected in alone {
    expected.run_until(end)
    var run = copy runs[lane]
    expect run.timeline == expected.timeline and run.hydrophone.drift == expected.hydrophone.drift
    expect run.least_lag == expected.least_lag and run.most_lag == expected.most_lag
    expect run.has_relapsed == expected.has_relapsed
    for _ in 0..2 {
      expect run.hydrophone.packet_by(F64.infinity())
        == expected.hydrophone.packet_by(F64.infinity())
    }
  }
}

test "side by side, runs end as they would alone" (setup: Setup, seed: u32) {
  var rng = random.new(seed)
  var runs = List.filled_by(lane_count, _ => TimingRun.new(setup.settings, Conditions {
    seed: rng.below(1 << 32),
    start: rng.float(),
    drift_ppm: F64(rng.between(-200, 200)),
  }))

  leg_time = leg_limit * setup.settings.packet_size * 1s / setup.settings.sample_rate
  expect_same_side_by_side(edit runs, setup.settings.settle_time() + leg_time * 9 / 4)
}

test "side by side, drifts reach their goals and draw new ones as they would alone" {
  settings = Settings { sample_rate: 100, block_size: 300, packet_size: 200 }
  var runs = dozen[..lane_count].map(conditions => TimingRun.new(settings, conditions))
  for hours in [0, 3, 3, 12] { expect_same_side_by_side(edit runs, hours * 1h) }
}

test "a run that the lanes don't suit ends as it would alone" {
  settings = Settings { sample_rate: 1000, block_size: 100, packet_size: 100 }
  var runs = dozen[..lane_count].map(conditions => TimingRun.new(settings, conditions))
  runs[2] = each(
    TimingRun.new(settings, Conditions { drift: :steady }),
    TimingRun.new(settings, Conditions { stamps: :extreme }),
    TimingRun.new(settings, Conditions { calls: :starving }),
    TimingRun.new(settings, Conditions { is_ragged: true }),
    TimingRun.new(settings, Conditions { drift_ppm: 1010.0 }),
    TimingRun.new(settings, Conditions { start: 900.0 }),
    TimingRun.new(Settings { ..settings, stamp_jitter: 251us }, Conditions {}),
  )

  expect_same_side_by_side(edit runs, 30m)
}

test "the lanes take a settled leg themselves" {
  settings = each(Setup.all).settings
  var runs = dozen[..lane_count].map(conditions => TimingRun.new(settings, conditions))
  for edit run in runs { run.run_until(settings.settle_time() * 9 / 8) }
  expect after_leg(runs, shortest_leg, 24h) is not none
}
