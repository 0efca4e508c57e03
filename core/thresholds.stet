// The lengths that a numbered stream goes by, in samples. They're shares of the settle time, and
// none depends on the holdover that was chosen, so that only decides when to underrun.

import ./settings { Settings, default_holdover }

pub data Thresholds {
  // The most holdover that a run has until it's first settled. In this quarter of the settle time,
  // a drift that's not known at all can't take it off course.
  unsettled_holdover: Size,

  // The most that it has after two misnumbered packets. The link is up, so waiting any longer would
  // only throw more of its sound away.
  misnumbered_holdover: Size,

  // A gap that's longer than this can only be played through with a chosen holdover, and the
  // flywheel then keeps the loop settled for as long as it can.
  long_gap: Size,

  // A stamp that's further than this ahead of the next frame of sound is wild.
  wild_lead: Size,
} where misnumbered_holdover <= unsettled_holdover

pub fn Thresholds.new(settings: Settings) -> Thresholds {
  spec by_default = Settings { ..settings, holdover_time: none }.holdover()

  claim never panics
  claim result.unsettled_holdover == 10 * by_default and result.misnumbered_holdover == by_default
  claim result.long_gap == by_default and result.wild_lead == by_default

  holdover = default_holdover(settings)
  Thresholds {
    unsettled_holdover: 10 * holdover,
    misnumbered_holdover: holdover,
    long_gap: holdover,
    wild_lead: holdover,
  }
}
