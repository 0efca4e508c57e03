// Runs the timing of a dozen hydrophones for a number of days, with no audio, and reports how well
// they stayed aligned. It exits with 1 if they didn't, or if any overran or underran.

import parallel

import ../driftbuffer { Settings }
import ../simulation/array { dozen }
import ../simulation/timing_run { TimingRun }

// A simulated clock keeps its time in an F64, which is too coarse for the wander after a year.
type Days = Int where 1 <= it <= 365

fn requested_days() -> Days? {
  match Env.args() {
    [] => 14
    [days] => Days.of(try days.to_int())
    else => none
  }
}

fn micros(seconds: F64) -> Text { (seconds * 1e6).to_fixed(1) }

fn main() -> u8 {
  days = requested_days() else {
    Log.line("usage: weeks [DAYS], where DAYS is from 1 to 365, and 14 if it's left out")
    return 2
  }

  settings = Settings {}
  runs = parallel.map(dozen, conditions => {
    var run = TimingRun.new(settings, conditions)
    run.run_until(days * 24h)
    run
  })

  Console.print("  #          written         consumed  waiting  faults  lag once settled, in us")
  var least = F64.infinity(), most = -F64.infinity()
  for index, run in runs {
    Console.print(
      "{index + 1}".pad_start(3)
        + run.timeline.written.with_commas().pad_start(17)
        + run.timeline.consumed.with_commas().pad_start(17)
        + run.timeline.waiting.with_commas().pad_start(9)
        + "{run.faults()}".pad_start(8)
        + "  {micros(run.least_lag)} to {micros(run.most_lag)}"
    )

    least = min(least, run.least_lag)
    most = max(most, run.most_lag)
  }

  tolerance = settings.tolerance().float_seconds()
  Console.print(
    "In {days.with_noun("day", "days")}, no two were more than {micros(most - least)} us apart."
  )
  Console.print("The tolerance is {micros(tolerance)} us.")
  is_sound = runs.all(run => run.faults() == 0 and run.timeline.is_settled())
  if is_sound and most - least <= tolerance { 0 } else { 1 }
}
