// Runs the timing of a dozen hydrophones for a number of days, with no audio, and reports how well
// they stayed aligned. It exits with 1 if they didn't, or if any overran, underran or didn't stay
// settled.
//
// It steps four hydrophones at once. With --singly it makes every call on a Timeline, as a caller
// of the package would, and prints the same.

import parallel

import ../core/lanes { lane_count }
import ../driftbuffer { Settings }
import ../simulation/array { dozen }
import ../simulation/timing_run { TimingRun, run_side_by_side }

// A simulated clock keeps its time in an F64, which is too coarse for the wander after a year.
type Days = Int where 1 <= it <= 365

type Request { days: Days = 14, is_singly: Bool = false }

fn parse_request() -> Request? {
  match Env.args() {
    [] => Request {}
    ["--singly"] => Request { is_singly: true }
    [days] => Request { days: try Days.of(try days.to_int()) }
    [days, "--singly"] => Request { days: try Days.of(try days.to_int()), is_singly: true }
    else => none
  }
}

// Each thread makes its own runs, since neighbors in one list would fight over a cache line.
fn run_dozen(settings: Settings, end: Duration, is_singly: Bool) -> List<TimingRun> {
  if is_singly {
    return parallel.map(dozen, conditions => {
      var run = TimingRun.new(settings, conditions)
      run.run_until(end)
      run
    })
  }

  groups = parallel.map(dozen.chunks(lane_count).list(), group => {
    var runs = group.map(conditions => TimingRun.new(settings, conditions))
    run_side_by_side(edit runs, end)
    runs
  })

  groups.flatten()
}

fn micros(seconds: F64) -> Text { (seconds * 1e6).to_fixed(1) }

fn main() -> u8 {
  request = parse_request() else {
    Log.line("usage: weeks [DAYS] [--singly], where DAYS is from 1 to 365, and 14 if it's left out")
    return 2
  }

  days = request.days
  settings = Settings {}
  runs = run_dozen(settings, days * 24h, request.is_singly)

  Console.print("  #          written         consumed  waiting  faults  lag once settled, in us")
  var least = F64.infinity(), most = -F64.infinity()
  for index, run in runs {
    Console.print(
      "{index + 1}".pad_start(3)
        + run.timeline.written.with_commas().pad_start(17)
        + run.timeline.consumed.with_commas().pad_start(17)
        + run.timeline.waiting.with_commas().pad_start(9)
        + "{run.faults()}".pad_start(8)
        + "  {micros(run.least_lag)} to {micros(run.most_lag)}"
    )

    least = min(least, run.least_lag)
    most = max(most, run.most_lag)
  }

  tolerance = settings.tolerance().float_seconds()
  Console.print(
    "In {days.with_noun("day", "days")}, no two were more than {micros(most - least)} us apart."
  )
  Console.print("The tolerance is {micros(tolerance)} us.")
  is_sound =
    runs.all(run => run.faults() == 0 and run.timeline.is_settled() and not run.has_relapsed)
  if is_sound and most - least <= tolerance { 0 } else { 1 }
}
