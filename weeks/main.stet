// Runs the timing of a dozen hydrophones for a number of days, with no audio, and reports how well
// they stayed aligned. It exits with 1 if they didn't, or if any overran, underran or didn't stay
// settled.
//
// It steps four hydrophones at once. With --singly it makes every call on a Timeline, as a caller
// of the package would, and prints the same.

import parallel

import ../driftbuffer { Settings }
import ../simulation/array { dozen }
import ../simulation/timing_run { TimingRun }
import ./lanes/lanes { lane_count }
import ./lanes/side_by_side { run_side_by_side }

// A simulated clock keeps its time in an F64, which is too coarse for the wander after a year.
type Days = Int where 1 <= it <= 365

type Request { days: Days = 14, is_singly: Bool = false }

fn parse_request() -> Request? {
  match Env.args() {
    [] => Request {}
    ["--singly"] => Request { is_singly: true }
    [days] => Request { days: try Days.of(try days.to_int()) }
    [days, "--singly"] => Request { days: try Days.of(try days.to_int()), is_singly: true }
    else => none
  }
}

// Each thread makes its own runs, since neighbors in one list would fight over a cache line.
fn run_dozen(settings: Settings, end: Duration, is_singly: Bool) -> List<TimingRun> {
  if is_singly {
    return parallel.map(dozen, conditions => {
      var run = TimingRun.new(settings, conditions)
      run.run_until(end)
      run
    })
  }

  groups = parallel.map(dozen.chunks(lane_count).list(), group => {
    var runs = group.map(conditions => TimingRun.new(settings, conditions))
    run_side_by_side(edit runs, end)
    runs
  })

  groups.flatten()
}

fn micros(seconds: F64) -> Text { (seconds * 1e6).to_fixed(1) }

// A run's samples written, consumed and waiting, its faults, and the range of its lag.
type Row { counts: [Size; 4], lags: Text }

fn Row.of(run: TimingRun) -> Row {
  Row {
    counts: [run.timeline.written, run.timeline.consumed, run.timeline.waiting, run.faults()],
    lags: "{micros(run.least_lag)} to {micros(run.most_lag)}",
  }
}

const headings: List<Text> = ["written", "consumed", "waiting", "faults"]
const least_widths: List<Int> = [17, 17, 9, 8]

// Returns a line of headings, and then one for each row. A column widens to keep two spaces before
// its longest count.
fn table_of(rows: [Row]) -> List<Text> {
  var widths = least_widths
  for row in rows {
    for column, count in row.counts {
      widths[column] = max(widths[column], count.with_commas().size + 2)
    }
  }

  var lines: List<Text> = [line_of("#", headings, "lag once settled, in us", widths)]
  for index, row in rows {
    cells = row.counts.map(count => count.with_commas())
    lines.push(line_of("{index + 1}", cells, row.lags, widths))
  }

  lines
}

fn line_of(name: Str, cells: [Text], lags: Str, widths: [Int]) -> Text {
  var line = name.pad_start(3)
  for column, cell in cells { line.add(cell.pad_start(widths[column])) }
  line + "  {lags}"
}

fn main() -> u8 {
  request = parse_request() else {
    Log.line("usage: weeks [DAYS] [--singly], where DAYS is from 1 to 365, and 14 if it's left out")
    return 2
  }

  days = request.days
  settings = Settings {}
  runs = run_dozen(settings, days * 24h, request.is_singly)

  for line in table_of(runs.map(run => Row.of(run))) { Console.print(line) }

  var least = F64.infinity(), most = -F64.infinity()
  for run in runs {
    least = min(least, run.least_lag)
    most = max(most, run.most_lag)
  }

  tolerance = settings.tolerance().float_seconds()
  Console.print(
    "In {days.with_noun("day", "days")}, no two were more than {micros(most - least)} us apart."
  )
  Console.print("The tolerance is {micros(tolerance)} us.")
  is_sound =
    runs.all(run => run.faults() == 0 and run.timeline.is_settled() and not run.has_relapsed)
  if is_sound and most - least <= tolerance { 0 } else { 1 }
}
