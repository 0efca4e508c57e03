// Carries the loop through missing sound, when it has nothing new to measure.
//
// The loop only ages by the sound that's heard. In a gap its smoothed error stands still, noise and
// all, and steering by that would pull it off course. So it coasts on its estimate of the drift,
// and on as much of its error as the drift's wander explains. With nothing missing, it steers
// exactly as it would by itself.
//
// After too much loss it's on *probation*, and goes by dead reckoning until enough has been heard.
//
// A gap is *long* from when it's past `Thresholds.long_gap` until a later sample comes.

part of dll

// The share of a settle time's sound that a settled loop may miss. The limit is a tenth, and the
// rest allows for counting in blocks, and for the drift.
const max_loss = 0.105

// What the dead reckoning makes of the drift and the error.
pub data Reckoned { drift: F64, error: F64 }

pub data Flywheel {
  // The error smoothed once more, twice as quickly as the trend. A slower one would fall behind a
  // wander that turns, and a quicker one would be noisier.
  lasting_error: F64 = 0.0,

  // The frames of sound that have been missed lately. It drains by `max_loss` of each frame, so it
  // only builds up in a burst of loss.
  shortfall: F64 = 0.0,

  // Whether that burst includes a long gap.
  has_long_gap: Bool = false,

  // What gaps have added to the swing of the loop's start, while it's settling. The later a gap
  // comes, the better the drift is known, and the less it adds.
  start_swing: F64 = 0.0,

  // The frames of sound that the loop has to hear before it starts again, after too much loss.
  probation: F64 = 0.0,

  // Whether the loop has been on probation since it was last settled.
  is_recovering: Bool = false,
}

// Moves the loop on by one block, which was the first to use this many missing places.
pub fn Flywheel.steer(
  edit self,
  edit dll: Dll,
  design: Design,
  missing: Size,
  is_long_gap: Bool,
  reckoned: Reckoned,
) {
  block = F64(design.block_size)
  missed = min(F64(missing), block)
  @shortfall = max(@shortfall + missed - max_loss * block, 0.0)
  @has_long_gap = is_long_gap or (@has_long_gap and @shortfall > 0.0)
  if @has_missed_too_much(dll, design) {
    self = Flywheel { probation: design.shortest_memory, is_recovering: true }
  }

  if @probation > 0.0 {
    @probation -= block - missed
    dll.scrape_by(design, missing, reckoned)
    return
  }

  heard = 1.0 - missed / block
  if not dll.is_settled(design) {
    // While the loop is finding the drift, a gap takes back as much of its age, so that it works
    // off the gap's error while it's still quick. Otherwise that leaves a long tail, which can pass
    // for a jump when it's too late to start again.
    if dll.age < 2.0 * design.shortest_memory { dll.age = max(dll.age - missed, 0.0) }

    @start_swing += max_drift * missed * design.shortest_memory / design.memory_at(dll.age)
    threshold = dll.gains.lock_threshold + @gap_allowance(design, dll.age)
    if dll.settle(design, heard, threshold) or dll.is_settled(design) { @start_swing = 0.0 }
    if dll.is_settled(design) { @is_recovering = false }
  } else if dll.error.abs() > dll.gains.lock_threshold {
    _ = dll.settle(design, heard, dll.gains.lock_threshold)
  }

  @lasting_error = smoothed(@lasting_error, dll.error, heard * 2.0 * dll.gains.trend)
  if missing == 0 { return dll.correct(dll.error) }

  wander = wander_allowance(design, dll.age + @shortfall)
  dll.correct(heard * dll.error + (1.0 - heard) * min(max(@lasting_error, -wander), wander))
}

// Any loop gets through the worst burst that's within the limits. Whoever allows long gaps wants a
// settled one to go further, which it does for as long as it's sure to be aligned.
fn Flywheel.has_missed_too_much(self, dll: Dll, design: Design) -> Bool {
  @shortfall > max_loss * (1.0 - max_loss) * design.settle_time
    and not (@has_long_gap
      and dll.is_settled(design)
      and design.coasting_error(@shortfall / (1.0 - max_loss)) <= design.tolerance / 2.0)
}

// What gaps can add to the error of a loop that's settling. It coasts through them on a drift that
// it's still finding, and that drift goes on wandering while its age stands still.
fn Flywheel.gap_allowance(self, design: Design, age: F64) -> F64 {
  @start_swing * (design.shortest_memory / design.memory_at(age)).powi(2)
    + (wander_allowance(design, age + @shortfall) - wander_allowance(design, age))
}

// The part of the lock threshold that allows for the wander, at this age.
fn wander_allowance(design: Design, age: F64) -> F64 {
  growth = design.memory_at(age) / design.longest_memory
  design.wander_allowance * growth * growth
}

// Loses lock, and steers by the error without learning any drift from it. That's stable however
// seldom packets come, and the whole loop isn't. The reckoning stands in for the missing places, or
// the loop would go on working off an error that had gone.
fn Dll.scrape_by(edit self, design: Design, missing: Size, reckoned: Reckoned) {
  gains = Gains.new(design, 0.0)
  error = smoothed(@error, reckoned.error, gains.weight(missing))
  step = step_for(gains.correction(reckoned.drift, error))
  self = Dll { step, ratio: in_samples(step), drift: reckoned.drift, error, gains }
}
