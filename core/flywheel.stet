// Carries the loop through missing sound, when it has nothing new to measure.
//
// The loop only ages by the sound that's heard. In a gap its smoothed error stands still, noise and
// all, and steering by that would pull it off course. So it coasts on its estimate of the drift,
// and on as much of its error as the drift's wander explains. With nothing missing, it steers
// exactly as it would by itself.
//
// After too much loss it's on *probation*, and goes by dead reckoning until enough has been heard.
//
// A gap is *long* from when it's past `Thresholds.long_gap` until a later sample comes.

import ./dll { Dll, smoothed }
import ./reckoning { Reckoned }
import ./settings { Design, max_drift }

// The share of a settle time's sound that a settled loop may miss. The limit is a tenth, and the
// rest allows for counting in blocks, and for the drift.
const max_loss = 0.105

// How many missing places a block was the first to use, and the frames of sound that they cost it.
data Loss { places: Size, frames: F64 }

// The share of the block that was heard.
inline fn Loss.heard(self, design: Design) -> F64 { 1.0 - @frames / F64(design.block_size) }

pub data Flywheel {
  // The error smoothed once more, twice as quickly as the trend. A slower one would fall behind a
  // wander that turns, and a quicker one would be noisier.
  lasting_error: F64 = 0.0,

  // The frames of sound that have been missed lately. It drains by `max_loss` of each frame, so it
  // only builds up in a burst of loss.
  shortfall: F64 = 0.0,

  // Whether that burst includes a long gap.
  has_long_gap: Bool = false,

  // What gaps have added to the swing of the loop's start, while it's settling. The later a gap
  // comes, the better the drift is known, and the less it adds.
  start_swing: F64 = 0.0,

  // The frames of sound that the loop has to hear before it starts again, after too much loss.
  probation: F64 = 0.0,

  // Whether the loop has been on probation since it was last settled.
  is_recovering: Bool = false,
}

// Moves the loop on by one block, which was the first to use this many missing places.
pub fn Flywheel.steer(
  edit self,
  edit dll: Dll,
  design: Design,
  missing: Size,
  is_long_gap: Bool,
  reckoned: Reckoned,
) {
  loss = Loss { places: missing, frames: min(F64(missing), F64(design.block_size)) }
  @count(design, loss, is_long_gap)
  if @has_missed_too_much(dll, design) {
    self = Flywheel { probation: design.shortest_memory, is_recovering: true }
  }

  if @probation > 0.0 { return @serve_probation(edit dll, design, loss, reckoned) }
  if dll.is_settled(design) { dll.check_lock(design) } else { @settle(edit dll, design, loss) }
  @coast(edit dll, design, loss)
}

inline fn Flywheel.count(edit self, design: Design, loss: Loss, is_long_gap: Bool) {
  @shortfall = max(@shortfall + loss.frames - max_loss * F64(design.block_size), 0.0)
  @has_long_gap = is_long_gap or (@has_long_gap and @shortfall > 0.0)
}

// Any loop gets through the worst burst that's within the limits. Whoever allows long gaps wants a
// settled one to go further, which it does for as long as it's sure to be aligned.
fn Flywheel.has_missed_too_much(self, dll: Dll, design: Design) -> Bool {
  @shortfall > max_loss * (1.0 - max_loss) * design.settle_time
    and not (@has_long_gap
      and dll.is_settled(design)
      and design.coasting_error(@shortfall / (1.0 - max_loss)) <= design.tolerance / 2.0)
}

// The reckoning stands in for the missing places, or the loop would go on working off an error that
// had gone.
inline fn Flywheel.serve_probation(
  edit self,
  edit dll: Dll,
  design: Design,
  loss: Loss,
  reckoned: Reckoned,
) {
  @probation -= F64(design.block_size) - loss.frames
  dll.scrape_by(design, reckoned.drift, reckoned.error, loss.places)
}

// Ages a loop that isn't settled by what it heard, with an allowance for what it didn't.
inline fn Flywheel.settle(edit self, edit dll: Dll, design: Design, loss: Loss) {
  // While the loop is finding the drift, a gap takes back as much of its age, so that it works off
  // the gap's error while it's still quick. Otherwise that leaves a long tail, which can pass for a
  // jump when it's too late to start again.
  if dll.age < design.drift_finding_time() { dll.take_back(loss.frames) }

  @start_swing += max_drift * loss.frames * design.shortest_memory / design.memory_at(dll.age)
  threshold = dll.gains.lock_threshold + @gap_allowance(design, dll.age)
  has_lost_lock = dll.settle(design, loss.heard(design), threshold)
  if has_lost_lock or dll.is_settled(design) { @start_swing = 0.0 }
  if dll.is_settled(design) { @is_recovering = false }
}

// Chooses the next step. For the share of the block that wasn't heard, it goes by only as much of
// the lasting error as the wander explains.
inline fn Flywheel.coast(edit self, edit dll: Dll, design: Design, loss: Loss) {
  heard = loss.heard(design)
  @lasting_error = smoothed(@lasting_error, dll.error, heard * 2.0 * dll.gains.trend)
  if loss.places == 0 { return dll.correct(dll.error) }

  wander = wander_allowance(design, dll.age + @shortfall)
  dll.correct(heard * dll.error + (1.0 - heard) * min(max(@lasting_error, -wander), wander))
}

// What gaps can add to the error of a loop that's settling. It coasts through them on a drift that
// it's still finding, and that drift goes on wandering while its age stands still.
fn Flywheel.gap_allowance(self, design: Design, age: F64) -> F64 {
  @start_swing * (design.shortest_memory / design.memory_at(age)).powi(2)
    + (wander_allowance(design, age + @shortfall) - wander_allowance(design, age))
}

// The part of the lock threshold that allows for the wander, at this age.
fn wander_allowance(design: Design, age: F64) -> F64 {
  growth = design.memory_at(age) / design.longest_memory
  design.wander_allowance * growth * growth
}
