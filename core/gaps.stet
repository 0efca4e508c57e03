// Which of a run's places are empty. Place 0 is that of the run's first sample.
//
// This lists the stretches of empty places, and has no flag for each place, so that a packet or a
// block costs the same however many samples it has. On a perfect link the list has one entry: the
// endless gap after the newest sample.

// The last gap ends here, far past any place that can be filled.
const endless = 1 << 60

pub type Place = Int where 0 <= it <= endless

// The places from `start` up to `end`, but not `end` itself.
pub data Gap { start: Place, end: Place }

// The first `count` slots have the gaps in order, with a filled place between each and the next.
// Only the `window` places from `oldest` on can be filled, which limits how many gaps there are.
pub type Gaps {
  pub readonly window: Size,
  pub readonly oldest: Size = 0,
  slots: List<Gap>,
  count: Size,
} where 1 <= count <= slots.size

// Returns a list in which every place is empty. This is the only call that allocates.
pub fn Gaps.new(window: Size) -> Gaps {
  require window <= 1 << 40

  // Each gap but the first comes after a filled place in the window, and no two of those adjoin.
  slots = List.filled((window + 1) / 2 + 1, Gap { start: 0, end: 0 })
  var gaps = Gaps { window, slots, count: 1 }
  gaps.empty_all()
  gaps
}

// Starts again from place 0, with every place empty.
pub fn Gaps.empty_all(edit self) {
  @slots[0] = Gap { start: 0, end: endless }
  @count = 1
  @oldest = 0
}

// The place after the highest that has been filled.
pub fn Gaps.filled_end(self) -> Place { @slots[@count - 1].start }

// Returns the first stretch of empty places in `from..to`.
pub fn Gaps.first_in(self, from: Place, to: Place) -> Gap? {
  if from >= to { return none }
  gap = @slots[@count_ended_by(from)]
  if gap.start < to { Gap { start: max(gap.start, from), end: min(gap.end, to) } } else { none }
}

// Returns the stretch from the first empty place in `from..to` to the last.
pub fn Gaps.extent_in(self, from: Place, to: Place) -> Gap? {
  first = try @first_in(from, to)
  Gap { start: first.start, end: min(@slots[@count_started_before(to) - 1].end, to) }
}

// Returns how many places in `from..to` are empty.
pub fn Gaps.empty_in(self, from: Place, to: Place) -> Size {
  var total: Size = 0, at = from
  while @first_in(at, to) is some(gap) {
    total += gap.end - gap.start
    at = gap.end
  }

  total
}

// Fills the places in `from..to`, of which any may be filled already.
pub fn Gaps.fill(edit self, from: Place, to: Place) {
  require @oldest <= from < to <= @oldest + @window

  // The gaps from `low` up to `high` give way to whatever sticks out of them at either end.
  (low, high) = (@count_ended_by(from), @count_started_before(to))
  if low == high { return }
  before = Gap { start: @slots[low].start, end: from }
  after = Gap { start: to, end: @slots[high - 1].end }
  (has_before, has_after) = (before.start < from, to < after.end)
  rest = low + Int(has_before) + Int(has_after)
  @slots.copy_items(high, rest, @count - high)
  @count += rest - high
  if has_before { @slots[low] = before }
  if has_after { @slots[rest - 1] = after }
}

// Moves the window on. What's said of any place before it means nothing from then on.
pub fn Gaps.forget_before(edit self, oldest: Size) {
  require @oldest <= oldest

  ended = @count_ended_by(oldest)
  if ended > 0 { @slots.copy_items(ended, 0, @count - ended) }
  @count -= ended
  @oldest = oldest
}

fn Gaps.count_ended_by(self, place: Place) -> Size {
  @slots[..@count].partition_point(gap => gap.end <= place)
}

fn Gaps.count_started_before(self, place: Place) -> Size {
  @slots[..@count].partition_point(gap => gap.start < place)
}
