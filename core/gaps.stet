// Which of a run's places are empty. Place 0 is that of the run's first sample.
//
// This lists the stretches of empty places, and has no flag for each place, so that a packet or a
// block costs the same however many samples it has. On a perfect link the list has one entry: the
// endless gap after the newest sample.

// The last gap ends here, far past any place that can be filled.
pub const endless = 1 << 60

pub type Place = Int where 0 <= it <= endless

// The places from `start` up to `end`, but not `end` itself.
pub data Gap { start: Place, end: Place }

// The first `count` slots have the gaps in order, with a filled place between each and the next.
// Only the `window` places from `oldest` on can be filled, which limits how many gaps there are.
pub type Gaps {
  pub readonly window: Size,
  pub readonly oldest: Size = 0,
  slots: List<Gap>,
  count: Size,
} where 1 <= count <= slots.size
  claim @window <= 1 << 40 and @slots.size == (@window + 1) / 2 + 1
  claim every i in 0..@count { @slots[i].start < @slots[i].end }
  claim every j in 0..@count {
    every i in 0..j { @slots[i].end < @slots[j].start }
  }
  claim @oldest <= @slots[0].end and @slots[@count - 1].start <= @oldest + @window
  claim @slots[@count - 1].end == endless

pub spec fn Gaps.is_empty_at(self, place: Int) -> Bool {
  any i in 0..@count { @slots[i].start <= place < @slots[i].end }
}

// How many places in `from..to` are filled.
pub spec fn Gaps.filled_in(self, from: Int, to: Int) -> Int {
  decreases to - from
  claim 0 <= result <= max(to - from, 0)

  if to <= from {
    0
  } else {
    @filled_in(from, to - 1) + if @is_empty_at(to - 1) { 0 } else { 1 }
  }
}

// Returns a list in which every place is empty. This is the only call that allocates.
pub fn Gaps.new(window: Size) -> Gaps {
  require window <= 1 << 40
  claim result.window == window and result.oldest == 0 and result.filled_end() == 0

  // Each gap but the first comes after a filled place in the window, and no two of those adjoin.
  var slots = List.filled((window + 1) / 2 + 1, Gap { start: 0, end: 0 })
  slots[0] = Gap { start: 0, end: endless }
  Gaps { window, slots, count: 1 }
}

// Starts again from place 0, with every place empty.
pub fn Gaps.empty_all(edit self) {
  claim @window == old @window and @oldest == 0 and @filled_end() == 0

  @slots[0] = Gap { start: 0, end: endless }
  @count = 1
  @oldest = 0
}

// The place after the highest that has been filled.
pub fn Gaps.filled_end(self) -> Place {
  claim result <= @oldest + @window
  claim every place in result..endless { @is_empty_at(place) }
  claim not @is_empty_at(result - 1)

  @slots[@count - 1].start
}

// Returns the first stretch of empty places in `from..to`.
pub fn Gaps.first_in(self, from: Place, to: Place) -> Gap? {
  claim if result is some(gap) {
    from <= gap.start < gap.end <= to
      and every place in from..gap.end { @is_empty_at(place) == (place >= gap.start) }
  } else {
    every place in from..to { not @is_empty_at(place) }
  }

  if from >= to { return none }
  gap = @slots[@count_ended_by(from)]
  if gap.start < to { Gap { start: max(gap.start, from), end: min(gap.end, to) } } else { none }
}

// Returns the stretch from the first empty place in `from..to` to the last.
pub fn Gaps.extent_in(self, from: Place, to: Place) -> Gap? {
  claim if result is some(gap) {
    from <= gap.start < gap.end <= to and @is_empty_at(gap.start) and @is_empty_at(gap.end - 1)
  }

  claim every place in from..to {
    if @is_empty_at(place) { result is some(gap) and gap.start <= place < gap.end }
  }

  first = try @first_in(from, to)
  Gap { start: first.start, end: min(@slots[@count_started_before(to) - 1].end, to) }
}

// Returns how many places in `from..to` are empty.
pub fn Gaps.empty_in(self, from: Place, to: Place) -> Size {
  require from <= to <= from + (1 << 56)
  claim result == to - from - @filled_in(from, to)
  claim terminates

  var total: Size = 0, at = from
  while @first_in(at, to) is some(gap) {
    invariant from <= at <= to and total == at - from - @filled_in(from, at)
    decreases to - at

    proof @counts_all(at, gap.start)
    total += gap.end - gap.start
    at = gap.end
  }

  proof @counts_all(at, to)
  total
}

// Fills the places in `from..to`, of which any may be filled already.
pub fn Gaps.fill(edit self, from: Place, to: Place) {
  require @oldest <= from < to <= @oldest + @window
  claim @window == old @window and @oldest == old @oldest
  claim @filled_end() == max((old self).filled_end(), to)
  claim every place: Int {
    @is_empty_at(place) == ((old self).is_empty_at(place) and not (from <= place < to))
  }

  // Nearly every packet comes straight after the newest.
  if from == @filled_end() {
    @slots[@count - 1].start = to
    return
  }

  // The gaps from `low` up to `high` give way to whatever sticks out of them at either end.
  (low, high) = (@count_ended_by(from), @count_started_before(to))
  if low == high { return }
  before = Gap { start: @slots[low].start, end: from }
  after = Gap { start: to, end: @slots[high - 1].end }
  (has_before, has_after) = (before.start < from, to < after.end)
  proof @are_spread_out(min(1, low), low)
  proof @are_spread_out(min(high, @count - 1), @count - 1)
  rest = low + Int(has_before) + Int(has_after)
  @slots.copy_items(high, rest, @count - high)
  @count += rest - high
  if has_before { @slots[low] = before }
  if has_after { @slots[rest - 1] = after }
  prove every i in 0..low { @slots[i] == (old @slots)[i] }
  prove every i in high..old @count { @slots[i + rest - high] == (old @slots)[i] }
  prove every place: Int {
    if (old self).is_empty_at(place) and not (from <= place < to) { @is_empty_at(place) }
  }
}

// Moves the window on. What's said of any place before it means nothing from then on.
pub fn Gaps.forget_before(edit self, oldest: Size) {
  require @oldest <= oldest
  claim @window == old @window and @oldest == oldest and @filled_end() == (old self).filled_end()
  claim every place in oldest..endless { @is_empty_at(place) == (old self).is_empty_at(place) }

  ended = @count_ended_by(oldest)
  if ended > 0 { @slots.copy_items(ended, 0, @count - ended) }
  @count -= ended
  @oldest = oldest
  prove every i in ended..old @count { @slots[i - ended] == (old @slots)[i] }
}

fn Gaps.count_ended_by(self, place: Place) -> Size {
  claim result <= @count and every i in 0..@count { (i < result) == (@slots[i].end <= place) }

  @slots[..@count].partition_point(gap => gap.end <= place)
}

fn Gaps.count_started_before(self, place: Place) -> Size {
  claim result <= @count and every i in 0..@count { (i < result) == (@slots[i].start < place) }

  @slots[..@count].partition_point(gap => gap.start < place)
}

// Each gap begins at least two places after the one before.
proof fn Gaps.are_spread_out(self, from: Int, to: Int) {
  require 0 <= from <= to < @count
  decreases to
  claim @slots[from].start + 2 * (to - from) <= @slots[to].start

  if from < to { @are_spread_out(from, to - 1) }
}

pub proof fn Gaps.counts_add_up(self, from: Int, middle: Int, to: Int) {
  require from <= middle <= to
  claim @filled_in(from, to) == @filled_in(from, middle) + @filled_in(middle, to)
}

pub proof fn Gaps.counts_none(self, from: Int, to: Int) {
  require every place in from..to { @is_empty_at(place) }
  claim @filled_in(from, to) == 0
}

pub proof fn Gaps.counts_all(self, from: Int, to: Int) {
  require from <= to, every place in from..to { not @is_empty_at(place) }
  claim @filled_in(from, to) == to - from
}

pub proof fn Gaps.counts_as(self, other: Gaps, from: Int, to: Int) {
  require every place in from..to { @is_empty_at(place) == other.is_empty_at(place) }
  claim @filled_in(from, to) == other.filled_in(from, to)
}

// Filling `from..to` adds those of its places that were empty to the count from `first` on.
pub proof fn Gaps.counts_after_fill(self, before: Gaps, first: Int, from: Int, to: Int) {
  require first <= from <= to <= endless
  require every place: Int {
    @is_empty_at(place) == (before.is_empty_at(place) and not (from <= place < to))
  }

  claim @filled_in(first, endless)
    == before.filled_in(first, endless) + to - from - before.filled_in(from, to)

  @counts_as(before, first, from)
  @counts_all(from, to)
  @counts_as(before, to, endless)
  @counts_add_up(first, from, to)
  @counts_add_up(first, to, endless)
}
