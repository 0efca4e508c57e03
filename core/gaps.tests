type Window = Int where 1 <= it <= 12
type Change = fill(u8, u8) | move_on(u8) | empty_all

fn expect_same_places(gaps: Gaps, filled: Set<Int>) {
  expect gaps.filled_end() == (filled.keys().max() else -1) + 1
  end = gaps.oldest + gaps.window + 2
  for from in gaps.oldest..=end {
    for to in from..=end {
      empty = List.filled_by(to - from, index => from + index).filter(at => not filled.has(at))
      expect gaps.empty_in(from, to) == empty.size
      if empty.first() is some(start) and empty.last() is some(last) {
        expect gaps.extent_in(from, to) == Gap { start, end: last + 1 }
        var first_end = start
        while empty.has(first_end) { first_end += 1 }
        expect gaps.first_in(from, to) == Gap { start, end: first_end }
      } else {
        expect gaps.first_in(from, to) is none and gaps.extent_in(from, to) is none
      }
    }
  }
}

test "gaps agree with a set of the filled places" (window: Window, changes: List<Change>) {
  var gaps = Gaps.new(window), filled = Set<Int>()
  for change in changes {
    match change {
      :fill(offset, size) => {
        from = gaps.oldest + Int(offset) % window
        to = min(from + 1 + Int(size) % 6, gaps.oldest + window)
        gaps.fill(from, to)
        for place in from..to { filled.add(place) }
      }
      :move_on(places) => gaps.forget_before(gaps.oldest + Int(places) % 8)
      :empty_all => {
        gaps.empty_all()
        filled = Set()
      }
    }

    expect_same_places(gaps, filled)
  }
}

test "there's room for a gap at every other place" {
  window = each(1..=12)
  var gaps = Gaps.new(window), filled = Set<Int>()
  gaps.forget_before(5)
  for place in each(5, 6)..5 + window by 2 {
    gaps.fill(place, place + 1)
    filled.add(place)
  }

  expect_same_places(gaps, filled)
  gaps.fill(5, 5 + window)
  expect gaps.empty_in(5, 6 + window) == 1
}
