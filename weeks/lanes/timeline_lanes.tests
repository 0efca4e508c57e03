import ../../core/settings { Settings }

// At 1 kHz, a millisecond is a frame.
const slow = Settings { sample_rate: 1000, block_size: 100, packet_size: 100 }

fn settled(settings: Settings) -> Timeline {
  var timeline = Timeline.new(settings)
  while not timeline.is_settled() {
    _ = timeline.read()
    _ = timeline.write(100, (timeline.written + 100) * 1ms)
  }

  timeline
}

// Makes the same calls on a timeline and in lanes, and returns whether the lanes had an outcome. If
// so, it has to be the timeline.
fn lanes_follow(original: Timeline, size: ChunkSize, lateness: Duration, reads: Int) -> Bool {
  var lanes = TimelineLanes.new([original; lane_count], size) else panic("it's settled")
  var timeline = copy original
  stamp = (timeline.written + size) * 1ms + lateness
  _ = timeline.write(size, stamp)
  lanes.write([F64(stamp.micros()); lane_count])
  for _ in 0..reads {
    _ = timeline.read()
    lanes.read([false, true, false, false])
    lanes.read([true, false, true, false])
  }

  outcome = lanes.outcome(1, original) else return false
  expect outcome == timeline
  true
}

test "lanes follow a timeline up to an overrun, an underrun or a loss of lock, and no further" {
  timeline = settled(slow)
  room = timeline.capacity() - timeline.waiting
  expect lanes_follow(timeline, room, 0s, 1) and not lanes_follow(timeline, room + 1, 0s, 1)

  var drained = copy timeline
  expect drained.read() == :played
  needed = 217 - drained.waiting
  expect lanes_follow(drained, needed, 0s, 2) and not lanes_follow(drained, needed - 2, 0s, 2)

  sign = each(-1, 1)
  expect lanes_follow(drained, 100, sign * 10ms, 2) and not lanes_follow(drained, 100, sign * 1s, 2)
  for lateness in 0..200 { _ = lanes_follow(drained, 100, sign * lateness * 1ms, 2) }
}

test "lanes refuse a timeline that's unsettled, or that has other settings" {
  usual = settled(slow)
  odd = each(Timeline.new(slow), settled(Settings { ..slow, call_jitter: 9ms }))
  expect TimelineLanes.new([usual, usual, odd, usual], 100) is none
}

test "lanes refuse a timeline whose first sample isn't due yet" {
  var early = Timeline.new(slow)
  expect early.write(100, 1h) == :stored
  while early.lead_in > 100 { _ = early.read() }
  expect TimelineLanes.new([early; lane_count], 100) is none
}

test "lanes refuse a timeline that holds too many samples for a float to count exactly" {
  size = 1 << 21
  var large = Timeline.new(Settings { ..slow, block_size: size, packet_size: size })
  while not large.is_settled() {
    expect large.read() is not :underrun(_)
    expect large.write(size, (large.written + size) * 1ms) == :stored
  }

  expect large.lead_in == 0 and TimelineLanes.new([large; lane_count], size) is none
}
