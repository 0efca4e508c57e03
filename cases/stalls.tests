// Links and readers that stall, and hydrophones that start before the first read.

import ../core/bits { bits_of }
import ../driftbuffer { ReadReport, Settings, Stream, Timeline, WriteReport }
import ./exact_run { ExactRun }
import ./replay { Replay }
import ./schedule { is_read_before }

test "after a link stalls and sends its backlog, every block is played on time" {
  var run = ExactRun.new(), reads = List<ReadReport>()
  run.run_until(60s)
  while is_read_before(run.timeline.frames_read, 60.17s) { reads.push(run.timeline.read()) }
  expect reads.filter(report => report != :played)
    == [:underrun(677)] + List.filled(6, ReadReport.underrun(0))

  for _ in 0..13 { expect run.write() == :late(480) }
  expect run.write() == :late(251)

  run.forget()
  run.run_until(100.3s)
  expect run.timeline.is_settled()
  run.run_until(150s)
  expect run.played_on_time()
  expect run.timeline.overruns == 0 and run.timeline.underruns == 7
  expect run.timeline.discarded == 7168
}

// Blocks 47 to 51 are due before packet 109, and are all read just after it.
fn is_read_before_packet(frame: Size, k: Size) -> Bool {
  is_read_before(frame, 10ms * (k + 1)) and (frame < 47 * 1024 or k > 109)
}

test "a reader that stalls causes overruns, and catches up on starting silence" {
  var replay = Replay.new(Settings {})
  for k in 0..120 {
    while is_read_before_packet(replay.timeline.frames_read, k) { _ = replay.read_now() }
    _ = replay.write_now(480, 10ms * (k + 1), 480 * k)
  }

  expect replay.writes == [(480 * 101, :overrun(2565)), (480 * 107, :overrun(2880))]
  expect replay.reads_from(3) == [
    (47, :starting(1024)),
    (48, :starting(1024)),
    (49, :starting(1024)),
    (50, :starting(1024)),
    (51, :starting(1024)),
    (52, :starting(325)),
  ]

  expect replay.timeline.frames_read > 55 * 1024
  expect replay.timeline.underruns == 0 and replay.timeline.discarded == 5445
}

test "a reader that stalls gets the same reports from a plain stream" {
  var plain = Timeline.new(), reads = List<ReadReport>(), writes = List<(Size, WriteReport)>()
  for k in 0..120 {
    while is_read_before_packet(plain.frames_read, k) { reads.push(plain.read()) }
    report = plain.write(480, 10ms * (k + 1))
    if report != :stored { writes.push((k, report)) }
  }

  expect writes == [(101, :overrun(2565)), (107, :overrun(2880))]
  expect reads[3..56]
    == List.filled(44, ReadReport.played)
      + List.filled(5, ReadReport.starting(1024))
      + [:starting(325), :played, :played, :played]
  expect plain.underruns == 0 and plain.discarded == 5445
}

test "a hydrophone that starts before time 0 is played on time from the first block" {
  var run = ExactRun { ..ExactRun.new(), next_end: -50ms }
  expect run.write() == :late(480) and run.write() == :late(187)
  run.run_until(40.1s)
  expect run.timeline.is_settled() and run.played_on_time()
  expect run.timeline.discarded == 667
}

// Plays a hydrophone that starts at -60 ms, and returns its first ten blocks.
fn play_early_start(input: [F32]) -> List<F32> {
  var stream = Stream.new(), block = [F32(9); 1024], output = List<F32>()
  for index, packet in input.chunks(480).list() {
    stamp = -50ms + index * 10ms
    while output.size < 10 * 1024 and is_read_before(output.size, stamp) {
      expect stream.read(edit block) == :played
      output.extend(block)
    }

    report: WriteReport = if index == 0 {
      :late(480)
    } else if index == 1 {
      :late(187)
    } else {
      :stored
    }

    expect stream.write(packet, stamp) == report
  }

  output
}

test "sound that's due before frame 0 is lost, and has no effect on any frame" {
  var input = List.filled_by(28 * 480, index => F32(index))
  output = play_early_start(input)
  expect output.size == 10 * 1024 and output[0] == 667.0

  input[..667].fill(F32.nan())
  expect bits_of(play_early_start(input)) == bits_of(output)
}
