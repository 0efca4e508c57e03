// Links and readers that stall, and hydrophones that start before the first read.

import ../core/bits { bits_of }
import ../driftbuffer { ReadReport, Stream, WriteReport }
import ./exact_run { ExactRun }
import ./schedule { is_read_before }

test "after a link stalls and sends its backlog, every block is played on time" {
  var run = ExactRun.new(), reads = List<ReadReport>()
  run.run_until(60s)
  while is_read_before(run.timeline.frames_read, 60.17s) { reads.push(run.timeline.read()) }
  expect reads.filter(report => report != :played)
    == [:underrun(677)] + List.filled(6, ReadReport.underrun(0))

  for _ in 0..13 { expect run.write() == :late(480) }
  expect run.write() == :late(251)

  run.forget()
  run.run_until(100.3s)
  expect run.timeline.is_settled()
  run.run_until(150s)
  expect run.played_on_time()
  expect run.timeline.overruns == 0 and run.timeline.underruns == 7
  expect run.timeline.discarded == 7168
}

test "a hydrophone that starts before time 0 is played on time from the first block" {
  var run = ExactRun { ..ExactRun.new(), next_end: -50ms }
  expect run.write() == :late(480) and run.write() == :late(187)
  run.run_until(40.1s)
  expect run.timeline.is_settled() and run.played_on_time()
  expect run.timeline.discarded == 667
}

// Plays a hydrophone that starts at -60 ms, and returns its first ten blocks.
fn play_early_start(input: [F32]) -> List<F32> {
  var stream = Stream.new(), block = [F32(9); 1024], output = List<F32>()
  for index, packet in input.chunks(480).list() {
    stamp = -50ms + index * 10ms
    while output.size < 10 * 1024 and is_read_before(output.size, stamp) {
      expect stream.read(edit block) == :played
      output.extend(block)
    }

    report: WriteReport = if index == 0 {
      :late(480)
    } else if index == 1 {
      :late(187)
    } else {
      :stored
    }

    expect stream.write(packet, stamp) == report
  }

  output
}

test "sound that's due before frame 0 is lost, and has no effect on any frame" {
  var input = List.filled_by(28 * 480, index => F32(index))
  output = play_early_start(input)
  expect output.size == 10 * 1024 and output[0] == 667.0

  input[..667].fill(F32.nan())
  expect bits_of(play_early_start(input)) == bits_of(output)
}
