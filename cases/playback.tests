// Plays a case with its sound. There's no drift, and the settings are the default but for the
// holdover.

import ../core/position { in_samples }
import ../driftbuffer {
  HoldoverTime, NumberedReadReport, NumberedStream, NumberedTimeline, NumberedWriteReport, Settings,
  Stream,
}
import ../simulation/target { Target }
import ./replay { Replay, patched }
import ./schedule { is_read_before }

// Packet k of the hydrophone has 480 samples, the number 480k, and the stamp 10(k + 1) ms.
pub data Delivery { at: Duration, stamp: Duration, number: Size, content: Content }
pub type Content = sound(Size) | silence | nans

fn on_time(packet: Size) -> Delivery {
  stamp = (packet + 1) * 10ms
  Delivery { at: stamp, stamp, number: 480 * packet, content: :sound(packet) }
}

pub fn perfect_link(length: Duration) -> List<Delivery> {
  List.filled_by(length.ms() / 10, on_time)
}

// A link on which so many packets never come, from packet 6000 on.
pub fn link_without(lost: Size, length: Duration) -> List<Delivery> {
  var link = perfect_link(length)
  link.remove_range(6000, 6000 + lost)
  link
}

pub fn Content.samples(self) -> List<F32> {
  match self {
    :sound(packet) => List.filled_by(480, index => F32(1 + (480 * packet + index) % 1009))
    :silence => List.filled(480, F32(0))
    :nans => List.filled(480, F32.nan())
  }
}

// Every case's trouble is in these frames, from block 2810 on.
pub const compared_from = 2810 * 1024
const compared_to = 2870 * 1024

pub data Outcome {
  timeline: NumberedTimeline,
  output: List<F32>,

  // These are as in a Replay, but leave out the three blocks in which the stream starts.
  writes: List<(Size, NumberedWriteReport)>,
  reads: List<(Size, NumberedReadReport)>,

  // Whether it was settled at every block from 41 s on, and aligned at every one that it was.
  stayed_settled: Bool,
  stayed_aligned: Bool,
}

// Plays a stream, and beside it a Replay that has to agree with it. Deliveries at the same time are
// made in the order of the list.
pub fn play_numbered(deliveries: [Delivery], holdover_time: HoldoverTime? = none) -> Outcome {
  settings = Settings { holdover_time }
  target = Target.new(settings)
  var stream = NumberedStream.new(settings), replay = Replay.new(settings)
  var block = [F32(9); 1024], output = List<F32>(), newest = deliveries[0]
  var stayed_settled = true, stayed_aligned = true
  for delivery in deliveries.sorted_by(each => each.at) {
    while is_read_before(stream.timeline.frames_read, delivery.at) {
      frame = stream.timeline.frames_read
      expect stream.read(edit block) == replay.read_now()
      if compared_from <= frame < compared_to { output.extend(block) }
      if stream.timeline.is_settled() {
        if not is_aligned(stream.timeline, target, newest) { stayed_aligned = false }
      } else if frame >= 41 * 48_000 {
        stayed_settled = false
      }
    }

    report = stream.write(delivery.content.samples(), delivery.stamp, delivery.number)
    expect report == replay.write_now(480, delivery.stamp, delivery.number)
    if report == :stored { newest = delivery }
  }

  expect stream.timeline == replay.timeline
  (writes, reads) = (replay.writes, replay.reads_from(3))
  Outcome { timeline: replay.timeline, output, writes, reads, stayed_settled, stayed_aligned }
}

// Goes by the stamp of one of the run's packets.
fn is_aligned(timeline: NumberedTimeline, target: Target, packet: Delivery) -> Bool {
  places = packet.number + 480 - timeline.first_number - timeline.place
  heard_at = packet.stamp.float_seconds() - (F64(places) - in_samples(timeline.fraction)) / 48_000.0
  target.is_aligned(target.lag(timeline.frames_read, timeline.lead_in, heard_at))
}

pub fn play_plain(deliveries: [Delivery]) -> List<F32> {
  var stream = Stream.new(), block = [F32(9); 1024], output = List<F32>()
  for delivery in deliveries {
    while is_read_before(stream.timeline.frames_read, delivery.at) {
      is_compared = compared_from <= stream.timeline.frames_read < compared_to
      expect stream.read(edit block) is not :underrun(_)
      if is_compared { output.extend(block) }
    }

    expect stream.write(delivery.content.samples(), delivery.stamp) == :stored
  }

  expect output.size == compared_to - compared_from
  output
}

// The reports of the patched frames that begin where packet 6000 should.
pub fn patched_until(last_block: Size, last_frame: Size) -> List<(Size, NumberedReadReport)> {
  patched((2814, 661), (last_block, last_frame))
}

pub fn Outcome.expect_ridden_out(self, missing: Size, discarded: Size) {
  expect @timeline.missing == missing and @timeline.discarded == discarded
  expect @timeline.overruns == 0 and @timeline.underruns == 0
  expect @stayed_settled and @stayed_aligned
}
