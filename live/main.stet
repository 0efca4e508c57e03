// Plays a dozen hydrophones' audio as a live array would, with each stream written and read in turn
// for every block. It prints a checksum of all that came out, so that two builds can be compared,
// and exits with 1 if any stream overran or underran.

import random

import ../driftbuffer { Settings, Stream }
import ../simulation/array { dozen }
import ../simulation/hydrophone { Hydrophone }

const settings = Settings {}

// The hydrophones hear a loop of noise, since making fresh sound takes longer than resampling it.
// Its length is a prime, so that packets begin all over it.
const loop_size = 1009

type Minutes = Int where 1 <= it <= 24 * 60

type Channel { hydrophone: Hydrophone, stream: Stream, checksum: u32 = 0 }

fn requested_minutes() -> Minutes? {
  match Env.args() {
    [] => 30
    [minutes] => Minutes.of(try minutes.to_int())
    else => none
  }
}

// Returns the loop, and then as much of its start again as a packet could run over into.
fn looped_noise() -> List<F32> {
  var rng = random.new(0)
  once = List.filled_by(loop_size, _ => F32(2.0 * rng.float() - 1.0))
  once + once[..settings.packet_size]
}

simd fn sum_of_bits(block: [F32]) -> u32 {
  var sum: u32 = 0
  for frame in block { sum = sum +% frame.bits() }
  sum
}

// Writes the packets that have come, and reads one block.
fn Channel.play(edit self, noise: [F32], edit block: [F32]) {
  now = @hydrophone.read_time(@stream.timeline.frames_read)
  while @hydrophone.packet_by(now) is some(packet) {
    start = @stream.timeline.written % loop_size
    _ = @stream.write(noise[start..start + packet.size], packet.stamp)
  }

  _ = @stream.read(edit block)
  @checksum = @checksum *% 31 +% sum_of_bits(block)
}

fn main() -> u8 {
  minutes = requested_minutes() else {
    Log.line("usage: live [MINUTES], where MINUTES is from 1 to 1440, and 30 if it's left out")
    return 2
  }

  noise = looped_noise()
  var block = List.filled(settings.block_size, F32(0))
  var channels = dozen.map(conditions => Channel {
    hydrophone: Hydrophone.new(settings, conditions),
    stream: Stream.new(settings),
  })

  for _ in 0..minutes * 60 * settings.sample_rate by settings.block_size {
    for edit channel in channels { channel.play(noise, edit block) }
  }

  Console.print("  #        written    frames read  faults  checksum")
  var all_faults = 0
  for index, channel in channels {
    timeline = channel.stream.timeline
    faults = timeline.overruns + timeline.underruns
    all_faults += faults
    Console.print(
      "{index + 1}".pad_start(3)
        + timeline.written.with_commas().pad_start(15)
        + timeline.frames_read.with_commas().pad_start(15)
        + "{faults}".pad_start(8)
        + "  {Int(channel.checksum).hex(8)}"
    )
  }

  if all_faults == 0 { 0 } else { 1 }
}
