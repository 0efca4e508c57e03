// Two hydrophones hear a click together every ten seconds. One's clock is fast and the other's is
// slow, so their own sample counts for a click drift apart. Their streams' frames don't.

import ../driftbuffer { Settings, Stream }

const settings = Settings { sample_rate: 48_000, block_size: 1024, packet_size: 480 }

// This stands in for a real device.
type Hydrophone { true_rate: F64, sent: Size = 0 }

// When the next packet will be complete, on the master clock.
fn Hydrophone.next_stamp(self) -> Duration {
  Duration.from_float_seconds(F64(@sent + settings.packet_size) / @true_rate)
    else panic("the demo only lasts a minute")
}

fn Hydrophone.receive(edit self, edit packet: [F32]) {
  for edit sample in packet {
    from_click = (F64(@sent) / @true_rate).floor_mod(10.0) - 5.0
    sample = F32((-(from_click / 100e-6).powi(2)).exp())
    @sent += 1
  }
}

fn main() {
  var hydrophones = [Hydrophone { true_rate: 48_007.2 }, Hydrophone { true_rate: 47_995.2 }]
  var streams = [Stream.new(settings), Stream.new(settings)]
  var packet = List.filled(settings.packet_size, F32(0))
  var block = List.filled(settings.block_size, F32(0))

  for frame in 0..60 * settings.sample_rate by settings.block_size {
    now = frame * 1s / settings.sample_rate
    for index, edit stream in streams {
      edit hydrophone = hydrophones[index]
      while hydrophone.next_stamp() <= now {
        stamp = hydrophone.next_stamp()
        hydrophone.receive(edit packet)
        match stream.write(packet, stamp) {
          :stored => {}
          :overrun(lost) => Log.line("overrun: lost {lost}")
          :late(lost) => Log.line("late: lost {lost}")
        }
      }

      if stream.read(edit block) is :underrun(lost) { Log.line("underrun: lost {lost}") }
      if block.find_where(sample => sample > 0.99) is some(at) {
        drift = stream.timeline.drift_ppm().to_fixed(1)
        Console.print("stream {index} ({drift} ppm): click at frame {frame + at}")
      }
    }
  }
}
