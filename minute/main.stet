// Resamples a minute of a whale's calls from a dozen hydrophones, and then times the calls in what
// came out. It exits with 1 if they disagree by more than the tolerance, or if there was a fault.

import math { tau }
import random

import ../driftbuffer { Settings, Stream }
import ../simulation/array { dozen }
import ../simulation/hydrophone { Conditions, Hydrophone }
import ../simulation/whale

const settings = Settings {}
const rate = F64(settings.sample_rate)
const frame_count = (60 * settings.sample_rate).round_up(settings.block_size)

const meters_per_second = 1500.0
const noise_level = 0.05

// These are the calls, counted from 0, that come after every stream has settled.
const settled_calls = [11, 12, 13, 14]

data Recording {
  output: List<F32>,
  stream: Stream,
  hydrophone: Hydrophone,

  // The time that was spent in the stream's own calls.
  busy: Duration,
}

// The hydrophones are in a circle that's 600 m across, and the whale is 900 m from its center.
fn travel_time(index: Int) -> F64 {
  angle = tau * F64(index) / F64(dozen.size)
  (900.0 - 300.0 * angle.cos()).hypot(300.0 * angle.sin()) / meters_per_second
}

fn record(conditions: Conditions, travel: F64) -> Recording {
  var stream = Stream.new(settings), hydrophone = Hydrophone.new(settings, conditions)
  var samples = List.filled(settings.packet_size, F32(0)), output = List.filled(frame_count, F32(0))
  var rng = random.new(conditions.seed), busy = 0s
  for frame in 0..frame_count by settings.block_size {
    now = hydrophone.read_time(frame)
    while hydrophone.packet_by(now) is some(packet) {
      for index in 0..packet.size {
        signal = whale.sound(packet.start + F64(index) * packet.sample_period - travel)
        samples[index] = F32(signal + noise_level * (2.0 * rng.float() - 1.0))
      }

      started = Clock.monotonic()
      _ = stream.write(samples[..packet.size], packet.stamp)
      busy += Clock.monotonic() - started
    }

    started = Clock.monotonic()
    _ = stream.read(edit output[frame..frame + settings.block_size])
    busy += Clock.monotonic() - started
  }

  Recording { output, stream, hydrophone, busy }
}

// Returns how much later each call came out than it should have, in microseconds.
fn call_errors(output: [F32], travel: F64) -> List<F64> {
  settled_calls.map(call => {
    expected = F64(call) * whale.call_interval + travel + F64(settings.delay_frames()) / rate
    found = whale.find_call(output, settings.sample_rate, expected) else fail CallNotFound { call }
    (found - expected) * 1e6
  })
}

type CallNotFound { call: Int }

CallNotFound is Shown {
  fn text(self) -> Text { "call {@call} wasn't within 10 ms of where it should be" }
}

fn columns(values: [F64]) -> Text { values.map(value => value.to_fixed(1).pad_start(9)).join("") }

fn main() -> u8 {
  Console.print("         drift in ppm  us off in a minute  us off in the last four calls,")
  Console.print("  #     true estimate      with no buffer  with the buffer")
  var least = F64.infinity(), most = -F64.infinity(), faults = 0, busy = 0s
  for index, conditions in dozen {
    recording = record(conditions, travel_time(index))
    timeline = recording.stream.timeline
    errors = call_errors(recording.output, travel_time(index))
    gained = F64(timeline.written) / rate - (recording.hydrophone.pending.start - conditions.start)
    drifts = columns([recording.hydrophone.drift * 1e6, timeline.drift_ppm()])
    unbuffered = (gained * 1e6).to_fixed(0).pad_start(20)
    Console.print("{index + 1}".pad_start(3) + drifts + unbuffered + columns(errors))

    for error in errors { (least, most) = (min(least, error), max(most, error)) }
    faults += timeline.overruns + timeline.underruns
    busy += recording.busy
  }

  tolerance = F64(settings.tolerance().micros())
  Console.print("The calls agree within {(most - least).to_fixed(1)} us, of {tolerance} allowed.")
  Console.print("There were {faults} overruns and underruns.")
  Console.print(
    "The streams took {busy.ms()} ms for {(dozen.size * frame_count).with_commas()} frames."
  )
  if faults == 0 and most - least <= tolerance { 0 } else { 1 }
}
