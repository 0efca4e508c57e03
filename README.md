# driftbuffer

A Stet package that keeps drifting hydrophones in step with one master clock. Each hydrophone gets
a `Stream`: a ring that's written at the hydrophone's pace, and read at the master's through a
32-tap sinc resampler. A delay-locked loop steers the resampler by the ring's fill level.

## Using it
Add it with `stet add PATH/TO/driftbuffer sea/driftbuffer`, and then:

```stet
import sea/driftbuffer { Settings, Stream }

fn main() {
  settings = Settings { sample_rate: 48_000, block_size: 1024, packet_size: 480 }
  var stream = Stream.new(settings)  // One for each hydrophone, all with the same settings.
  var block = List.filled(settings.block_size, F32(0))

  // As each packet comes, write it with the master clock's time at the end of its last sample.
  packet = List.filled(480, F32(0.5))
  if stream.write(packet, 10ms) is :overrun(lost) { Log.line("overrun: lost {lost} samples") }

  // At the master's pace, read one block from every stream. The first block's time is 0.
  match stream.read(edit block) {
    :played => Console.print("a block of sound")
    :starting(silence) => Console.print("{silence} frames of silence, before the first sample")
    :underrun(lost) => Log.line("underrun: a silent block, and lost {lost} samples")
  }
}
```

Frame n of every stream has the sound that reached its hydrophone at frame
n - `settings.delay_frames()`. Compare streams only while `stream.timeline.is_settled()`.
`stream.timeline` also has `written`, `consumed`, `waiting`, `discarded`, `overruns`, `underruns`
and `drift_ppm()`. A `Timeline` by itself is the timing-only run: it takes each packet's size in
place of its samples, and makes the same decisions.

- Take any known, fixed delay of a hydrophone's, such as its cable's, off its time stamps.
- If you know that a packet was lost, write as much silence in its place. If you don't, the stream
  is out of step until the loop has made up the gap.
- After an overrun or an underrun, a stream starts again by itself, and has to settle again.
- A stream has no lock. If one thread writes and another reads, keep it in a locked type.

## The limits
| | With the default settings | Set by |
|-|-|-|
| Drift from the master | ±200 ppm | fixed |
| Change in the drift | 0.02 ppm a second | fixed |
| Error in a packet's time stamp | ±250 µs | `stamp_jitter` |
| How early or late a call is | ±5 ms | `call_jitter` |
| Samples in a packet | up to 480 | `packet_size` |

Within those:

| | With the default settings | For other settings |
|-|-|-|
| Overruns and underruns | none | |
| Delay | 2,213 frames (46 ms) | `delay_frames()` |
| Time to settle | 40 s | `settle_time()` |
| Any two settled streams are within | **132 µs**, or 20 cm of water | `tolerance()` |
| Error of the interpolation | -90 dB, up to 0.4 of the sample rate | |

The tolerance needs the stamps' errors to average zero and be independent, since a stream can't tell
a packet that's always late from a sound that came later. It's a statistical bound, worked out for
about one miss in 10^10 moments. Better stamps tighten it: ±10 µs gives 13 µs.

## Programs
```sh
stet build demo/main.stet -o tmp/demo && tmp/demo        # two hydrophones and a click: start here
stet build minute/main.stet -o tmp/minute && tmp/minute  # a minute of whale calls, on a dozen
stet build live/main.stet -o tmp/live && tmp/live 30     # half an hour of a dozen, each in turn
stet build weeks/main.stet -o tmp/weeks && tmp/weeks 14  # 14 days of a dozen, timing only
```
In the 14 days, no two streams are ever more than 59 µs apart. `weeks` steps four hydrophones at
once, in the lanes of a vector. With `--singly` it makes every call on a `Timeline`, as your own
program would, and prints the same.

These times are from a shared four-core server with AVX-512, and vary with how busy it is:

| | Time | Cores |
|-|-|-|
| `minute` | 0.9 s, of which the streams take 0.08 | 1 |
| `live 30` | 1.6 to 1.8 s | 1 |
| `weeks 14` | 2.0 to 2.6 s | 3 |
| `weeks 14 --singly` | 8 to 11 s, mostly in simulating the clocks | 4 |

With only AVX2, `live` and `weeks` take 1.5 to 1.8 times as long, and give the same answers. A stream
with the default settings takes 12 KB, and all streams share one table of 64 KB.

## How sure it is
Proved, for any calls at all:
- The samples written always equal those consumed plus those waiting. Those that a fault throws away
  count as consumed.
- The samples that are waiting are the ones that were written, in order.
- Apart from a reported fault, a write leaves the read position alone, and a read moves it by
  exactly one step for each frame of sound. A step is within 1,000 ppm of one sample.
- A write reports an overrun exactly when its packet doesn't fit. Once there's been a packet, a read
  reports an underrun exactly when it lacks a sample that it needs. Each says how many samples were
  thrown away.
- Frames that are reported as silent are silent.
- Writing and reading never allocate or free.
- No index or sum in the package goes out of range, except that a stream panics after 2^56 samples
  or frames.

Only tested:
- That there's no fault within the limits, that streams settle on time and stay within the
  tolerance, and that they recover from stalls and lost packets. The tests simulate nine shapes of
  settings, with random drift and jitter, and with both swinging between their limits.
- The values that come out. The interpolator is compared with a plain version and with exact tones,
  and the stream with one that has no ring, which also shows that nothing is heard from before a
  fault.
- That the fast paths change no answer. Frames that are resampled side by side have the same bits as
  single ones, a `Timeline` agrees with a plain one, and timing runs in lanes end as they would
  alone.

Checked on every call: that settings are in their ranges, and that a read is given exactly one
block. Breaking either is a panic. Setup also checks the sizes that it works out, which the tests
show to fit at the extremes of the settings.
