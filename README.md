# driftbuffer

To locate a whale, you compare the times at which its call reaches several hydrophones. But each
hydrophone's clock runs a little fast or slow, so their recordings slide apart. This Stet package
keeps them in step. You give each hydrophone a `Stream`, write its packets as they come, and read
blocks of *frames*, or output samples, at the pace of one master clock. Each stream gently resamples
its sound to make up for its hydrophone's drift.

**It's proved** that a stream accounts for every sample, makes each frame from the right samples,
reports every loss exactly, and never allocates after setup. **It's only tested** that it steers
well enough to keep hydrophones lined up. [The last section](#what-is-proved-and-what-is-tested) has
the details.

This page uses four words in a special way:
- A *fault* is an overrun or an underrun. In an overrun, a packet doesn't fit, and the stream throws
  away all that was waiting. In an underrun, a block lacks its samples, and is silent.
- A *run* is the sound that a stream has kept since it began, or since its last fault. After a
  fault, the next packet starts a new run.
- A stream is *settled* once it has learned its hydrophone's drift. That takes 40 s with the default
  settings, and starts again with each run. Compare streams only while they're settled.
- A sample's *place* is where it belongs in its run, if the hydrophone numbers its samples.

## Lining up two hydrophones
Add the package with `stet add PATH/TO/driftbuffer sea/driftbuffer`. In this program, a fast and a
slow hydrophone hear the same click at 50 s.

```stet
import sea/driftbuffer { Settings, Stream }

// This stands in for a device. Its true rate is a little off the 48,000 Hz that it should be.
type Hydrophone { name: Text, true_rate: Int, sent: Size = 0 }

// The master clock's time at the end of the next packet.
fn Hydrophone.next_stamp(self) -> Duration { (@sent + 480) * 1s / @true_rate }

fn Hydrophone.record(edit self, edit packet: [F32]) {
  for edit sample in packet {
    sample = if @sent == 50 * @true_rate { 1.0 } else { 0.0 }
    if sample > 0.0 { Console.print("{@name} records the click as sample {@sent}") }
    @sent += 1
  }
}

fn main() {
  settings = Settings { sample_rate: 48_000, block_size: 1024, packet_size: 480 }
  var hydrophones = [
    Hydrophone { name: "fast", true_rate: 48_007 },
    Hydrophone { name: "slow", true_rate: 47_995 },
  ]

  var streams = [Stream.new(settings), Stream.new(settings)]
  var packet = [F32(0); 480], block = [F32(0); 1024]
  for frame in 0..60 * 48_000 by 1024 {
    now = frame * 1s / 48_000
    for index, edit stream in streams {
      // Write each packet that has come, with its time stamp.
      edit hydrophone = hydrophones[index]
      while hydrophone.next_stamp() <= now {
        stamp = hydrophone.next_stamp()
        hydrophone.record(edit packet)
        if stream.write(packet, stamp) is :overrun(lost) | :late(lost) { Log.line("lost {lost}") }
      }

      // Then read one block. The first block's time is 0.
      if stream.read(edit block) is :underrun(lost) { Log.line("underrun: lost {lost}") }
      if stream.timeline.is_settled() and block.find_where(value => value > 0.5) is some(at) {
        heard = frame + at - settings.delay_frames()
        drift = stream.timeline.drift_ppm().to_fixed(0)
        Console.print("{hydrophone.name} ({drift} ppm) heard it at frame {heard}")
      }
    }
  }
}
```

By their own counts, the hydrophones are 600 samples apart. Their streams agree:

```text
fast records the click as sample 2400350
slow records the click as sample 2399750
fast (146 ppm) heard it at frame 2400000
slow (-104 ppm) heard it at frame 2400000
```

Frame n of every stream has the sound that reached its hydrophone at frame
n - `settings.delay_frames()`. Until its first sample is due, a stream reports its silence as
`:starting`. `stream.timeline` also counts what's `written`, `consumed`, `waiting` and `discarded`,
and the `overruns` and `underruns`. A `Timeline` can be used by itself for a timing-only run, in
which you give each packet's size in place of its samples.

- Take any fixed delay of a hydrophone's, such as its cable's, off its time stamps.
- Time is counted in frames read, so a reader that falls behind has to read every block it missed.
- A run always starts on time, so it throws away sound that's already overdue, such as most of a
  stalled link's backlog, or what's due before frame 0. The write reports that as `:late`, or counts
  it in its overrun. Samples that are thrown away count as written, consumed and discarded.
- If you know that a packet was lost, write as much silence with the stamp that it would have had,
  and make `call_jitter` cover the time that it takes you to find out. Otherwise the timing jumps.
- A lasting jump in timing of three times the tolerance or more unsettles a stream within a
  twentieth of its settle time, and it then settles again by itself. By default that's 396 µs and 2
  s. A smaller jump may be missed, and the stream is then out by that much more while it's settled.
- To hear the end of a stream, write silence after it.
- Samples aren't inspected, so a NaN spreads to the 32 or so frames around it, and no further.
- Nearly silent samples are slow, and a filter that's dying away can give them. Twelve minutes of
  1e-40 took a stream 4.3 s, and of 1e-36 2.8 s, against 0.05 s for 0.5 or 0.
- A stream has no lock. If one thread writes and another reads, keep it in a locked type.

## The limits
| You have to keep | Within, by default | Set by |
|-|-|-|
| Drift from the master | ±200 ppm | fixed |
| Change in the drift | 0.02 ppm a second | fixed |
| Error in a packet's time stamp | ±250 µs | `stamp_jitter` |
| How early or late a call is | ±5 ms | `call_jitter` |
| Samples in a packet | 480 | `packet_size` |

There are then no faults, and no late writes but for sound that's due before frame 0.

| You get | By default | For other settings |
|-|-|-|
| A delay of | 2,213 frames (46 ms) | `delay_frames()` |
| A settle time of | 40 s | `settle_time()` |
| Any two settled streams within | **132 µs**, or 20 cm of water | `tolerance()` |
| An interpolation error of | -89.9 dB, up to 0.4 of the sample rate | |

The tolerance is a statistical bound, worked out for about one miss in 10^10 moments. It needs the
stamps' errors to be independent and to average zero. Errors that are within their limit but biased
can unsettle a stream, though they cause no fault. Better stamps tighten it: ±10 µs gives 13 µs.

A stream settles more slowly once a block, a packet and twice `call_jitter` come to over 50 ms, so
check both figures for your own settings. A `call_jitter` of 300 ms gives 505 s and 864 µs.

Rates, blocks and packets go up to 2^24, and each jitter up to 10 s. A setting that's out of its
range is a panic, and so is a read that isn't given exactly one block.

## A lossy link
If a link loses, repeats or reorders packets, and the hydrophone numbers its samples, use a
`NumberedStream`. You write to it with `stream.write(packet, stamp, number)`, where `number` is that
of the packet's first sample. It puts each sample in its place, and plays silence for those that
don't come. With a perfect link it's just the same as a plain `Stream`, and the two kinds can be
compared with each other. Its timing-only run is a `NumberedTimeline`.

- Numbers start anywhere from 0 to 2^55, and mustn't wrap. A repeat has to have its original's
  number and stamp.
- A frame uses the 32 places around it. One that's empty then is *missing*, and is counted in
  `stream.timeline.missing`. The read reports `:patched(patch)`. Don't trust the frames from
  `patch.first` to `patch.last`, since a gap's edge sounds like a click. `patch.silence` is any
  starting silence.
- A sample is *stale* if its place is already filled or used, or is before the run's first. It's
  thrown away, and the write reports `:stale(count)`.
- **Packets that are overtaken by a run's first packet are stale, even if they come on time.**
- What has been played of a repeat is thrown away even after a fault. If there's no run then, the
  write reports that as `:late`. NOTES.md has one exception, for stamps that are far in the future.
- A packet that's numbered too far ahead is an overrun, unless it's stamped before the last fault.
- A stream plays on for up to its *holdover* past its highest sample, and then underruns. The next
  packet with a new stamp starts a run, whatever its number. That's also how a stream gets over a
  count that starts again.

Losses are within the limits if no gap is longer than the holdover, and at most a tenth of the sound
is missing in any settle time. By default that's 1 s, and 4 s in 40. There are then no faults, and a
stream settles within one and a half settle times and stays settled. With heavier loss it unsettles
before it's misaligned, and settles again a little over a settle time after the loss stops. Missing
sound doesn't count toward the time in which a jump is noticed.

It's the stamps that get through whose errors have to average zero. The tolerance also has less to
spare after a tenth of a settle time is lost in one burst. With the worst stamps and drift, an
estimate is one miss in 10^7 such bursts, or in 10^5 with the worst settings.

### Choosing the holdover
The holdover is a fortieth of the settle time, unless you choose one from 0 to 120 s, as in
`Settings { holdover_time: 3s }`. `settings.holdover()` gives it in samples, rounded down. A longer
one rides out longer gaps, and a shorter one gets over a restarted count sooner. No other limit
depends on it, so each link can have its own, and a plain stream ignores it. Even with a holdover of
0, a gap that has later samples waiting behind it is patched.

- Once a run has been settled, gaps within the holdover cause no fault and cost no sample that comes
  on time, however many there are.
- Until then, the holdover is at most a quarter of the settle time, or 10 s by default.
- Once two packets have come on time and been thrown away for their numbers, it's at most the
  default one until a sample is kept. So by default, wrong numbers cost about a second of sound.
- A long gap can still unsettle a stream. By default it stays settled for 5.8 s, and with any
  settings for at least a tenth of the settle time. Gaps that come close together add up.

## Programs and speed
Build and run each as in `stet build demo/main.stet -o tmp/demo && tmp/demo`. The times are from a
shared four-core server with AVX-512. With only AVX2, `live` and `weeks` take 1.5 to 1.8 times as
long, and give the same answers.

| Program | What it simulates | Time |
|-|-|-|
| `demo` | Two hydrophones and a click, much as above | |
| `minute` | A minute of whale calls on a dozen hydrophones | 0.9 s, with 0.08 s in the streams |
| `live 30` | Half an hour of a dozen, each in turn | 1.6 to 1.8 s |
| `weeks 14` | 14 days of a dozen, timing only. They stay within 59 µs | 2.0 to 2.6 s on three cores |
| `weeks 14 --singly` | The same, with every call made on a `Timeline` | 8 to 11 s on four cores |

A stream with the default settings takes 12 KB, and all streams share one table of 64 KB. A numbered
stream or timeline takes 8 bytes more for each sample of its capacity, or 23 KB.

The package itself is driftbuffer.stet, numbered_stream.stet and core/. The programs and tests use
simulation/, and cases/ has worked cases by subject. weeks/lanes/ only makes `weeks` quick.
`slow/weeks.sh` checks the longest run of `weeks`, and takes over a minute.

## What is proved and what is tested
These are proved of both kinds of stream, for any calls at all:
- The samples written always equal those consumed plus those waiting. A report says exactly how many
  samples were thrown away, and the counts go up by just what's reported.
- Apart from a reported loss, the read position moves by exactly one step for each frame of sound. A
  step is within 1,000 ppm of one sample.
- Each frame of sound is exactly the filter's sum over the run's 32 samples around the read
  position, with silence for any that are missing. So nothing is heard from before a fault. Frames
  that are reported as silent are silent. The proof takes the filter's weights as given.
- A run's first sample plays within 0.51 of a frame of when its stamp makes it due, if that's under
  10^12 frames ahead. The proof takes the delay, and the frames in a microsecond, as given.
- A stream has the same reports, counts and timing as its timing-only run.
- Writing and reading always end, and never allocate or free. No index or sum goes out of range,
  except that a stream panics after 2^56 samples or frames.

These are proved of a plain stream:
- The samples that are waiting are the ones that were written, in order.
- It overruns exactly when a packet and what's waiting exceed the capacity. Once there's been a
  packet, it underruns exactly when it lacks a sample that it needs.
- A packet that's added to a run loses no samples. One that would begin a run loses only those that
  are overdue, unless it's larger than the capacity.
- Its steering measures each packet that's added to a run, acts once a block while the run is
  playing or about to, and starts again after a fault.
- Within the limits there's no fault, as long as the stream is *on course*. That means that its
  sound plays within twice `stamp_jitter`, plus a frame, plus 80 ppm of the settle time, of when it
  should. That's 3.7 ms by default. Staying on course is only tested.

These are proved of a numbered stream:
- Of a packet that fits, it keeps just the samples that aren't stale, each in its own place, less
  any that it takes for repeats from an earlier run.
- In a run, it overruns exactly when a packet doesn't fit and isn't taken to be from before the last
  fault. It underruns exactly when it would play past its holdover, as cut short above.
- A sample that a frame has used is never kept again from a packet with the same number and stamp,
  unless that stamp was over a fortieth of the settle time in the future. A packet that isn't
  overdue, and is stamped later than all before it, is never taken for a repeat from an earlier run.
  The proof takes the time at which a stamp is overdue as given.
- Unless it underruns, a block is reported as patched exactly when a frame uses an empty place, with
  the first and the last such frames. Each missing place is counted once.
- The choice of holdover changes no report, count or timing until the shorter of two underruns.

These are only tested:
- That streams stay on course, settle on time and stay within the tolerance, and that `is_settled()`
  can be trusted after jumps, stalls and heavy loss. The tests draw the drift, jitter and losses at
  random. They draw the settings too, but leave out those that take over 60,000 calls to settle.
- That a packet that comes on time is in time to be played, and all that's said above of gaps and of
  what wrong numbers cost. How long a stream stays settled in a gap comes from a fitted formula,
  which is tested with three sizes of stamp jitter.
- That the last stamp from the far future is remembered, and that with a perfect link a numbered
  stream is the same as a plain one.
- That the filter's weights give the true sound, and that the steering's arithmetic agrees to the
  bit with a slow model's.
- That a master clock that's a century old costs under a microsecond. That grows with its age.
- That `weeks` gives the same answers with its lanes as without.
