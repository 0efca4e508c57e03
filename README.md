# driftbuffer

A Stet package that keeps drifting hydrophones in step with one master clock. Each hydrophone gets
a `Stream`: a ring that's written at the hydrophone's pace, and read at the master's through a
32-tap sinc resampler. A delay-locked loop steers the resampler by the ring's fill level. On a
link that loses, repeats or reorders packets, use a [`NumberedStream`](#a-lossy-link).

## Using it
Add it with `stet add PATH/TO/driftbuffer sea/driftbuffer`, and then:

```stet
import sea/driftbuffer { Settings, Stream }

fn main() {
  settings = Settings { sample_rate: 48_000, block_size: 1024, packet_size: 480 }
  var stream = Stream.new(settings)  // One for each hydrophone, all with the same settings.
  var block = List.filled(settings.block_size, F32(0))

  // As each packet comes, write it with the master clock's time at the end of its last sample.
  packet = List.filled(480, F32(0.5))
  match stream.write(packet, 10ms) {
    :stored => {}
    :overrun(lost) => Log.line("overrun: lost {lost} samples")
    :late(lost) => Log.line("late: lost {lost} samples that were overdue")
  }

  // At the master's pace, read one block from every stream. The first block's time is 0.
  match stream.read(edit block) {
    :played => Console.print("a block of sound")
    :starting(silence) => Console.print("{silence} frames of silence, before the first sample")
    :underrun(lost) => Log.line("underrun: a silent block, and lost {lost} samples")
  }
}
```

Frame n of every stream has the sound that reached its hydrophone at frame
n - `settings.delay_frames()`. Compare streams only while `stream.timeline.is_settled()`.
`stream.timeline` also has `written`, `consumed`, `waiting`, `discarded`, `overruns`, `underruns`
and `drift_ppm()`. A `Timeline` by itself is the timing-only run: it takes each packet's size in
place of its samples, and makes the same decisions.

- Take any known, fixed delay of a hydrophone's, such as its cable's, off its time stamps.
- If your packets have no numbers, and you know that one was lost, write as much silence in its
  place, with the stamp that it would have had. Make `call_jitter` cover the time that it takes you
  to find out. If you write nothing, the stream is out of step until the loop has made up the gap.
- A lasting jump in timing of three times the tolerance or more, such as that gap, unsettles a
  stream within a twentieth of its settle time. With the default settings that's 396 µs and 2 s. The
  stream then settles again by itself. A smaller jump may be missed, and the stream is then out by
  up to that much more while it says that it's settled.
- After an overrun or an underrun, a stream starts again by itself, and has to settle again.
- A stream always starts on time, so it throws away sound that's already overdue, such as most of a
  stalled link's backlog. The write reports that as `:late`, or if it also overruns, in the
  overrun's number. Those samples count as written, consumed and discarded.
- A hydrophone may start before time 0. Only sound that's due before frame 0 is lost.
- A stream is silent until its first packet, and reports that as `:starting`.
- Time is counted in frames read, so a reader that falls behind has to read every block it missed.
- To hear the end of a stream, write silence after it.
- Samples aren't inspected, so a NaN spreads to the 32 or so frames around it, and no further.
- Nearly silent samples are slow. Twelve minutes of samples of 1e-40 took a `Stream` 4.3 s, and of
  1e-36 2.8 s, against 0.05 s for 0.5 or 0.
- A stream has no lock. If one thread writes and another reads, keep it in a locked type.

## The limits
| | With the default settings | Set by |
|-|-|-|
| Drift from the master | ±200 ppm | fixed |
| Change in the drift | 0.02 ppm a second | fixed |
| Error in a packet's time stamp | ±250 µs | `stamp_jitter` |
| How early or late a call is | ±5 ms | `call_jitter` |
| Samples in a packet | up to 480 | `packet_size` |

Rates, blocks and packets go up to 2^24, and each jitter up to 10 s. Within the limits:

| | With the default settings | For other settings |
|-|-|-|
| Overruns and underruns | none | |
| Late writes | none, but for sound that's due before frame 0 | |
| Delay | 2,213 frames (46 ms) | `delay_frames()` |
| Time to settle | 40 s | `settle_time()` |
| Any two settled streams are within | **132 µs**, or 20 cm of water | `tolerance()` |
| Error of the interpolation | -89.9 dB, up to 0.4 of the sample rate | |

The tolerance needs the stamps' errors to average zero and be independent, since a stream can't tell
a packet that's always late from a sound that came later. It's a statistical bound, worked out for
about one miss in 10^10 moments. Better stamps tighten it: ±10 µs gives 13 µs. Errors that are
within their limit but don't average zero can look like a jump, and unsettle a stream, but cause no
fault.

The loop has to slow down once a block, a packet and twice `call_jitter` come to over 50 ms, so
check `settle_time()` and `tolerance()` for your own settings. A `call_jitter` of 300 ms gives 505 s
and 864 µs.

## A lossy link
If a hydrophone numbers its samples, a `NumberedStream` puts each in its place, in whatever order
the packets come, and plays silence for those that don't. It has the same settings, delay, capacity
and tolerance as a `Stream`, so the two kinds can be compared with each other.

```stet
import sea/driftbuffer { NumberedStream, Settings }

fn main() {
  settings = Settings {}
  var stream = NumberedStream.new(settings)
  var block = List.filled(settings.block_size, F32(0))

  // Write each packet as it comes, with its own stamp and the number of its first sample.
  packet = List.filled(480, F32(0.5))
  match stream.write(packet, 10ms, number: 1_000_000) {
    :stored => {}
    :stale(lost) => Log.line("stale: {lost} samples were repeats, or came too late")
    :overrun(lost) => Log.line("overrun: lost {lost} samples")
    :late(lost) => Log.line("late: lost {lost} samples that were overdue")
  }

  for _ in 0..3 {
    match stream.read(edit block) {
      :played => Console.print("a block of sound")
      :patched(patch) => Console.print("don't trust frames {patch.first} to {patch.last}")
      :starting(silence) => Console.print("{silence} frames of silence, before the first sample")
      :underrun(lost) => Log.line("underrun: a silent block, and lost {lost} samples")
    }
  }
}
```

`stream.timeline` has a `Timeline`'s counts, which cover only the samples that you gave, and also
`missing`. A `NumberedTimeline` by itself is the timing-only run.

- Numbers start anywhere from 0 to 2^55, and mustn't wrap.
- A frame uses the 32 places around its position. A place that's empty then is *missing*, and a
  sample that comes for it afterward is *stale*. So is a repeat, and one from before the first.
- A repeat has its original's number and stamp. What has been played of it is thrown away even after
  a fault, and if there's no run then, the write reports that as `:late`.
- A gap's edge sounds like a click. `patch.first` and `patch.last` are the block's first and last
  frames that used a missing place, and `patch.silence` is any starting silence.
- A stream plays on for up to `settings.holdover()` samples past its newest, and then underruns. The
  next packet with a new stamp starts it again, whatever its number. That's also how it gets over a
  count that starts again. A packet that's numbered too far ahead is an overrun, unless its stamp is
  from before the last fault.

| Losses are within the limits if | With the default settings | For other settings |
|-|-|-|
| No gap is longer than | 48,000 samples (1 s) | `holdover()`, which [you can choose](#choosing-the-holdover) |
| The sound that's missing in any settle time is at most | 4 s in 40 | a tenth |

Repeats and held-up packets count only by what they leave missing, and the other limits stand.
Within them there's no overrun or underrun, and a stream settles within one and a half settle times
(60 s) and stays settled, also during a gap. With heavier loss it unsettles before it's
misaligned, and settles again a little over a settle time after the loss stops. Missing sound
doesn't count toward the twentieth of the settle time in which a jump is noticed. With a perfect
link it's just the same as a `Stream`.

It's the stamps that get through whose errors have to average zero, so a link mustn't lose packets
by whether their stamps are early or late. The tolerance also has less to spare after a tenth of a
settle time is lost in one burst. If every stamp is as far out as it may be, and the drift is
changing as fast as it may, an estimate is one miss in 10^7 such bursts, or in 10^5 with the worst
settings.

## Choosing the holdover
The holdover is a fortieth of the settle time, unless you choose one from 0 to 120 s. A longer one
rides out longer gaps, and a shorter one gets over a restarted count sooner.

```stet
import sea/driftbuffer { NumberedStream, Settings }

fn main() {
  settings = Settings { holdover_time: 3s }  // This link drops out for two seconds at a time.
  buoy = NumberedStream.new(settings)
  Console.print("{settings.holdover()} samples, settled: {buoy.timeline.is_settled()}")
}
```

The delay, capacity, settle time and tolerance don't depend on it, so each link can have its own,
and their streams can still be compared. A plain stream ignores it. Even with a holdover of 0, a gap
that has later samples waiting behind it is patched.

A longer one doesn't make wrong numbers cost more. Once **two packets** have come on time and been
thrown away for their numbers, with none kept since, the holdover is **at most the default one**. So
a restarted count, or one number that's far too high, costs about a second of sound with the default
settings. Repeats and held-up packets don't count toward the two.

A gap can be within the holdover and still be beyond the limit of a tenth of the settle time:
- Once a run has been settled, it patches such gaps with no fault, and loses no sample that comes on
  time. That holds however many there are, and however little sound comes between them.
- Until then it may not know its drift, so it plays through at most **a quarter of the settle
  time**, which is 10 s with the default settings. A longer gap is an underrun. The next packet
  starts the stream again, so nothing that comes is lost.
- A stream only stays settled for as long as it's sure to be aligned, with no less margin than the
  worst above. That's **5.8 s** with the default settings, and at least a tenth of the settle time
  with any. After a longer gap it has to settle again, which takes about 42 s with the default
  settings.
- Gaps that come close together add up, so a link that goes on losing over a tenth of its sound
  unsettles a stream, whatever its holdover.

## Programs
```sh
stet build demo/main.stet -o tmp/demo && tmp/demo        # two hydrophones and a click: start here
stet build minute/main.stet -o tmp/minute && tmp/minute  # a minute of whale calls, on a dozen
stet build live/main.stet -o tmp/live && tmp/live 30     # half an hour of a dozen, each in turn
stet build weeks/main.stet -o tmp/weeks && tmp/weeks 14  # 14 days of a dozen, timing only
```
In the 14 days, no two streams are ever more than 59 µs apart. `weeks` steps four hydrophones at
once, in the lanes of a vector. With `--singly` it makes every call on a `Timeline`, as your own
program would, and prints the same. `slow/weeks.sh` checks its longest run, which takes over a
minute.

These times are from a shared four-core server with AVX-512, and vary with how busy it is:

| | Time | Cores |
|-|-|-|
| `minute` | 0.9 s, of which the streams take 0.08 | 1 |
| `live 30` | 1.6 to 1.8 s | 1 |
| `weeks 14` | 2.0 to 2.6 s | 3 |
| `weeks 14 --singly` | 8 to 11 s, mostly in simulating the clocks | 4 |

With only AVX2, `live` and `weeks` take 1.5 to 1.8 times as long, and give the same answers. A
stream with the default settings takes 12 KB, and all streams share one table of 64 KB. A
numbered stream or timeline sets aside 8 bytes more for each sample of its capacity, or 23 KB, to
list its gaps. Losing one packet in 20, a stream plays an hour of sound in 0.3 s, and a timeline
covers 14 days in 9 s.

## How sure it is
A *fault* is an overrun or an underrun. A *run* is all the samples that a stream has kept since it
began, or since its last fault.

The proofs cover what a stream does with its samples, and what it reports. They don't cover how well
the loop steers. So it's only tested that streams stay aligned, that `is_settled()` can be trusted,
and that a packet that comes on time is in time to be played.

Proved of a plain stream, for any calls at all:
- The samples written always equal those consumed plus those waiting. Those that are thrown away
  count as consumed.
- The samples that are waiting are the ones that were written, in order.
- Apart from a reported loss, a write leaves the read position alone, and a read moves it by
  exactly one step for each frame of sound. A step is within 1,000 ppm of one sample.
- Each frame of sound is exactly the filter's sum over the run's 32 samples around the read
  position, with silence before the run's first. So nothing is heard from before a fault or from an
  overdue sample, no sample affects a frame that's further off, and neither the ring's end nor
  resampling frames side by side changes a value. The proof takes the filter's weights, and how
  they're blended, as given.
- A write reports an overrun exactly when its packet and the samples that are waiting come to more
  than the capacity. Once there's been a packet, a read reports an underrun exactly when it lacks a
  sample that it needs. Each says exactly how many samples were thrown away, and `overruns`,
  `underruns` and `discarded` go up by just what's reported.
- A run never begins late. Its first sample plays within 0.51 of a frame of when its packet's stamp
  makes it due, if that's under 10^12 frames ahead. The proof takes the delay, and the frames in a
  microsecond, as given.
- A packet that's added to a run loses no samples. One that would begin a run loses only those that
  are overdue, unless it's larger than the whole capacity. The write gives their exact number as
  `:late`, or counts them in its overrun.
- Frames that are reported as silent are silent.
- A `Stream` has the same reports, counts and timing as a `Timeline` that's given the same calls.
- The loop measures each packet that's added to a run, steers once a block while the run is playing
  or about to, and starts again after a fault. The counts and gains that it uses are up to date.
- Writing and reading always end, and never allocate or free.
- No index or sum in the package goes out of range, with any settings, except that a stream panics
  after 2^56 samples or frames.

Proved of a numbered stream, for any calls at all:
- The samples written always equal those consumed plus those waiting, and those waiting are the
  filled places that the read position hasn't passed.
- In a run, a packet *fits* if its last sample is less than the capacity past the read position. Of
  such a packet, the stream keeps just the samples whose places are in the run, empty and not yet
  used, less any that it takes for repeats from an earlier run. Each goes in its own place, and no
  other place changes. A wholly stale packet changes only the counts, and if it's on time and
  nothing is waiting, the note of misnumbered packets.
- A sample that a frame has used is never kept again from a packet with the same number and stamp,
  in that run or any later one. That leaves out a packet whose stamp was over a fortieth of the
  settle time in the future. The stream remembers only the last such stamp, and that's only tested.
- A packet that isn't overdue, and is stamped later than every one before it, is never taken for a
  repeat. The proof takes the time at which a stamp is overdue as given.
- A write reports an overrun exactly when its packet doesn't fit and isn't from before the last
  fault, or with no run, when it's larger than the capacity. A write says exactly how many samples
  it threw away, and the counts go up by just that. A run never begins late, as above.
- The read position moves as above, and each frame of sound is exactly the filter's sum over the 32
  places around it. An empty place is silence, and so are the frames that are reported as silent.
- Unless it underruns, a block is reported as patched exactly when a frame uses an empty place, with
  the first and the last such frames. `missing` counts each of those places once.
- In a run, a read underruns exactly when it would use a place more than the holdover past the
  highest that's been kept. The holdover is the time that was chosen, or else a fortieth of the
  settle time, rounded down to samples. Until the run has been settled, it's at most ten such
  fortieths, and after two misnumbered packets, at most one.
- Two timelines that differ only in their holdover have the same reports, counts and timing, until
  the one with the shorter holdover underruns and the other doesn't. The holdover has no effect on
  the delay, capacity, settle time or tolerance, or on a plain `Timeline`.
- A `NumberedStream` has the same reports, counts and timing as a `NumberedTimeline`.
- Writing and reading always end, and never allocate or free, however many gaps there are.

Proved of a plain stream for any settings, in proved.stet, but only while it's *on course*:
- Within the limits, each packet fits and each block has its samples, so there's no fault. On course
  means that sound plays no further from its proper time than twice `stamp_jitter`, plus a frame,
  plus 80 ppm of the settle time. That's 3.7 ms with the default settings. A first packet that's
  within `packet_size` always fits.

Only tested:
- That the loop keeps a stream on course, settles on time, and stays settled and within the
  tolerance. The tests use random drift and jitter, and for staying on course, both swinging between
  their limits. They draw settings from the whole of each range, but leave out those that take over
  60,000 blocks or packets to settle. Nine fixed shapes of settings are also tested for faults and
  alignment.
- That a stream recovers from stalls and lost packets, and that after a stall or an underrun it's
  aligned whenever it says that it's settled. After a backlog or a start before time 0, it's on
  course from its first frame, has no further fault, and settles on time.
- That no write is late within the limits, if the hydrophone starts at time 0 or after.
- That a jump of three times the tolerance or more is noticed in time, and that the stream is then
  aligned whenever it says that it's settled. The tests draw the settings as above, and the jump's
  size and time, but leave out settings whose tolerance is over a third of their settle time.
  Like the tolerance, this is statistical: stamps' errors could hide a jump, but very seldom.
- That losses within the limits cause no fault, and leave a numbered stream to settle on time and
  stay settled. That with heavier loss, or after a jump, it's aligned whenever it says that it's
  settled, and settles again. The tests draw the settings as above, the holdover, and the pattern of
  the losses.
- That gaps within the holdover leave a stream on course and cost no sample, and cause no fault once
  it has been settled. The tests draw the settings, the holdover, how long the link is up and down,
  and stamps that are random or biased. How long it stays settled in a gap comes from a linear model
  of the loop, and is tested with three sizes of stamp jitter.
- That wrong numbers cost a long holdover no more than the default one, give or take a few packets,
  and that repeats and held-up packets are never taken for misnumbered ones.
- That with a perfect link a numbered stream has a plain one's frames, reports and counts, whatever
  its holdover.
- That a master clock that's a century old costs under a microsecond. Stamps are measured in floats,
  so that grows with the clock's age.
- That the filter's weights give the true sound. It's compared with a slow model and with exact
  tones.
- That a NaN does show in each of the 32 or so frames around it.
- The loop's own arithmetic, which agrees to the bit with a slow model's, and that its float copy
  of the step is exact.
- That timing runs in lanes, which only `weeks` uses, end as they would alone.

Checked on every call: that settings are in their ranges, and that a read is given exactly one
block. Breaking either is a panic.
