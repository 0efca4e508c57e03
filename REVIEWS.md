# Reviews

## 2027-01-07, after "Let me choose the holdover"
Two bugs, both in numbered streams with a chosen holdover.

### What I tried
- Links that are up for 1 to 10 s between gaps of 5 to 119 s, with exact and with jittery stamps.
- 40,000 timing-only runs with drawn settings and holdovers, in four kinds: regular gaps near the
  limit of staying settled; one long gap and then as much loss as is allowed; and biased stamps,
  both with losses within the limits and with one gap of the whole holdover. None of the first two
  kinds was misaligned while settled, and none of the last two had a fault or a stale sample.
- A known tone through twelve drifting `NumberedStream`s, with ragged, lost, repeated, shuffled and
  held-up packets, numbers from 2^55, three block sizes and four holdovers. Once settled, every
  frame outside a patch was within 12 µs of the true sound.
- A restarted count, one wild number, a long gap in a run's first second, and a repeat that comes
  after an underrun.
- The four programs, and bad arguments to `live` and `weeks`. `minute` took 1.5 s, and `weeks 14`
  3.6 s.

In the cases below, settings are the default unless given. Packets, blocks and frames count from 0.
Packet k has 480 samples and the number 480k, and is written at its stamp. Each block is read at the
time of its first frame, and a write goes before a read at the same time.

### Bug 1: repeated gaps within the holdover cost sound that came on time, and cause faults
**Input.** A `NumberedTimeline` with `holdover_time: 60s`, and no drift, for an hour. Packet k's
stamp is 10,000(k + 1) + (7919k² mod 1,000,003) mod 501 - 250 µs, so it's within the ±250 µs limit.
The first minute is whole, and the stream settles at 40 s. From packet 6000 on, the link is only up
for the end of each minute:

| | Packet k never comes if | What the program did |
|-|-|-|
| Up for 3 s | k mod 6000 < 5700 | From minute 27 to minute 58, packets that came on time were stale: 552,250 samples, or 11.5 s of sound. `drift_ppm()` reached 84. |
| Up for 2.5 s | k mod 6000 < 5750 | 392,187 samples were thrown away, including 116,160 of the 120,000 in one burst. Block 81,559 was an underrun, and packet 329,750 an overrun. `drift_ppm()` reached 167 and -232. |

It isn't peculiar to those stamps. With uniformly random ones, drifts from -200 to 190 ppm, a
holdover of 120 s and twenty gaps, this many of 40 runs had a fault: 21 with gaps of 55 s and 3 s
between them, and 36 with gaps of 119 s and 4 s between them. One did with gaps of 30 s and 3 s
between them. I saw none with gaps of 20 s or less, with 10 s between gaps, or with exact stamps.

**The right answer.** No fault, and nothing discarded. Every gap is shorter than the holdover, and
the ticket says of such a gap that "its blocks are patched, there's no underrun". Rule 1 in NOTES.md
says that a sample that comes in time is never lost. With no holdover chosen, the same two inputs
discard nothing, so choosing one to suit the link loses sound that the default keeps.

README.md and the second open question in NOTES.md only warn of a gap in a run's first few seconds.
This run had settled and found its drift, and the losses begin over 20 minutes into it.

### Bug 2 (minor): with a short holdover, a repeated packet can be heard twice
**Input.** A `NumberedStream` with `holdover_time: 0s, block_size: 64, stamp_jitter: 5ms`, and no
drift. Packets 0 to 99 are silence, but for a click of 1.0 at sample 47,900. Their stamps are the
exact 10(k + 1) ms, except that packet 99's is 1005 ms, which is within the limit. No later packet
comes, and block 811 is an underrun. Just after that read, a held-up repeat of packet 99 is written,
with the same stamp and number.

**The right answer.** The click is heard once. Rules 1 and 10 in NOTES.md say that no sample is
heard twice, and README.md says that a repeat is stale.

**What the program did.** It reported the repeat as `:late(277)`, and kept the rest. The click came
out at frame 51,831 and again at frame 52,071, both in blocks reported as `:played`. NOTES.md does
say that with no run a packet's number is ignored, but not that this can break those two rules. With
the default block size and stamp jitter, the repeat was thrown away whole.

### For the owner to decide
These are gaps that README.md or NOTES.md already names. I tried each over 600 s.
- **One wrong number costs a whole holdover of good sound.** With a holdover of 120 s, packet 6000
  alone had a number 2^30 too high. That was an overrun, and then every packet was stale for two
  minutes: 5,763,621 samples were discarded, against 50,661 with a holdover of 1 s. A restarted
  count costs as much. README.md's section on the holdover mentions only the restart.
- **A gap within the holdover can unsettle a stream,** though the ticket says that it stays settled.
  With a holdover of 10 s, a gap of 5 s cost no settled time, and one of 6 s cost 43 s. This is the
  first open question in NOTES.md.
- **So can gaps that are each well within it.** With a holdover of 3 s, and 2 s lost in every 15 s
  from 60 s on, the stream was settled for 414 s, and not 560.
- **A long gap at the start can underrun.** With a holdover of 120 s and a clock that's 200 ppm slow,
  losing packets 10 to 12,009 was an underrun. This is the second open question.

## 2027-01-07, a second look at the same code
Three more bugs. The first has the symptoms of bug 1 above, on inputs that were thought safe from
it. The other two are minor. I found none in a plain stream.

### What I tried
- The settings that the tests leave out, which take over 60,000 blocks or packets to settle, in a
  simulator of my own: about 3,000 runs with a perfect link or losses within the limits, and 600
  with a jump or heavier loss. Also about 70,000 runs with quicker settings, some with a wander that
  turns just as a gap begins. Leaving aside the time allowed for noticing a jump, no settled stream
  was misaligned. One settled late, which led to bug 4.
- Links that are up for 10 ms to 2 s at a time, with a real drift or wander, for up to eight hours.
  An hour with half to three quarters of the packets lost, and then a gap of 119 s, cost nothing.
- The code from before the ticket against today's, with no holdover chosen, on 50 hours of lossy
  links with jumps and changed counts. A checksum of the steps, counts and one frame of each block
  was the same, and so was the time taken.
- Tones from 0 to 0.4 of the sample rate, in steps of 0.001. The worst error was -89.98 dB.
- README.md's three examples, from another project after `stet add`.
- The longest runs that the programs allow. `weeks 365` took 71 s and `live 1440` 78 s, with no fault.

The cases below count and time their calls as those above do. Packet k has `packet_size` samples and
the number k times that, x is the nominal time of its end in seconds, and stamps are rounded to 1 µs.

### Bug 3: a link that's up in short bursts loses sound that came on time, even with exact stamps
**Input.** A `NumberedTimeline` with default settings but for the holdover. Each gap is within it.

| Holdover | Packet k's stamp, in µs | Packet k never comes if | What the program did |
|-|-|-|-|
| 10 s | 10,002(k + 1): a clock that's 200 ppm slow | k mod 1000 ≥ 50 | Samples were stale from 1,230 s on. In an hour, 2,297,603 of the 8,640,000 that came were thrown away, and block 161,762 was an underrun. |
| 20 s | 999,900x + 0.005x²: 100 ppm fast, and slowing by 0.01 ppm a second | k ≥ 6000 and k mod 2000 ≥ 100 | It settled at 40 s. Samples were stale from 12,760 s on. In five hours, 1,273,832 were thrown away, and block 656,272 was an underrun. |

With a holdover of 60 s, a clock that's 200 ppm fast and a link that's up for 1 s in each 30, there
were 8 overruns in an hour.

**The right answer.** No fault, and nothing discarded, for the reasons given for bug 1. With no
holdover chosen, the table's two inputs discard nothing.

Bug 1 wasn't seen with exact stamps, or with gaps of 20 s or less. These have exact stamps, and gaps
of 9.5 s and 19 s, so try them on any cure for it. The first stream also never finds its drift: with
a holdover of 60 s and a clock that's 100 ppm slow, the same link left `drift_ppm()` at -23 after an
hour.

### Bug 4 (minor): with precise stamps, losses within the limits can make a stream settle late
**Input.** A `NumberedTimeline` with `block_size: 128, packet_size: 48, stamp_jitter: 1us,
call_jitter: 20ms`, and no holdover chosen. Its settle time is 40 s. Packet k's stamp is
1,000,198x - 0.00995x² µs, so the clock is 198 ppm slow and gains 0.0199 ppm a second. Packet k
never comes if 1200 ≤ k < 5200 and k mod 1000 ≠ 199. That's four gaps of 0.999 s, and no other loss.

**The right answer.** Settled by 60 s. The drift, the wander and the losses are all within the
limits, and README.md says that a stream then "settles within one and a half settle times". With the
same gaps a second later, or with no wander, it settles at 44 s.

**What the program did.** It was first settled at 64.6 s. There was no fault.

I drew 200,000 runs like this one, with other rates, sizes and jitters, random stamps, and the gaps
beginning in the first sixteenth of the settle time. Of those, 653 took over 1.5 settle times, and
the worst took 1.68. Each had a `stamp_jitter` of 25 µs or less and a `call_jitter` of 10 ms or more,
so none had the default settings.

### Bug 5 (cosmetic): `weeks 365` runs its first three columns together
Its first row is `  11,513,726,911,8401,513,726,910,606    1,234 …`. That should read as hydrophone
1, with 1,513,726,911,840 written and 1,513,726,910,606 consumed.

### For the owner to decide
- **Nearly silent samples are slow.** Twelve minutes of samples of 1e-40 took a `Stream` 4.3 s, and
  of 1e-36 2.8 s, against 0.05 s for 0.5 or 0. A filter that's decaying in front of the stream could
  give such samples. It's still far quicker than real time, and README.md doesn't mention it.
