# Notes

## Open questions
- Is it enough to remember one wild stamp? A stream can't keep them all, and if it took one for its
  latest, a restarted count would pass for repeats until that time came. So after two stamps that
  are over a second in the future, a repeat of the first can be heard again after a fault, against
  rule 10. Such stamps are far beyond the limits.

## Rules that must always hold
1. While drift and jitter are within the limits, I never lose a sample that comes in time, or hear
   one twice, and the read position never jumps.
2. Once settled, a sound that reaches two hydrophones together comes out of their streams together,
   within the stated tolerance, however long they've run.
3. Every sample that I wrote has been consumed or is still waiting.
4. If a stream overruns or underruns, I'm told. I'm told of each sample that's thrown away, once.
5. What comes out is the sound that went in, and never what was left in the ring from before.
6. Nothing is allocated after setup.
7. From a twentieth of the settle time after its timing jumps by three times the tolerance or more,
   a stream that says it's settled is aligned within the tolerance. Missing sound doesn't count
   toward that twentieth.
8. A run never begins late: its first sample plays at the frame that its packet's stamp gives it.
9. Whatever the link loses, repeats or reorders, a numbered stream that says it's settled is aligned
   within the tolerance. That goes for any holdover. The limit on stamps is about those that get
   through.
10. Each sample that a numbered stream keeps is heard once, in its own place, and never again, even
    after a fault. A missing place is silence, and I'm told of every block that it touches.
11. Given every packet once, in order and within the limits, my choice of holdover makes no
    difference to any frame, report or count.
12. While the clock, stamps and calls are within their limits, gaps within the holdover never cost
    me a sample that comes on time. Once a run has been settled they cause no fault either, however
    many there are and however little sound comes between them.

## Other rules
- A stream is silent until its first packet, and that's reported as starting, not as an underrun.
- An overrun throws away all that was waiting, and its packet begins a new run. Whether a packet
  fits goes by its whole size, even if some of it is overdue. One that's larger than the whole
  capacity is thrown away too.
- An underrun makes its whole block silent, and throws away the few samples that were waiting. Each
  later block is another underrun, until a sample is kept. That also goes for a new stream whose
  packets have all been late. To hear the end of a stream, write silence after it.
- A packet that would begin a run has its first sample due one delay after it was heard, to the
  nearest frame. If that's k frames before the next to be read, its first k samples are thrown away.
  If that leaves none, the next packet is treated the same way. A packet that's added to a run is
  never late, whatever its stamp.
- A fault makes the loop forget the drift. A jump in timing that causes no fault makes it unsettled,
  if it's noticed, until a settle time after the jump is worked off. One that comes early in the
  settle time may only be noticed late in it.
- An empty packet changes nothing. A packet over `packet_size` is beyond the limits, but is kept if
  it fits.
- Samples aren't inspected, so a NaN spreads to the 32 or so frames around it, and no further.
- Time is counted in frames read, so a reader that falls behind has to read every block it missed.
  If the stream overran, those blocks are silent, and don't count toward its settle time.
- Rates, blocks and packets go up to 2^24, and each jitter up to 10 s.
- The holdover is a time from 0 to 120 s, or if none is chosen, a fortieth of the settle time. It's
  rounded down to whole samples. No other size, time or limit of the settings depends on it, and a
  plain stream ignores it.

## Other rules of numbered streams
- With no run, a packet is treated as a plain stream treats it, whatever its number, unless it's
  old. An overrun's packet begins a new run by its own number. So after one number that's wildly too
  high, every packet is stale until the run underruns.
- A packet is old if its stamp is no later than one that an ended run kept, or if it was wholly
  overdue at the last fault. Its samples are thrown away up to the highest number that an ended
  run's frames have used. That's reported as stale in a run, and otherwise as late. A run that never
  played leaves no stamps or numbers behind.
- A stamp is wild if it's more than the default holdover ahead of the next frame of sound when it's
  kept. It makes no other stamp old, and only the last one is remembered.
- In a run, a packet fits if its last sample is less than the capacity past the sample at the read
  position, however large it is. One that doesn't is an overrun, or if it's old, wholly stale.
- Of a packet that fits, a sample is stale if its place is before the run's first, is already
  filled, or has been used by a frame. A wholly stale packet has no effect on any frame or on the
  timing, unless it's misnumbered.
- A wholly stale packet is misnumbered if no sample is waiting, and its stamp is within a block and
  twice `call_jitter` of the next block's time. From the second of those until a sample is kept, the
  holdover is at most the default one. A repeat of the first doesn't count as a second.
- A place that's empty when a frame uses it is missing, and is counted once. The silence before a
  run's first sample isn't missing, and nor is a block that underruns.
- In a run, a read underruns only if it would use a place more than the holdover past the highest
  that's been kept. So even with a holdover of 0, a gap that has later samples waiting is patched.
  Until a run has first been settled, its holdover is at most ten times the default one.
- Only sound that's heard counts toward the settle time. In the first tenth of that, a gap also
  takes back as much as it lasts.
- A stream unsettles once over 10.5% of a settle time goes missing in one burst, or once it goes on
  losing more than that share. It then has to hear 1.05 settle times of sound without that happening
  again. Until then `drift_ppm()` gives the drift that it knew when it was last settled, or one that
  it has measured since between stamps that are far apart. None of that depends on the holdover, but
  for the next rule.
- A settled stream gets through a longer burst if that includes a gap of over a fortieth of the
  settle time. It then unsettles only once it can't be sure enough that it's aligned.
- A packet's stamp counts toward the timing by the number of its samples that are kept.
