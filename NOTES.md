# Notes
README.md explains *run*, *fault*, *settled*, *place* and the limits. The rules here are in the
user's voice.

## Rules that must always hold
1. Each sample that's kept is heard once, in its own place, and never again, even after a fault.
   While the clock, stamps and calls are within their limits, the read position never jumps, and I
   never lose a sample of a run that comes on time. Gaps within the holdover don't change that, and
   once a run has been settled they cause no fault, however many there are and however little sound
   comes between them.
2. A sound that reaches two hydrophones together comes out of their streams together, within the
   tolerance, whenever both say that they're settled. That holds however long they've run, whatever
   a numbered stream's link loses, repeats or reorders, and with any holdover. After a jump in
   timing of three times the tolerance or more, it holds again from a twentieth of the settle time
   later, not counting missing sound.
3. Every sample that I wrote has been consumed or is still waiting.
4. I'm told of every fault, of every block that a missing place touches, and once of each sample
   that's thrown away.
5. What comes out is the sound that went in, with silence for a missing place, and never what was
   left in the ring from before.
6. A run never begins late: its first sample plays at the frame that its packet's stamp gives it.
7. Given every packet once, in order and within the limits, my choice of holdover makes no
   difference to any frame, report or count.
8. Nothing is allocated after setup.

## Other rules
- An overrun's packet begins a new run. Whether a packet fits goes by its whole size, even if some
  of it is overdue. One that would begin a run is thrown away if it's larger than the capacity.
- An underrun throws away the few samples that were waiting. Each later block is another underrun,
  until a sample is kept. That also goes for a new stream whose packets have all been late.
- A packet that would begin a run has its first sample due one delay after it was heard, to the
  nearest frame. If that's k frames before the next to be read, its first k samples are thrown away.
  If that leaves none, the next packet is treated the same way. A packet that's added to a run is
  never late, whatever its stamp.
- A fault makes the loop forget the drift. A jump in timing that causes no fault makes it unsettled,
  if it's noticed, until a settle time after the jump is worked off. One that comes early in the
  settle time may only be noticed late in it.
- An empty packet changes nothing. A packet over `packet_size` is beyond the limits, but is kept if
  it fits.
- The silent blocks that a stalled reader catches up on after an overrun don't count toward the
  settle time.

## Other rules of numbered streams
- A packet is *old* if its stamp is no later than one that an ended run kept, or if it was wholly
  overdue at the last fault, to within a microsecond. Its samples are thrown away up to the highest
  number that an ended run's frames have used. A run that never played leaves no stamps or numbers
  behind.
- A stamp is *wild* if it's more than the default holdover ahead of the next frame of sound when
  it's kept. It makes no other stamp old, and only the last one is remembered. That's the one limit
  on rule 1's "never again": after two wild stamps, a repeat of the first can be heard after a
  fault.
- In a run, a packet *fits* if its last sample is less than the capacity past the sample at the read
  position, however large it is. One that doesn't is wholly stale if it's old. Otherwise it's an
  overrun, and begins a new run by its own number. So after one number that's far too high, every
  packet is stale until the run underruns.
- A wholly stale packet is *misnumbered* if no sample is waiting, and its stamp is within a block
  and twice `call_jitter` of the next block's time. A repeat of one doesn't count as a second. No
  other wholly stale packet has any effect on a frame or on the timing.
- A packet's stamp counts toward the timing by the number of its samples that are kept.
- A missing place is counted once. The silence before a run's first sample isn't missing, and nor is
  a block that underruns.
- Only sound that's heard counts toward the settle time. In the first tenth of that, a gap also
  takes back as much as it lasts.
- A stream unsettles once over 10.5% of a settle time goes missing in one burst, or once it goes on
  losing more than that share. But if a settled stream's burst includes a gap of over a fortieth of
  the settle time, it only unsettles once it can't be sure enough that it's aligned.
- After such loss, a stream has to hear 1.05 settle times of sound without that happening again.
  Until then `drift_ppm()` gives the drift that it knew when it was last settled, or one that it has
  measured since between stamps that are far apart.
