# Notes

## Open questions
- **Should sound that's overdue be played late, or thrown away?** We play it, as when a stalled
  writer sends its backlog. The stream can then overrun seconds after the calls are back within the
  limits, and take 70 s to settle in place of 40. Throwing it away would avoid both, but `write`
  would need a new report for that loss.
- **What does a caller know about a packet?** The spec doesn't say. A bare fill level jumps by a
  packet at a time, so it can't place a stream more finely than half a packet. We ask for the
  master clock's time with each write, and measure the fill level at that time.
- **What jitter does the alignment hold for?** A packet that's always late looks just like a sound
  that came later. So rule 1 is for any jitter within the limit, and rule 2 is for jitter that
  averages zero and is independent from packet to packet.
- **Is a sample that's thrown away "consumed"?** We say yes, and count those separately as well.
- **May a hydrophone start before the master clock?** The spec doesn't say. Nothing is read before
  time 0, so no capacity could hold all of that sound. We count it as beyond the limits: any overrun
  is reported, and the stream then settles.

## Rules that must always hold
1. While drift and jitter are within the limits, I never lose a sample or hear one twice, and the
   read position never jumps.
2. Once settled, a sound that reaches two hydrophones together comes out of their streams together,
   within the stated tolerance, however long they've run.
3. Every sample that I wrote has been consumed or is still waiting.
4. If a stream overruns or underruns, I'm told, and I'm told how many samples it cost.
5. What comes out is the sound that went in, and never what was left in the ring from before.
6. Nothing is allocated after setup.
7. From a twentieth of the settle time after its timing jumps by three times the tolerance or more, a
   stream that says it's settled is aligned within the tolerance.

## Other rules
- A stream is silent until its first packet, and that's reported as starting, not as an underrun.
- An overrun throws away all that was waiting, and its packet begins a new run. A packet that's
  larger than the whole capacity is thrown away too.
- An underrun makes its whole block silent, and throws away the few samples that were waiting. Each
  later block is another underrun, until a packet comes. To hear the end of a stream, write silence
  after it.
- A run's first sample plays one delay after it was heard, or at once if that time has passed.
- A fault makes the loop forget the drift. A jump in timing that causes no fault makes it unsettled,
  if it's noticed, until a settle time after the jump is worked off. One that comes early in the
  settle time may only be noticed late in it.
- An empty packet changes nothing. A packet over `packet_size` is beyond the limits, but is kept if
  it fits.
- Samples aren't inspected, so a NaN spreads to the 32 or so frames around it, and no further.
- Time is counted in frames read, so a reader that falls behind has to read every block it missed.
  If the stream overran, those blocks are silent, and don't count toward its settle time.
- Rates, blocks and packets go up to 2^24, and each jitter up to 10 s.
