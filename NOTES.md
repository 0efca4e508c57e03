# Notes

## Open questions
- **What does a caller know about a packet?** The spec doesn't say. A bare fill level jumps by a
  packet at a time, so it can't place a stream more finely than half a packet. We ask for the
  master clock's time with each write, and measure the fill level at that time.
- **What jitter does the alignment hold for?** A packet that's always late looks just like a sound
  that came later. So rule 1 is for any jitter within the limit, and rule 2 is for jitter that
  averages zero and is independent from packet to packet.
- **Is a sample that's thrown away "consumed"?** We say yes, and count those separately as well.

## Rules that must always hold
1. While drift and jitter are within the limits, I never lose a sample or hear one twice, and the
   read position never jumps.
2. Once settled, a sound that reaches two hydrophones together comes out of their streams together,
   within the stated tolerance, however long they've run.
3. Every sample that I wrote has been consumed or is still waiting.
4. If a stream overruns or underruns, I'm told, and I'm told how many samples it cost.
5. What comes out is the sound that went in, and never what was left in the ring from before.
6. Nothing is allocated after setup.

## Other rules
