# Notes

## Rules that must always hold
1. I'm told of an encounter exactly when two things come too close, even for an instant between
   samples. An unbroken one is reported once, however many samples it spans.
2. Swapping the two tracks gives the same answer, with the same marks.
3. Time inside a gap longer than my limit is reported as unknown. It's never guessed at, and never
   counts as clear.
4. The two are never known to be closer than their closest approach.
5. An encounter is marked as having no end exactly when the two stay too close for ever, and as
   having no start exactly when they had always been too close.
6. A suggested delay is known to be clear throughout, and no earlier candidate is.
7. A delay in a chart's range is in a window exactly when it's known to be clear throughout, so the
   first window starts where the search would stop, given every microsecond as a candidate. Every
   other delay in the range is in a block for each track and reason that rules it out, and in no
   other.
8. I'm told that waiting won't help only when the track named rules out every later delay.
9. When a track is cut down to a span, every sample in the span is in the part, unchanged, and a
   span that holds all the samples gives back the same track. During the span, the part is where the
   track that it was cut from is, to within half a millionth on each axis.
10. A part that waits differs from one that doesn't only by being parked before a cut start.

## Other rules
- Candidate delays may be in any order. The earliest is the smallest, and not the first listed.
- Being parked is never a gap, however long it lasts.
- A sample is a known position even with gaps on both sides, so it can be an encounter of one
  instant.
- If a chart's range is both backward and out of range, the failure says that it's backward.
- If both ends of a span are cut inside gaps, the failure names the earlier gap.
