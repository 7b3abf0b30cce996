# Notes

## Open questions
None.

## Rules that must always hold
1. If two things come too close, even for an instant between samples, I'm told.
2. If they never come too close, there's no false alarm.
3. An unbroken encounter is reported once, however many samples it spans.
4. Swapping the two tracks gives the same answer, with the same marks.
5. Time inside a gap longer than my limit is reported as unknown. It's never guessed at, and never
   counts as clear.
6. A suggested delay is known to be clear throughout, and no earlier candidate is.
7. The two are never known to be closer than their closest approach.
8. An encounter is marked as having no end exactly when the two stay too close for ever, and as
   having no start exactly when they had always been too close.
9. A delay in a chart's range is in a window exactly when it's known to be clear throughout. So the
   first window starts where the search would stop, given every microsecond as a candidate.
10. Every other delay in the range is in a block for each track and reason that rules it out, and in
    no other.
11. I'm told that waiting won't help only when the track named rules out every later delay.
12. When a track is cut down to a span, every sample in the span is in the part, unchanged.
13. During the span, the part is where the track that it was cut from is, to within half a millionth
    on each axis.
14. A span that holds all the samples gives back the same track.
15. A part that waits differs from one that doesn't only by being parked before a cut start.

## Other rules
- A thing is absent before its first sample and after its last, unless it's marked as parked at that
  end.
- Touching is an encounter.
- Candidate delays may be in any order. The earliest is the smallest, and not the first listed.
- A gap only matters while the other thing is present. Being parked is never a gap.
- A sample is a known position even with gaps on both sides, so it can be an encounter of one
  instant. Unknown spans are joined unless both positions are known where they meet.
- Two encounters that touch once their times are rounded outward are reported as one.
- If two approaches are exactly as close, the earlier is reported.
- If both things are parked at one end, a report stops at the outermost sample of either, and so do
  the times of an encounter that's marked as having no start or no end. A closest approach is never
  earlier than the first sample, even if the two were already parked that close.
- The marks follow the exact positions. An encounter isn't marked if it only reaches the outermost
  sample by rounding, or if it stops at a gap or because either thing is absent.
- If a chart's range is both backward and out of range, the failure says that it's backward.
- If a span is backward, the failure says so, whatever else is wrong with it. If both of its ends
  are inside gaps, the failure names the earlier gap.
