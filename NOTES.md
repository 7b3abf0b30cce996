# Notes

## Open questions
- **Where is a thing before its first sample and after its last?** SPEC.md doesn't say. By default
  it's absent, and can't be hit, so a delay that starts after another track has ended counts as
  clear. A robot stays where it is, so each end of a track can be marked `:parked` instead. Should
  that be the default?
- **Is touching an encounter?** Here it is: a distance of exactly the two radii added together is
  too close. Otherwise two points with no radius could never meet.
- **Should a report mark an encounter that never ends?** When two things stay parked too close, its
  `end` is the last sample, as if they parted then. A caller can't work that out from the report,
  since two things that do part in the last microsecond can get an identical one. The same goes for
  its `start`. Making `start` and `end` optional would force callers to handle it, and a flag on
  `Encounter` would only let them. Either would change what callers get today.

## Rules that must always hold
1. If two things come too close, even for an instant between samples, I'm told.
2. If they never come too close, there's no false alarm.
3. An unbroken encounter is reported once, however many samples it spans.
4. Swapping the two tracks gives the same answer.
5. Time inside a gap longer than my limit is reported as unknown. It's never guessed at, and never
   counts as clear.
6. A suggested delay is known to be clear throughout, and no earlier candidate is.
7. The two are never known to be closer than their closest approach.

## Other rules
- Candidate delays may be in any order. The earliest is the smallest, and not the first listed.
- A gap only matters while the other thing is present. Being parked is never a gap.
- A sample is a known position even with gaps on both sides, so it can be an encounter of one
  instant. Unknown spans are joined unless both positions are known where they meet.
- Two encounters that touch once their times are rounded outward are reported as one.
- If two approaches are exactly as close, the earlier is reported.
- If both things are parked at one end, a report stops at the outermost sample of either, though an
  encounter that's under way there would go on for ever. A closest approach is never earlier than
  the first sample, even if the two were already parked that close.
