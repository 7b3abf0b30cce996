# Reviews

## 2027-01-08, at 45f70f9
I found no wrong answer and no panic, and one case that takes minutes where seconds would do.

**Tried,** from a separate project that added the package:
- README.md's three examples and the demo.
- 10,000 random sets of three tracks, against an exact model that I wrote separately. They covered
  reports both ways round, `is_clear`, cuts, searches, and charts at the edges of every block. They
  had ties, gaps, single samples, parked and absent ends, and ranged from microseconds and
  millionths to the limits of time and length. All agreed.
- `Sample.from_floats` on NaN, infinity, ties and the edges of its ranges, each error's message, and
  empty lists of others and of candidates.
- Charts of long tracks: parallel lanes of a million samples, idle neighbours, tracks that are all
  gaps, and loops.

### Bug: a chart takes minutes for a route that goes round another thing, and never comes near it
**Input.** Both tracks have a sample every 0.1 s for 24 hours (864,000 each), a radius of 0.5, no
gap limit, and are absent at both ends. A cart laps a circle of radius 10 every 40 s: its sample i
is at (10 cos(2πi/400), 10 sin(2πi/400)). A machine stands at (0, 0) in all of its samples. Call
`chart_delays(cart, [machine], 0s, 24h)`.

**Right answer.** One window, from 0s to 24h, in a second or so. README.md says that each other
track costs about n log n, and that a pair of legs only costs more "if they pass near each other".
These are always about 10 apart, and touch at 1. There are no blocks, so none of its other costs
apply.

**What it did.** It gave that window after 173 s. With the machine at (20, 0), just as far from the
route but outside it, the call takes 0.04 s. `compare` takes about 1 s on either pair. The time
grows with the square of the length:

| Length of the tracks, and of the range | 4h | 8h | 16h | 24h |
|-|-|-|-|-|
| `chart_delays` | 4 s | 15 s | 60 s | 173 s |

The 24-hour tracks take 5 s over just 15 minutes of delays. Two robots on loops of radius 10 and 7
about one centre, with laps of 40 s and 30 s and a sample each second, grow in the same way: 0.6 s,
2.5 s and 9.6 s for 10,000, 20,000 and 40,000 samples, over a range as long as the tracks.

### For the owner to decide
Each of these follows from what README.md says, so I don't count it as a bug, but it could hurt a
user. Every radius is 0.5, a sample is (time, x, y), and East and North are the ticket's: (0s, -5,
0), (10s, 5, 0) and (0s, 0, -5), (10s, 0, 5), parked at both ends.

1. **A delay for "what's still ahead" can leave a robot waiting in another's path.** A part is
   absent before its cut, so nothing can hit it while it waits. Take `East.between(5s, 20s)`, which
   starts at (0, 0), and North started 1s later. Of 0s, 1s, 2s and 3s, the search suggests 3s, and
   the chart is clear from 2.000001s. A robot that really waits there is hit dead centre at 6s.
   Tracks that are left `:absent`, as they are by default, have the same trap. README.md warns of
   that, but not that a cut undoes `:parked`. Should a cut be able to leave its end parked?
2. **A part can be clear where its track isn't.** (0s, 0, 0), (3s, 1, 0) follows (0s, 1, 0),
   (3s, 2, 0), and they touch for all 3 s. The first one's part from 1s to 2.5s is rounded to a
   closest distance of 1.000001, so there's no encounter and `is_clear` is true. Is that acceptable
   beside rule 1 in NOTES.md?
3. **A part's report can still be about an hour ago,** which is what the ticket set out to avoid.
   Take (3600s, 0, 0), (3610s, 10, 0), parked at both ends. Its part from 3600s to 7200s has an
   encounter with North from 4s to 6s, and its closest approach is at 5s. Start the span 1us later,
   and it's clear. Should an uncut parked end stop at the span?
4. **A cut inside a gap fails,** though the ticket lists only two failures. With a gap limit of 1s,
   (0s, 0, 0), (10s, 1, 0), (11s, 1, 0) can't be cut from 5s to 11s. So a caller who cuts at "now"
   fails during every dropout. This is the open question in NOTES.md.

Also, README.md's "a second or two" for comparing a million samples assumes few encounters. With an
encounter on every leg, it took 12 s.
