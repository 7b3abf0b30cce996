# Reviews

## 2027-01-08, at 45f70f9
I found no wrong answer and no panic, and one case that takes minutes where seconds would do.

**Tried,** from a separate project that added the package:
- README.md's three examples and the demo.
- 10,000 random sets of three tracks, against an exact model that I wrote separately. They covered
  reports both ways round, `is_clear`, cuts, searches, and charts at the edges of every block. They
  had ties, gaps, single samples, parked and absent ends, and ranged from microseconds and
  millionths to the limits of time and length. All agreed.
- `Sample.from_floats` on NaN, infinity, ties and the edges of its ranges, each error's message, and
  empty lists of others and of candidates.
- Charts of long tracks: parallel lanes of a million samples, idle neighbours, tracks that are all
  gaps, and loops.

### Bug: a chart takes minutes for a route that goes round another thing, and never comes near it
**Input.** Both tracks have a sample every 0.1 s for 24 hours (864,000 each), a radius of 0.5, no
gap limit, and are absent at both ends. A cart laps a circle of radius 10 every 40 s: its sample i
is at (10 cos(2πi/400), 10 sin(2πi/400)). A machine stands at (0, 0) in all of its samples. Call
`chart_delays(cart, [machine], 0s, 24h)`.

**Right answer.** One window, from 0s to 24h, in a second or so. README.md says that each other
track costs about n log n, and that a pair of legs only costs more "if they pass near each other".
These are always about 10 apart, and touch at 1. There are no blocks, so none of its other costs
apply.

**What it did.** It gave that window after 173 s. With the machine at (20, 0), just as far from the
route but outside it, the call takes 0.04 s. `compare` takes about 1 s on either pair. The time
grows with the square of the length:

| Length of the tracks, and of the range | 4h | 8h | 16h | 24h |
|-|-|-|-|-|
| `chart_delays` | 4 s | 15 s | 60 s | 173 s |

The 24-hour tracks take 5 s over just 15 minutes of delays. Two robots on loops of radius 10 and 7
about one centre, with laps of 40 s and 30 s and a sample each second, grow in the same way: 0.6 s,
2.5 s and 9.6 s for 10,000, 20,000 and 40,000 samples, over a range as long as the tracks.

### For the owner to decide
Each of these follows from what README.md says, so I don't count it as a bug, but it could hurt a
user. Every radius is 0.5, a sample is (time, x, y), and East and North are the ticket's: (0s, -5,
0), (10s, 5, 0) and (0s, 0, -5), (10s, 0, 5), parked at both ends.

1. **A delay for "what's still ahead" can leave a robot waiting in another's path.** A part is
   absent before its cut, so nothing can hit it while it waits. Take `East.between(5s, 20s)`, which
   starts at (0, 0), and North started 1s later. Of 0s, 1s, 2s and 3s, the search suggests 3s, and
   the chart is clear from 2.000001s. A robot that really waits there is hit dead centre at 6s.
   Tracks that are left `:absent`, as they are by default, have the same trap. README.md warns of
   that, but not that a cut undoes `:parked`. Should a cut be able to leave its end parked?
2. **A part can be clear where its track isn't.** (0s, 0, 0), (3s, 1, 0) follows (0s, 1, 0),
   (3s, 2, 0), and they touch for all 3 s. The first one's part from 1s to 2.5s is rounded to a
   closest distance of 1.000001, so there's no encounter and `is_clear` is true. Is that acceptable
   beside rule 1 in NOTES.md?
3. **A part's report can still be about an hour ago,** which is what the ticket set out to avoid.
   Take (3600s, 0, 0), (3610s, 10, 0), parked at both ends. Its part from 3600s to 7200s has an
   encounter with North from 4s to 6s, and its closest approach is at 5s. Start the span 1us later,
   and it's clear. Should an uncut parked end stop at the span?
4. **A cut inside a gap fails,** though the ticket lists only two failures. With a gap limit of 1s,
   (0s, 0, 0), (10s, 1, 0), (11s, 1, 0) can't be cut from 5s to 11s. So a caller who cuts at "now"
   fails during every dropout. This is the open question in NOTES.md.

Also, README.md's "a second or two" for comparing a million samples assumes few encounters. With an
encounter on every leg, it took 12 s.

## 2027-01-08, at 592459a
A second look at the same code, where the review above didn't look. I found no wrong answer and no
panic. The slow chart above is still there, and it doesn't need a loop: two more kinds of route
break the same promise.

**Tried,** from a separate project that added the package:
- Which error each call fails with, and the index or gap that it names, since that isn't proved.
  50,000 random lists of samples, with times near 0 and both limits, all agreed with my own model.
- `Sample.from_floats` on 200,000 sets of floats, against exact decimal rounding. They had ties,
  Unix times, random bits and the edges of each range. All agreed.
- Getting round `Track.new` from outside, by editing a field, rebuilding the record or reading one
  from JSON. The compiler refuses each. `stet release` passes.
- Charts of shuttles in neighbouring aisles, robots in neighbouring rooms or on two floors, a route
  with a corner, drones at different heights, 400,000 blocks, 100,000 other tracks, and a track
  against itself.
- Cutting a part again and again, and charting against other tracks that were cut.

### Bug: a chart also takes minutes for a route with a corner, or for routes at different heights
In both inputs, every radius is 0.5, there's no gap limit, and the tracks are absent at both ends.
The call is `chart_delays(track, others, 0s, 24h)`.

**Right answer.** One window, from 0s to 24h, in a second or so. README.md says that each other
track costs about n log n, and that a pair of legs only costs more "if they pass near each other".
No two legs here come closer than 3, and they touch at 1.

1. **A corner.** A cart drives at 1 a second from (0, 0) to (10, 0), on to (10, 10), and back the
   same way, over and over. A machine stands at (7, 3). Both have a sample every 0.1 s for 24 hours.
   The right window came after **164 s**. With the machine at (13, 3), just as far from the route,
   it takes 0.03 s.
2. **Different heights.** 41 drones each keep to their own height over one field, with just 1,440
   samples each. Drone k's sample i is at i minutes, with x = 10 × ((37i² + 11ki) mod 101),
   y = 10 × ((53i² + 29ki) mod 103) and z = 50 + 5k. Drone 0 is charted against drones 1 to 40. The
   right window came after **50 s**, or 109 s if the heights are 2 apart instead of 5. With the
   others moved 1,005 along x, it takes 0.2 s.

Both grow with the square of the length:

| Length of the tracks, and of the range | 6h | 12h | 24h |
|-|-|-|-|
| A corner | 9 s | 42 s | 164 s |
| Different heights | 3 s | 11 s | 50 s |

### For the owner to decide
Each of these follows from what README.md says, so I don't count it as a bug, but it could hurt a
user. Every radius is 0.5, a sample is (time, x, y), and North is as above. Tracks are parked at
both ends, unless I say otherwise.

1. **Cutting another track's end makes late delays look clear.** README.md warns about a cut start
   on the track that waits, but the others vanish at their cut ends too. Take its chart example,
   where (0s, -5, 0), (10s, 5, 0), (15s, 0, 0) rules out North for ever from 8.585787s. Cut that
   track to 0s to 12s, and the chart is clear from 1.414214s to 20s. Of 0s and 10s, the search
   suggests 10s, which is a hit dead centre at 15s. Should time beyond a cut be unknown, and not
   absent?
2. **One old dropout rules out every delay for a parked robot.** Take (-3600s, 1000, 0),
   (-3598s, 1000, 0), (-3597s, 1000, 0), with a gap limit of 1s. It missed one sample, an hour
   before North starts and 1,000 away. North's chart from 0s to 1h is one `:unknown` block, marked
   `has_no_end`, and the search suggests nothing. README.md says to park a robot, and for that mark,
   to "find another route or parking place", but none would help. Cutting the other track after its
   gap would. Should README.md say so?
3. **Rounding adds up if a part is cut again.** A caller may keep "what's still ahead" with
   `ahead = ahead.between(now, end)`. Do that every 10 ms to (0s, 0, 0), (600s, 60.015, 0). At 300s
   the part is at x = 30, where the track is at 30.0075, which is 15,000 times the half millionth of
   one cut. It's then clear of the single sample (300s, 31.002, 0), absent at both ends, which the
   track hits. One cut from the whole track finds that hit. Should README.md say always to cut from
   the whole track?
