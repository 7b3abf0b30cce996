# nearmiss
This Stet package finds when things that move along timed paths come too close, even between their
samples. Use it to check robot schedules or animation plans, and to pick a start delay that keeps a
new track clear, or to chart all the delays that do.

## Getting started
You describe each thing as a track, which has a radius and a list of timed positions, called
samples. The thing moves straight and steadily from one sample to the next. Two things are too close
when they're no farther apart than their two radii added together, so touching counts.

Add the package to your project with `stet add PATH/TO/THIS/FOLDER local/nearmiss`. Then save this
program as main.stet, and run it with `stet run main.stet`. It compares two robots' tracks, and
finds how long one of them should wait.

```stet
import local/nearmiss { Encounter, Sample, Track, compare, first_clear_delay }

fn describe(encounter: Encounter) -> Text {
  match (encounter.has_no_start, encounter.has_no_end) {
    (false, false) => "too close from {encounter.start} to {encounter.end}"
    (false, true) => "too close for ever from {encounter.start}"
    (true, false) => "too close at all times until {encounter.end}"
    (true, true) => "too close at all times"
  }
}

fn main() {
  // Two robots cross at right angles. Each stands still before it starts and after it arrives.
  east = Track.new(
    [Sample(0s, -5, 0), Sample(10s, 5, 0)],
    radius: 0.5,
    max_gap: 10s,
    before: :parked,
    after: :parked,
  )

  north = Track.new(
    [Sample(0s, 0, -5), Sample(10s, 0, 5)],
    radius: 0.5,
    max_gap: 10s,
    before: :parked,
    after: :parked,
  )

  report = compare(east, north)
  for gap in report.unknown { Console.print("unknown from {gap.start} to {gap.end}") }
  for encounter in report.encounters { Console.print(describe(encounter)) }

  match first_clear_delay(north, [east], [0s, 1s, 2s, 3s]) {
    some(delay) => Console.print("start {delay} later")
    none => Console.print("no candidate is known to be clear")
  }
}
```
```text
too close from 4.292893s to 5.707107s
start 2s later
```

demo/main.stet is a longer example, with a gap and a chart in it. Build it with `stet build
demo/main.stet -o tmp/demo`, and run tmp/demo.

## What's proved, and what's only tested
These are proved for tracks of any size, and at every fraction of a microsecond:
- Whenever the two things are known to be too close, a report has an encounter. There are no false
  alarms, and an unbroken encounter is reported once.
- A report's closest approach is the least known distance, and swapping the tracks gives an
  identical report.
- If two samples are further apart in time than you allow, the gap is reported as unknown wherever
  the other thing is present. It never counts as clear.
- A suggested delay is the earliest candidate that's clear of every other track, and a chart's
  windows hold exactly the clear delays in its range.
- During its span, a part that's cut from a track is where that track is, to within half a millionth
  on each axis.
- Each call in the table below ends, and doesn't panic, if its radii and coordinates are in range.
  That doesn't cover running out of memory or stack.

Speed is only tested. So are the rounding of floats and which ones are refused, which error a call
fails with, and the errors' messages. The proofs can't show that their own definitions say the right
thing, so the answers are also tested against two slow models.

The rest of this page has the details. "The proofs in detail" and "The tests" say more about both.

## The calls
| Call | What it does |
|-|-|
| `Sample(time, x, y, z = 0)` | This is a position at a time. `Sample.from_floats(seconds, x, y, z = 0.0)` rounds floats, and returns none for one that's NaN or out of range. |
| `Track.new(samples, radius, max_gap, before = :absent, after = :absent)` | It joins samples into a track. It fails if there are none, if `max_gap` is negative, or if their times don't strictly increase. |
| `track.delayed(delay)` | It returns the same motion, started later, or earlier if the delay is negative. It fails if a time would leave the range of a Duration. |
| `track.between(start, end, waits = false)` | It returns the part of the track in that span of time, as an ordinary track. See "Cutting a track down". |
| `compare(a, b)` | It returns a `Report`, with the `closest` approach, the `encounters` and the `unknown` spans. See "Reading a report". |
| `is_clear(a, b)` | It's true if there's no encounter and nothing is unknown. An empty list of encounters doesn't show that by itself. |
| `first_clear_delay(track, others, candidates)` | It returns the earliest candidate at which `track` is clear of all the others, or none. It fails if a delay that it tries does. |
| `chart_delays(track, others, earliest, latest)` | It returns a `Chart`, with the `windows` of delay that are clear and the `blocks` that rule out the rest. See "Charting delays". |

## Making a track
- **Before and after its samples,** a thing is `:absent` and can't be hit, unless you say that it's
  `:parked` at that end. Say so for a robot, or a suggested delay may drive through one that's
  waiting or has finished. A clear delay is only safe to wait out if the track is parked at its
  start.
- **Gaps.** Between two samples that are more than `max_gap` apart, the position is unknown. Pass
  `none` to trust the motion between all samples. If times are rounded from floats, add `1us` to the
  limit: at 30 frames a second, every third step rounds to more than 1/30 s.
- **Numbers.** Times are Durations from any origin that the tracks share. Lengths are decimals with
  six places, in any one unit, up to 10¹² either way.
- **Lengths from outside.** Passing a negative radius, or a length beyond 10¹², panics at your call.
  `Radius.of(length)` and `Coordinate.of(length)` return none instead. To make a radius from a
  float, write `Radius.of(try Length.from_float(r, :ceiling))`.

## Reading a report
An encounter has a `start`, an `end`, its own `closest` approach, and two marks. An approach has a
`time`, and a `distance` between centres.

- **Only shared time counts.** "Too close", "unknown" and "clear" only cover the time when both
  things are present, so two tracks that share no time are clear.
- **Nothing is guessed in a gap,** so encounters and `closest` only cover the known times.
- **A report stops at the outermost sample.** It covers no time before the earliest sample of either
  track, or after the latest, even if both things are parked.
- **An encounter may have no end, or no start.** If both things are parked after their last samples,
  and are too close where they finally stand, the last encounter is marked `has_no_end`. If both are
  parked before their first samples, and are too close there, the first is marked `has_no_start`.
  One encounter can have both marks, even if it's a single instant. Its `start` and `end` still stop
  at the outermost samples, so check the marks before you use them. Say that a robot of radius 1
  drives from (10, 0) at 0s to (0, 0) at 10s, and parks on a parked post of radius 1. That's an
  encounter from 8s to 10s, marked `has_no_end`: it needs another parking place, and not a delay.
  The marks follow the exact positions, so an encounter isn't marked if it only reaches the
  outermost sample by rounding, or if it stops at a gap or because either thing is absent.
- **Rounding.** The arithmetic is exact, and only the answers are rounded: an encounter outward to
  whole microseconds, an approach's time down, and its distance up to a millionth.

## Charting delays
`chart_delays` needs no candidates. It accounts for every whole microsecond of delay from `earliest`
to `latest`, so it shows how much leeway there is, and who's in the way. Delays may be negative.

```stet
import local/nearmiss { Sample, Track, chart_delays }

fn robot(take samples: List<Sample>) -> Track {
  Track.new(samples, radius: 0.5, max_gap: none, before: :parked, after: :parked)
}

fn main() {
  // The other robot crosses this one's route, and then comes back to park on the crossing.
  north = robot([Sample(0s, 0, -5), Sample(10s, 0, 5)])
  other = robot([Sample(0s, -5, 0), Sample(10s, 5, 0), Sample(15s, 0, 0)])

  chart = chart_delays(north, [other], earliest: 0s, latest: 20s)
  for window in chart.windows { Console.print("clear from {window.first} to {window.last}") }
  for block in chart.blocks {
    problem = match block.reason {
      :too_close => "too close"
      :unknown => "not known to be clear"
    }

    until = if block.has_no_end { "for ever" } else { "to {block.last}" }
    Console.print("track {block.other} is {problem} from {block.first} {until}")
  }
}
```
```text
clear from 1.414214s to 8.585786s
track 0 is too close from 0s to 1.414213s
track 0 is too close from 8.585787s for ever
```

The range, each window and each block include both their ends, and may be a single delay.

- **A `Window`** is an unbroken run of delays, from `first` to `last`, at which the track is known
  to be clear of all the others.
- **A `Block`** is an unbroken run of delays that one track rules out for one `reason`. `other` is
  that track's place in the list, counted from 0. The reason is `:too_close` if `compare` would
  report an encounter, and `:unknown` if it would report an unknown span, whichever track has the
  gap. Blocks for different tracks or reasons are never joined, and may overlap. They're ordered by
  `first`, then by `other`, then too close before unknown. The others aren't checked against each
  other.
- **Waiting won't help** if a block is marked `has_no_end`. It reaches `latest`, and the same track
  rules out every later delay too, however large, for the same reason. Its `last` is still `latest`.
  An unmarked block doesn't promise a later window, since another block may begin before it ends.
  What to do about a marked block depends on its reason:
  - If it's `:too_close`, find another route or parking place.
  - If it's `:unknown`, no route would help. A robot that's parked at its start is present at all
    earlier times, and the other thing could have been anywhere during a gap. So one missed sample
    rules out every delay, however long ago or far away it was. If the gap is in the past, cut the
    other track after it, as in `other.between(now, end)`, which clears the block. If it's still
    ahead, it needs more samples. The same goes for a gap in the robot's own track, when the other
    is parked at its end. `compare` lists the gaps as its `unknown` spans.
- **It fails** with `BackwardRange` if `earliest` is after `latest`, and with the `TrackError` that
  `delayed` gives if either would move a sample out of range.

## Cutting a track down
`track.between(start, end)` keeps just the part in a span, such as what's still ahead, or the time
around an incident. The span includes both its ends. The part has the same radius and gap limit, and
the samples in the span are kept as they are, times included.

```stet
import local/nearmiss { Sample, Track, compare }

fn robot(take samples: List<Sample>) -> Track {
  Track.new(samples, radius: 0.5, max_gap: none, before: :parked, after: :parked)
}

fn main() {
  east = robot([Sample(0s, -5, 0), Sample(10s, 5, 0)])
  north = robot([Sample(0s, 0, -5), Sample(10s, 0, 5)])

  // The two met at 5s, but that's in the past now.
  ahead = east.between(5.5s, 20s)
  for sample in ahead.samples { Console.print("x is {sample.x} at {sample.time}") }
  if compare(ahead, north).closest is some(closest) {
    Console.print("the closest is {closest.distance} at {closest.time}")
  }
}
```
```text
x is 0.500000 at 5.5s
x is 5.000000 at 10s
the closest is 0.707107 at 5.5s
```

- **A cut** is a `start` after the track's first sample, or an `end` before its last. The part has
  one sample at that time, and is absent beyond it. A cut while the thing is parked gets a sample
  where it stands. With `waits: true`, the part is parked before a cut start instead, as "Replanning
  from the present" shows.
- **A clear answer tells you nothing beyond a cut end,** since the part can't be hit there. So keep
  the other tracks' ends when you look for a delay, which can move the robot's trip past a cut. If
  `other` in the chart above were cut from 0s to 12s, a delay of 10s would look clear, but it's a
  hit dead centre at 15s. Keep the robot's own end too, or the rest of its trip isn't checked.
- **An end that isn't cut** stays as it is, and gains no sample. If it's parked, the part is still
  there outside the span, and a report may cover that time too.
- **Rounding.** A cut between two samples gets a new one on the straight line between them. Each
  coordinate is rounded to the nearest millionth, and a tie goes to the even one. So from a cut to
  the nearest sample, the part may be up to half a millionth from the track on each axis. Other
  calls go by the part's own samples, so their answers can differ there: two things that only just
  touch may only just miss, or the reverse. A cut at a sample rounds nothing.
- **Cut from the whole track each time.** The half millionth is for one cut. If you cut a part
  again, its rounded sample is taken as exact, and the errors add up. Cutting the last part of
  (0s, 0, 0), (600s, 60.015, 0) every 10 ms leaves it at x = 0.2 by 2s, where the track is at
  0.20005.
- **It fails** with a `CutError`, for the first of these that applies:
  - It's `:backward` if `start` is after `end`.
  - It's `:absent` if the thing is absent for the whole span.
  - It's `:in_gap(from, to)` if a cut is strictly inside the gap between the samples at those times.
    A sample there would be a guess, and could make unknown time look clear. Move the cut to `from`
    or `to`. A gap that's wholly in the span is kept, and is still unknown.

## Replanning from the present
To ask how long a robot should wait where it is now, cut its track with `waits: true`. Otherwise
it's absent until it moves off, and you may be offered a delay in which it's hit where it stands.
Copy `ahead` from this example, which only cuts a track's start.

```stet
import local/nearmiss { Sample, Track, first_clear_delay }

fn robot(take samples: List<Sample>) -> Track {
  Track.new(samples, radius: 0.5, max_gap: none, before: :parked, after: :parked)
}

// What's still ahead on a whole track. This keeps the track's end, however late that is.
fn ahead(whole: Track, now: Duration, waits: Bool = false) -> Track {
  last = whole.samples[whole.samples.size - 1]
  whole.between(now, max(now, last.time), waits)
}

fn main() {
  east = robot([Sample(0s, -5, 0), Sample(10s, 5, 0)])

  // This one crosses east's route at 6s, and comes back to park on the crossing at 16s.
  north = robot([Sample(1s, 0, -5), Sample(11s, 0, 5), Sample(16s, 0, 0)])

  // At 2s, east is short of the crossing. At 5s, it's standing on it.
  for now in [2s, 5s] {
    ours = ahead(east, now, waits: true)
    others = [ahead(north, now)]
    for candidates in [[0s, 3s], [0s, 11s]] {
      match first_clear_delay(ours, others, candidates) {
        some(delay) => Console.print("at {now}, of {candidates}, wait for {delay}")
        none => Console.print("at {now}, of {candidates}, none is clear")
      }
    }
  }
}
```
```text
at 2s, of [0s, 3s], wait for 3s
at 2s, of [0s, 11s], none is clear
at 5s, of [0s, 3s], none is clear
at 5s, of [0s, 11s], none is clear
```

- **Cut the others at the same start,** without `waits`. A waiting part stands at its cut at all
  earlier times, so a whole track that passed that place in the past would seem to hit it.
- **Park the robot's own track at its start.** Until `now` is after its first sample there's no cut,
  so `waits` does nothing, and a track that's absent there is still absent while it waits.
- **If another track's cut fails,** leave that track out only if the failure is `:absent`, which
  here means that it has left. If it's `:in_gap(from, to)`, cut that track at `from` instead, so
  that its gap stays unknown.

## Speed
A leg is the move from one sample to the next.

**Comparing** is linear in the samples that overlap. A parked thing overlaps all of the other's
samples on that side. Two tracks of a million samples take a second or two if they have few
encounters. With one on every leg they take about 7 s, or 10 s on a slower machine.
`first_clear_delay` repeats the comparison for each candidate and each other track, even if the
conflict comes early.

**Cutting** is linear in the samples that are kept, after a binary search. Keeping a million takes
some tens of milliseconds, and keeping ten of a million takes about a microsecond.

**Charting** doesn't depend on the microseconds in the range, so a year is fine. A trip of 1,000
samples against 40 like it, over 15 minutes of delays, takes about 0.2 s on a grid of aisles. It
takes 2 to 4 s if all 40 graze it from end to end, or lap the same small circle.
- Each other track costs about n log n, for the n samples of the two tracks. That's all for routes
  that never come near each other, even if one goes round the other, or over it, again and again. A
  day of those at 10 samples a second takes from 0.1 s to a few seconds, by their shape.
- Three kinds of route that never come near are still slow. A narrower range helps with each:
  - Thousands of different long legs that weave closely between the other route's in three
    dimensions can cost up to the product of the two tracks' samples. With legs of 2 km on two
    twisted surfaces a few metres apart, 20,000 samples each take about 12 s.
  - A route that curves tightly round the other, and only just misses it, costs more the closer it
    is. A day of circling a machine at 10 samples a second takes about 1.5 s if they miss by 1 mm,
    and 9 s if they miss by 0.1 mm.
  - Legs that miss by less than a few billionths of their length, or of the two radii, may cost as
    much as if they passed near each other.
- Each pair of legs costs up to some tens of microseconds more, if they pass near each other and
  overlap in time at a delay in the range that isn't ruled out yet. At worst that's every pair, so
  the product of the two tracks' samples. Long routes that cross again and again come nearest to
  that, and a narrower range then helps. Long routes that wind round each other, and come near just
  once, can take a few seconds too.
- A track that gives hundreds of thousands of blocks also costs their number squared.
- A block that reaches `latest` may be followed beyond it, to decide its mark. That can cost as much
  as charting twice the way to its real end, or until the other track has finished.

## The proofs in detail
These add to the list near the top. All the proofs are about the samples that a track holds, so
about floats only once those are rounded, and they rely on the claims of std and of Stet's `big`
library. Only `big` and a chart's search are recursive. The search goes one call deeper each time
that it halves a track, and at most 100 more to group legs by place.

**A report,** over the time that it covers:
- The two really are too close at some instant in every encounter, and in every microsecond that it
  lasts. Its ends are rounded outward no further than they have to be. Encounters are in order and
  never overlap or touch, and two are only joined if they touch once they're rounded.
- Every instant strictly inside an unknown span is in a gap. The spans are in order and never
  overlap, and two only touch where both positions are known.
- An encounter's closest approach is the least in that encounter. Distances are ranked before
  they're rounded, and a tie goes to the earliest.
- An encounter is marked `has_no_end` exactly when the two are known to be too close at its `end`
  and for ever after, and `has_no_start` exactly when they are at its `start` and at all times
  before. Only the last encounter can have no end, and only the first can have no start.
- Only one report meets all the rules.

**Beyond the outermost sample,** two things that are both parked stay as far apart as they are at
that sample, so the report misses no closer approach. If they're too close there, a reported
encounter runs right up to that sample, and has the mark for that end.

**Being clear, and delays:**
- `is_clear` is true exactly when no instant is too close or unknown, whichever track comes first.
  That includes all the time that they stay parked, before and after their samples.
- If no delay is suggested, no candidate is clear. The search only fails if a candidate would move a
  sample out of range, and no earlier one is clear.

**A chart:**
- Windows are in order, and no two are adjacent. The first starts where `first_clear_delay` stops,
  given every microsecond in the range.
- A delay in the range is in a block for a track and a reason exactly when that track rules it out
  for that reason. Blocks stay inside the range, are as long as they can be, and are listed once
  each. They're ordered and marked exactly as "Charting delays" says, counting even the delays that
  are too large for a Duration.
- The call fails exactly when the range is backward, or either end would move a sample out of range.

**A part that's cut from a track:**
- Its samples, radius, gap limit and ends are as "Cutting a track down" says. It has no other
  samples, and no time has two. A span that holds all the samples gives back the same track.
- At every instant of the span, it's present just when the track is, and in a gap just when the
  track is. So time in the span that's unknown against another track is still reported as unknown.
- Waiting only parks it before a cut start, and doesn't change whether the call fails. If a part
  waits at a cut start, and is clear of another track at some delay, nothing on that track comes too
  close to it while it stands there.
- The call fails exactly when the span is backward, the thing is absent for all of it, or a cut is
  inside a gap.

## The tests
`stet prove` checks the proofs, and `stet test --scripts` runs all the tests.

Whole reports, delays and charts are compared with two slow models, on random tracks with gaps.
tests/model.tests visits every microsecond of a tiny world. tests/geometry.tests uses exact
geometry, and tests/sizes.tests tries it on seconds and metres, on animation frames and sea voyages,
and at the limits of every range. That one checks a chart at the edges and the middle of each block,
and at a few random delays. Random cuts, and the reasons that they fail, are compared with the exact
model too, and the tiny one checks each part at every microsecond of its span.

These scripts check speed:
- test/long_tracks.stet checks the answers for tracks of a million samples, and prints how long they
  take.
- test/overlap.stet fails if `compare`, `is_clear` or `first_clear_delay` is slowed by samples that
  overlap nothing.
- test/cuts.stet fails if a cut is slowed by the samples outside its span.
- test/charts.stet times charts of 40 robots on seven kinds of floor.
- test/distant_routes.stet and test/random_routes.stet fail if a chart is slow for long routes that
  never come near each other. The first has four fixed cases, and the second draws nine shapes.

## The files
| Where | What's there |
|-|-|
| nearmiss.stet | This is what users import. Start reading here. |
| tracks.stet, cuts.stet | They make, delay and cut tracks. |
| timeline.stet, separation.stet, findings.stet, parking.stet | For `compare`, they line up two tracks, solve each stretch of time exactly, join the answers, and decide the marks. |
| overlap.stet | It spares `first_clear_delay` the samples that can't matter. |
| blocks.stet, gaps.stet, runs.stet | They put a chart together, find its unknown delays, and keep sets of delays. |
| collisions.stet, passing.stet | This is a chart's search. The first halves the tracks, and the second solves one pair of legs. |
| sections.stet, apart.stet, routes.stet, budget.stet | They only make that search quicker, by showing that two sections never meet. budget.stet decides how long to try. |
| meaning.stet | It defines positions, gaps and "too close" for the claims, without using the package's code. |
| proved.stet, proofs/ | The first has the laws about several calls. The folder has the lemmas, with the general ones in arithmetic.stet and places.stet. |
| NAME.tests | Each tests the inside of the module beside it. |
| tests/ | These tests call the package as a user does, and `stet test` runs them. They share the tracks in fixtures.tests. Keep the two slow models independent of the package, and of each other. |
| test/ | These are the scripts, which are built and timed as programs. They only run with `--scripts`. |
| NOTES.md | It has the rules that must always hold, and a few that this page leaves out. |
