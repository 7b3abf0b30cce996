import nearmiss { Approach, Coordinate, Encounter, Length, Presence, Sample, Span, Track, compare }
import ./fixtures { post }

type Marks = neither | no_start | no_end | both

table marks(has_no_start: Bool, has_no_end: Bool) -> Marks {
  false | false => :neither
  true  | false => :no_start
  false | true  => :no_end
  true  | true  => :both
}

// A thing of radius 1 that moves along the x axis.
fn along_x(
  stops: [(Duration, Coordinate)],
  max_gap: Duration? = none,
  before: Presence = :parked,
  after: Presence = :parked,
) -> Track {
  Track.new(stops.map(((time, x)) => Sample(time, x, 0)), 1, max_gap, before, after)
}

// Returns each encounter's times and marks, and checks that swapping the tracks changes nothing.
fn encounters(first: Track, second: Track) -> List<(Duration, Duration, Marks)> {
  report = compare(first, second)
  expect compare(second, first) == report
  report.encounters.map(one => (one.start, one.end, marks(one.has_no_start, one.has_no_end)))
}

test "parking on a post has no end, though the times stop at the outermost sample" {
  arrives = along_x([(0s, 10), (10s, 0)])
  expect encounters(arrives, post(1)) == [(8s, 10s, :no_end)]
  expect encounters(arrives, post(1).delayed(3600s)) == [(8s, 3600s, :no_end)]
}

test "an encounter isn't marked at an end where either thing is absent" {
  expect encounters(along_x([(0s, 10), (10s, 0)], after: :absent), post(1)) == [(8s, 10s, :neither)]
  expect encounters(along_x([(0s, 1), (10s, 1)], before: :absent), post(1)) == [(0s, 10s, :no_end)]
  expect encounters(along_x([(0s, 1), (10s, 1)], after: :absent), post(1)) == [(0s, 10s, :no_start)]
}

test "only the first encounter has no start, and only the last has no end" {
  shuttle = along_x([(0s, 0), (10s, 10), (20s, 0), (30s, -10), (40s, 0)])
  expect encounters(shuttle, post(1))
    == [(0s, 2s, :no_start), (18s, 22s, :neither), (38s, 40s, :no_end)]
}

test "an encounter that only reaches the last sample by rounding has an end" {
  expect encounters(along_x([(0s, -10), (4s, 2)]), post(1)) == [(2.666666s, 4s, :no_end)]
  expect encounters(along_x([(0s, -10), (4s, 2.000001)]), post(1)) == [(2.666666s, 4s, :neither)]
}

test "an encounter that only reaches the first sample by rounding has a start" {
  expect encounters(along_x([(0s, 2), (1s, -10)]), post(1)) == [(0s, 0.333334s, :no_start)]
  expect encounters(along_x([(0s, 2.000001), (1s, -10)]), post(1)) == [(0s, 0.333334s, :neither)]
}

test "an encounter of one instant can have both marks" {
  expect encounters(along_x([(0s, 1)]), post(1)) == [(0s, 0s, :both)]
}

test "an encounter isn't marked where it stops at a gap" {
  gappy = along_x([(0s, 1), (10s, 1)], max_gap: 5s)
  expect encounters(gappy, post(1)) == [(0s, 0s, :no_start), (10s, 10s, :no_end)]
  expect compare(gappy, post(1)).unknown == [Span { start: 0s, end: 10s }]
}

test "encounters that are joined by rounding keep both their marks" {
  expect encounters(along_x([(0us, 0), (1us, 9), (2us, 0)]), post(1)) == [(0us, 2us, :both)]
}

test "marks are exact at the limits of every range" {
  far: Length = 1_000_000_000_000
  long = (1 << 60) * 1us
  corner = Track.new([Sample(0s, far, far, far)], far, none, :parked, :parked)

  // This comes from the opposite corner. It parks touching, or else clear by far under a millionth.
  (z, has_no_end) = each((far, true), (far - 0.000001, false))
  samples = [Sample(-long, -far, -far, -far), Sample(0s, far, far, far), Sample(long, -far, far, z)]
  report = compare(Track.new(samples, far, none, :parked, :parked), corner)
  expect report.encounters.map(one => (one.end, one.has_no_start, one.has_no_end))
    == [(long, false, has_no_end)]
}

test "an encounter that a caller builds without the marks has neither" {
  expect compare(along_x([(0s, -10), (20s, 10)]), post(1)).encounters
    == [Encounter { start: 8s, end: 12s, closest: Approach { time: 10s, distance: 0 } }]
}
