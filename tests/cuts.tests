import nearmiss { Approach, CutError, Sample, Span, Track, compare, is_clear }
import ./fixtures { distant, east, north, robot, visitor }

// It's out of touch from 2s to 12s, and from 14s to 20s.
fn two_gaps() -> Track { distant([0s, 2s, 12s, 14s, 20s]) }

test "a part that's cut at both ends keeps the encounter in it" {
  part = east().between(2s, 7s)
  expect part == visitor([Sample(2s, -3, 0), Sample(7s, 2, 0)])

  encounters = compare(part, north()).encounters
  expect encounters.map(one => (one.start, one.end)) == [(4.292893s, 5.707107s)]
  expect encounters == compare(east(), north()).encounters
}

test "a part forgets what came before its start" {
  part = east().between(5.5s, 20s)
  expect part == robot([Sample(5.5s, 0.5, 0), Sample(10s, 5, 0)], before: :absent)

  report = compare(part, north())
  expect report.encounters.map(one => (one.start, one.end, one.has_no_start, one.has_no_end))
    == [(5.5s, 5.707107s, false, false)]
  expect report.closest == Approach { time: 5.5s, distance: 0.707107 }
}

test "an end that isn't cut stays as it is" {
  part = east().between(0s, 4s)
  expect part == robot([Sample(0s, -5, 0), Sample(4s, -1, 0)], after: :absent)
  expect is_clear(part, north())
  expect east().between(-5s, 10s) == east()
}

test "a part keeps its samples and the gap limit, and no time gets two samples" {
  track = robot([Sample(0s, 0, 0), Sample(4s, 4, 0), Sample(8s, 4, 4), Sample(12s, 0, 4)], 4s)
  expect track.between(4s, 10s)
    == visitor([Sample(4s, 4, 0), Sample(8s, 4, 4), Sample(10s, 2, 4)], 4s)
  expect track.between(6s, 6s) == visitor([Sample(6s, 4, 2)], 4s)
  expect track.between(8s, 8s) == visitor([Sample(8s, 4, 4)], 4s)
}

test "a new sample is rounded to the nearest millionth, and a tie goes to the even one" {
  expect robot([Sample(0s, 0, 0), Sample(3s, 1, -1)]).between(1s, 2s)
    == visitor([Sample(1s, 0.333333, -0.333333), Sample(2s, 0.666667, -0.666667)])
  expect robot([Sample(0s, 0.000001, 0.000002), Sample(2s, 0.000002, 0.000003)]).between(1s, 1s)
    == visitor([Sample(1s, 0.000002, 0.000002)])
  expect robot([Sample(0s, -0.000001, 0, 0.000001), Sample(2s, -0.000002, -0.000001, 0.000004)])
      .between(1s, 1s)
    == visitor([Sample(1s, -0.000002, 0, 0.000002)])
}

test "rounding adds up if a part is cut again, but not if each cut is from the whole track" {
  whole = robot([Sample(0s, 0, 0), Sample(600s, 60.015, 0)])
  var part = whole
  for step in 1..=200 { part = part.between(step * 10ms, 600s) }
  expect part.samples[0] == Sample(2s, 0.2, 0)
  expect whole.between(2s, 600s).samples[0] == Sample(2s, 0.20005, 0)
}

test "a cut while the thing is parked gets a sample where it stands, and is never in a gap" {
  expect east().between(20s, 30s) == robot([Sample(20s, 5, 0)], before: :absent)
  expect east().between(-30s, -20s) == robot([Sample(-20s, -5, 0)], after: :absent)
  expect two_gaps().between(1m, 2m) == robot([Sample(1m, 100, 0)], 5s, before: :absent)
  expect two_gaps().between(-2m, -1m) == robot([Sample(-1m, 100, 0)], 5s, after: :absent)
}

test "a span is refused if the thing is absent for all of it" {
  track = east(:absent, :absent)
  expect track.between(10s, 30s) == visitor([Sample(10s, 5, 0)])
  expect track.between(10.000001s, 30s) fails :absent
  expect track.between(-30s, 0s) == visitor([Sample(0s, -5, 0)])
  expect track.between(-30s, -1us) fails :absent
}

test "a backward span is refused for any track" {
  track = each(east(), east(:absent, :absent), visitor([Sample(1m, 0, 0)]), two_gaps())
  expect track.between(5s, 4s) fails :backward
}

test "a cut is exact at the limits of time and space" {
  most = (1 << 60) * 1us
  track = robot([Sample(-most, -1_000_000_000_000, 0), Sample(most, 1_000_000_000_000, 0)])
  expect track.between(0s, most / 2)
    == visitor([Sample(0s, 0, 0), Sample(most / 2, 500_000_000_000, 0)])
  expect track.between(-most, most) == track
  expect track.between(most - 1us, most - 1us)
    == visitor([Sample(most - 1us, 999_999_999_999.999999, 0)])
}

test "a cut inside a gap is refused, however much of the gap is left" {
  (start, end) = each(
    (2.000001s, 14s),
    (11.999999s, 14s),
    (0s, 2.000001s),
    (0s, 11.999999s),
    (6s, 8s),
    (7s, 7s),
    (7s, 15s),
  )

  expect two_gaps().between(start, end) fails :in_gap(2s, 12s)
  expect two_gaps().between(13s, 15s) fails :in_gap(14s, 20s)
}

test "a cut may be at either end of a gap, and a gap in the span stays unknown" {
  part = two_gaps().between(2s, 12s)
  expect compare(part, north()).unknown == [Span { start: 2s, end: 12s }]
  expect not is_clear(part, north())
  expect is_clear(two_gaps().between(12s, 14s), north())
  expect is_clear(two_gaps().between(1s, 2s), north())
}

test "a part that waits is parked before its start, but only if that's cut" {
  track = east(:absent, :absent)
  expect track.between(2s, 7s, waits: true)
    == robot([Sample(2s, -3, 0), Sample(7s, 2, 0)], after: :absent)
  expect track.between(0s, 20s, waits: true) == track
  expect east().between(0s, 20s, waits: false) == east()
  expect east().between(5s, 20s, waits: true) == robot([Sample(5s, 0, 0), Sample(10s, 5, 0)])
  expect east().between(20s, 30s, waits: true) == robot([Sample(20s, 5, 0)])
}

test "a part that waits is cut again like any track that's parked" {
  waiting = east().between(5s, 20s, waits: true)
  expect waiting.between(5s, 20s) == waiting
  expect waiting.before == :parked and waiting.after == :parked
  expect waiting.between(6s, 20s) == robot([Sample(6s, 1, 0), Sample(10s, 5, 0)], before: :absent)
  expect waiting.between(1s, 2s) == robot([Sample(2s, 0, 0)], after: :absent)
}

test "a part can't wait inside a gap" {
  track = robot([Sample(0s, 0, 0), Sample(10s, 1, 0), Sample(11s, 1, 0)], max_gap: 1s)
  expect track.between(5s, 11s, waits: true) fails :in_gap(0s, 10s)
}

test "each failure to cut explains itself" {
  expect "{CutError.backward}" == "the span's start is after its end"
  expect "{CutError.absent}" == "the thing is absent for the whole span"
  expect "{CutError.in_gap(2s, 12s)}" == "a track can't be cut inside its gap from 2s to 12s"
}
