import nearmiss { Approach, Encounter, Length, Report, Sample, Span, Track, compare }
import ./fixtures { path, post }

fn times(report: Report) -> List<(Duration, Duration)> {
  report.encounters.map(encounter => (encounter.start, encounter.end))
}

test "an encounter between samples has exact times, in either order" {
  east = path(1, [Sample(0s, -10, 0), Sample(10s, 10, 0)])
  west = path(4, [Sample(0s, 10, 3), Sample(10s, -10, 3)])
  expect times(compare(east, west)) == [(4s, 6s)]
  expect compare(west, east) == compare(east, west)
}

test "an encounter that spans many samples is reported once" {
  samples = List.filled_by(
    21,
    step => Sample.from_floats(F64(step), F64(step - 10), 0.0) else panic("it's in range"),
  )

  expect times(compare(post(3), path(0.5, samples))) == [(6.5s, 13.5s)]
}

test "leaving and coming back makes two encounters" {
  shuttle = path(1, [Sample(0s, 0, 0), Sample(4s, 4, 0), Sample(8s, 0, 0)])
  expect times(compare(post(1), shuttle)) == [(0s, 2s), (6s, 8s)]
  expect times(compare(post(3), shuttle)) == [(0s, 8s)]
}

test "times are rounded outward" {
  // They're within 1 of each other from 2/3 s to 4/3 s.
  passer = path(0, [Sample(0s, -3, 0), Sample(2s, 3, 0)])
  expect times(compare(post(1), passer)) == [(666_666us, 1_333_334us)]
  expect times(compare(post(1), passer.delayed(-2s))) == [(-1_333_334us, -666_666us)]
}

test "a graze is an encounter of one instant" {
  expect times(compare(post(1), path(1, [Sample(0s, -3, 2), Sample(6s, 3, 2)]))) == [(3s, 3s)]

  bounce = path(1, [Sample(0s, 5, 0), Sample(1s, 2, 0), Sample(2s, 5, 0)])
  expect times(compare(post(1), bounce)) == [(1s, 1s)]
}

test "things that touch while they move together have one long encounter" {
  left = path(1, [Sample(0s, 0, 0), Sample(9s, 1, 0)])
  right = path(1, [Sample(0s, 0, 2), Sample(4.5s, 0.5, 2), Sample(9s, 1, 2)])
  expect times(compare(left, right)) == [(0s, 9s)]
}

test "encounters that touch once they're rounded are joined" {
  twitch = path(0, [Sample(0us, 0, 0), Sample(1us, 9, 0), Sample(2us, 0, 0)])
  expect times(compare(post(1), twitch)) == [(0us, 2us)]
}

test "an encounter of two parked things stops at the outermost sample of either" {
  arrives = Track.new([Sample(0s, 10, 0), Sample(10s, 0, 0)], 1, none, after: :parked)
  expect times(compare(arrives, post(1))) == [(8s, 10s)]
  expect times(compare(arrives, post(1).delayed(1m))) == [(8s, 1m)]
  expect compare(arrives, post(1).delayed(1m)).closest == Approach { time: 10s, distance: 0 }

  leaves = Track.new([Sample(0s, 0, 0), Sample(10s, 10, 0)], 1, none, before: :parked)
  expect times(compare(leaves, post(1))) == [(0s, 2s)]
  expect times(compare(leaves, post(1).delayed(-1m))) == [(-1m, 2s)]
  expect compare(leaves, post(1).delayed(-1m)).closest == Approach { time: -1m, distance: 0 }
}

test "only the mark tells parking in reach from leaving in the last microsecond" {
  stays = Track.new([Sample(0s, -10, 0), Sample(4s, 2, 0)], 1, none, after: :parked)
  leaves = Track.new([Sample(0s, -10, 0), Sample(4s, 2.000001, 0)], 1, none, after: :parked)
  expect times(compare(stays, post(1))) == [(2.666666s, 4s)]

  unmarked = compare(leaves, post(1))
  expect not unmarked.encounters[0].has_no_end
  marked = unmarked.encounters.map(encounter => Encounter { ..encounter, has_no_end: true })
  expect compare(stays, post(1)) == Report { ..unmarked, encounters: marked }
}

test "a gap is unknown, and breaks an encounter" {
  samples = [0s, 1s, 5s, 9s, 10s].map(time => Sample(time, 0, 0))
  report = compare(post(1), Track.new(samples, 1, max_gap: 2s))
  expect times(report) == [(0s, 1s), (5s, 5s), (9s, 10s)]
  expect report.unknown == [Span { start: 1s, end: 5s }, Span { start: 5s, end: 9s }]
}

test "no encounter is guessed from the line across a gap" {
  report = compare(post(1), Track.new([Sample(0s, -9, 0), Sample(5s, 9, 0)], 1, max_gap: 2s))
  expect times(report) == []
  expect report.unknown == [Span { start: 0s, end: 5s }]
}

test "times are exact at the limits of every range" {
  far: Length = 1_000_000_000_000
  long = (1 << 60) * 1us
  east = path(far, [Sample(-long, -far, far, -far), Sample(long, far, far, -far)])
  west = path(0, [Sample(-long, far, far, -far), Sample(long, -far, far, -far)])
  expect times(compare(east, west)) == [(-long / 2, long / 2)]
  expect compare(east, west).closest == Approach { time: 0s, distance: 0 }
  expect times(compare(east, east)) == [(-long, long)]
}
