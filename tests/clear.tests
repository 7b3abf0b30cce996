import nearmiss { Length, Sample, Track, is_clear }
import ./fixtures { path, post }

test "paths that cross between samples aren't clear" {
  east = path(0, [Sample(0s, -5, 0), Sample(10s, 5, 0)])
  north = path(0, [Sample(0s, 0, -5), Sample(10s, 0, 5)])
  expect not is_clear(east, north)
  expect is_clear(east, north.delayed(1us))
}

test "touching isn't clear, and a millionth more is" {
  expect not is_clear(post(0.1), path(0.2, [Sample(0s, -1, 0.3), Sample(7s, 2, 0.3)]))
  expect is_clear(post(0.1), path(0.2, [Sample(0s, -1, 0.300001), Sample(7s, 2, 0.300001)]))
}

test "height counts" {
  expect is_clear(post(1), path(1, [Sample(0s, -5, 0, 3), Sample(1s, 5, 0, 3)]))
  expect not is_clear(post(1), path(1, [Sample(0s, 0, 0, 3), Sample(1s, 0, 0, -3)]))
}

test "a meeting between two microseconds is found" {
  expect not is_clear(post(0), path(0, [Sample(0us, -1000, 0), Sample(1us, 2000, 0)]))
}

test "motion isn't continued past its samples" {
  expect is_clear(post(1), path(1, [Sample(0s, -9, 0), Sample(1s, -3, 0)]))
  expect is_clear(post(1), path(1, [Sample(0s, 3, 0), Sample(1s, 9, 0)]))
}

test "a gap isn't clear, however far away its samples are" {
  samples: List<Sample> = [Sample(0s, 900, 0), Sample(5s, 900, 0)]
  expect is_clear(post(1), Track.new(samples, 1, max_gap: 5s))
  expect not is_clear(post(1), Track.new(samples, 1, max_gap: 5s - 1us))
}

test "a parked thing can be hit, and an absent one can't" {
  passer = path(1, [Sample(10s, -5, 0), Sample(20s, 5, 0)])
  arrives: List<Sample> = [Sample(0s, 0, 9), Sample(1s, 0, 0)]
  expect is_clear(passer, Track.new(arrives, 1, none, before: :parked))
  expect not is_clear(passer, Track.new(arrives, 1, none, after: :parked))

  leaves: List<Sample> = [Sample(30s, 0, 0), Sample(31s, 0, 9)]
  expect is_clear(passer, Track.new(leaves, 1, none, after: :parked))
  expect not is_clear(passer, Track.new(leaves, 1, none, before: :parked))
}

test "a millionth still counts at the limits of time and space" {
  far: Length = 1_000_000_000_000
  long = (1 << 60) * 1us
  diagonal = path(0, [Sample(-long, -far, -far), Sample(long, far, far)])
  expect not is_clear(diagonal, path(0, [Sample(-long, far, -far), Sample(long, -far, far)]))
  expect is_clear(diagonal, path(0, [Sample(-long, far, -far), Sample(long, -far, far, 0.000001)]))
}
