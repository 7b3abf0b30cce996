import ./tracks { Presence, Sample }

fn track(seconds: [Int], before: Presence = :absent, after: Presence = :absent) -> Track {
  Track.new(seconds.map(second => Sample(second * 1s, 0, 0)), 1, none, before, after)
}

// Delayed by 10s, the route has samples at 10s, 20s, 30s, 40s and 50s.
fn kept(other: Track) -> List<Int> {
  route = track([0, 10, 20, 30, 40])
  delayed_beside(route, 10s, other).samples.map(sample => sample.time.seconds())
}

test "the samples that overlap are kept, with the nearest on each side" {
  expect kept(track([25, 35])) == [20, 30, 40]
  expect kept(track([20, 30])) == [20, 30, 40]
  expect kept(track([25])) == [20, 30]
}

test "one sample is kept if none overlaps, since the thing may be parked there" {
  expect kept(track([0, 5])) == [10]
  expect kept(track([60, 70])) == [50]
}

test "nothing is left out where the other thing is parked" {
  expect kept(track([35], before: :parked)) == [10, 20, 30, 40]
  expect kept(track([35], after: :parked)) == [30, 40, 50]
}
