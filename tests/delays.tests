import nearmiss { Sample, Track, first_clear_delay }
import ./fixtures { east, north, path, post, robot, visitor }

test "the earliest clear candidate is chosen, in any order" {
  (ours, other) = (north(:absent, :absent), east(:absent, :absent))
  expect first_clear_delay(ours, [other], [0s, 1s, 2s, 3s]) == 2s
  expect first_clear_delay(ours, [other], [3s, 1s, 2s, 2s, 0s]) == 2s
  expect first_clear_delay(ours, [other], [2s, -1s, -2s]) == -2s
  expect first_clear_delay(ours, [other], [1_414_213us, 1_414_214us]) == 1_414_214us
}

test "it has to be clear of every other track" {
  (ours, other) = (north(:absent, :absent), east(:absent, :absent))
  expect first_clear_delay(ours, [other, other.delayed(3s)], [0s, 2s, 4s, 6s]) == 6s
  expect first_clear_delay(ours, [], [4s, 1s]) == 1s
}

test "there may be no answer" {
  (ours, other) = (north(:absent, :absent), east(:absent, :absent))
  expect first_clear_delay(ours, [other], []) is none
  expect first_clear_delay(ours, [post(1)], [0s, 1m, 1h]) is none
}

test "a delay that overlaps a gap is passed over" {
  ours = north(:absent, :absent)
  patchy = Track.new([Sample(0s, 90, 0), Sample(20s, 90, 0), Sample(21s, 90, 0)], 1, max_gap: 5s)
  expect first_clear_delay(ours, [patchy], [0s, 19s, 20s, 30s]) == 20s
}

test "the new track's own gap moves with it" {
  other = east(:absent, :absent)
  patchy = Track.new([Sample(0s, 90, 0), Sample(20s, 90, 0)], 1, max_gap: 5s)
  expect first_clear_delay(patchy, [other], [0s, 9s, 10s]) == 10s
}

test "a parked robot can be hit while it waits to start" {
  other = east(:absent, :absent)
  samples: List<Sample> = [Sample(0s, 0, 0), Sample(5s, 0, 5)]
  expect first_clear_delay(Track.new(samples, 0.5, none), [other], [5s, 8s]) == 8s

  waiting = Track.new(samples, 0.5, none, before: :parked)
  expect first_clear_delay(waiting, [other], [5s, 8s]) is none
  expect first_clear_delay(waiting, [other], [5s, 8s, 1s]) == 1s
}

test "a delay past the end of time is refused if it's reached" {
  (ours, other) = (north(:absent, :absent), east(:absent, :absent))
  endless = (1 << 60) * 1us
  expect first_clear_delay(ours, [other], [endless, 2s]) == 2s
  expect first_clear_delay(ours, [other], [endless, 0s]) fails :time_out_of_range(1)
}

test "the longest delay is checked against a track at either end of time" {
  most = (1 << 60) * 1us
  ours = visitor([Sample(-most, 0, 0), Sample(0s, 0, 0)])
  expect first_clear_delay(ours, [visitor([Sample(-most, 0, 0)])], [0s, most]) == most
  expect first_clear_delay(ours, [robot([Sample(most, 0, 0)], after: :absent)], [0s, most]) is none
}

// Visiting the whole route for each candidate would take several times the limit on a test.
test "a long route is searched quickly past a thing that's only there briefly" {
  route = path(1, List.filled_by(1_000_000, step => Sample(step * 100ms, 0, 0)))
  brief = path(1, [Sample(1000s, 0, 0), Sample(1001s, 0, 0)])
  delays = List.filled_by(20_001, step => step * 100ms)
  expect first_clear_delay(route, [brief], delays) == 1001.1s
}
