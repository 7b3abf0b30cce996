import nearmiss { Sample, Track, first_clear_delay }
import ./helpers { path, post }

// These two reach the origin together, and are clear once they're over √2 seconds apart.
fn east() -> Track { path(0.5, [Sample(0s, -5, 0), Sample(10s, 5, 0)]) }
fn north() -> Track { path(0.5, [Sample(0s, 0, -5), Sample(10s, 0, 5)]) }

test "the earliest clear candidate is chosen, in any order" {
  expect first_clear_delay(north(), [east()], [0s, 1s, 2s, 3s]) == 2s
  expect first_clear_delay(north(), [east()], [3s, 1s, 2s, 2s, 0s]) == 2s
  expect first_clear_delay(north(), [east()], [2s, -1s, -2s]) == -2s
  expect first_clear_delay(north(), [east()], [1_414_213us, 1_414_214us]) == 1_414_214us
}

test "it has to be clear of every other track" {
  expect first_clear_delay(north(), [east(), east().delayed(3s)], [0s, 2s, 4s, 6s]) == 6s
  expect first_clear_delay(north(), [], [4s, 1s]) == 1s
}

test "there may be no answer" {
  expect first_clear_delay(north(), [east()], []) is none
  expect first_clear_delay(north(), [post(1)], [0s, 1m, 1h]) is none
}

test "a delay that overlaps a gap is passed over" {
  lost = Track.new([Sample(0s, 90, 0), Sample(20s, 90, 0), Sample(21s, 90, 0)], 1, max_gap: 5s)
  expect first_clear_delay(north(), [lost], [0s, 19s, 20s, 30s]) == 20s
}

test "the new track's own gap moves with it" {
  patchy = Track.new([Sample(0s, 90, 0), Sample(20s, 90, 0)], 1, max_gap: 5s)
  expect first_clear_delay(patchy, [east()], [0s, 9s, 10s]) == 10s
}

test "a parked robot can be hit while it waits to start" {
  samples: List<Sample> = [Sample(0s, 0, 0), Sample(5s, 0, 5)]
  expect first_clear_delay(Track.new(samples, 0.5, none), [east()], [5s, 8s]) == 8s

  waiting = Track.new(samples, 0.5, none, before: :parked)
  expect first_clear_delay(waiting, [east()], [5s, 8s]) is none
  expect first_clear_delay(waiting, [east()], [5s, 8s, 1s]) == 1s
}

test "a delay past the end of time is refused if it's reached" {
  endless = (1 << 60) * 1us
  expect first_clear_delay(north(), [east()], [endless, 2s]) == 2s
  expect first_clear_delay(north(), [east()], [endless, 0s]) fails :time_out_of_range(1)
}

// Visiting the whole route for each candidate would take several times the limit on a test.
test "a long route is searched quickly past a thing that's only there briefly" {
  route = path(1, List.filled_by(1_000_000, step => Sample(step * 100ms, 0, 0)))
  visitor = path(1, [Sample(1000s, 0, 0), Sample(1001s, 0, 0)])
  delays = List.filled_by(20_001, step => step * 100ms)
  expect first_clear_delay(route, [visitor], delays) == 1001.1s
}
