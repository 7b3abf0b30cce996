import ./tracks { Presence, Sample }

fn track(ticks: [Int], max_gap: Duration? = none, ends: Presence = :absent) -> Track {
  Track.new(ticks.map(tick => Sample(tick * 1us, 0, 0)), 1, max_gap, ends, ends)
}

fn known_times(first: Track, second: Track) -> List<(Int, Int)> {
  line_up(first, second).known.map(stretch => (Int(stretch.start), Int(stretch.end)))
}

fn unknown_times(first: Track, second: Track) -> List<(Int, Int)> {
  line_up(first, second).unknown.map(span => (span.start.micros(), span.end.micros()))
}

test "shared time is divided at the samples of both tracks" {
  expect line_up(track([0, 4, 10]), track([2, 4, 7, 12])) == Timeline {
    known: [
      Stretch { start: 2, end: 4, first_leg: 1, second_leg: 1 },
      Stretch { start: 4, end: 7, first_leg: 2, second_leg: 2 },
      Stretch { start: 7, end: 10, first_leg: 2, second_leg: 3 },
      Stretch { start: 10, end: 10, first_leg: 3, second_leg: 3 },
    ],
    unknown: [],
  }
}

test "tracks may share one instant, or none" {
  expect known_times(track([0, 5]), track([5, 9])) == [(5, 5)]
  expect known_times(track([0, 5]), track([3])) == [(3, 3)]
  expect line_up(track([0, 5], 1us), track([6, 9])) == Timeline { known: [], unknown: [] }
}

test "a parked thing shares all of the other's time, whatever its gap limit" {
  expect known_times(track([4, 5], 1us, :parked), track([0, 9])) == [(0, 4), (4, 5), (5, 9), (9, 9)]
  expect known_times(track([0], 0s, :parked), track([9], 0s, :parked)) == [(0, 9), (9, 9)]
}

test "only a gap that's longer than the limit is unknown" {
  expect unknown_times(track([0, 3, 7, 10], 3us), track([0, 10])) == [(3, 7)]
}

test "a gap is reported once, however the other track divides it" {
  expect unknown_times(track([0, 9], 3us), track([0, 2, 4, 6, 9])) == [(0, 9)]
  expect unknown_times(track([0, 6, 7, 9], 3us), track([0, 3, 8, 9], 3us)) == [(0, 8)]
}

test "a sample between two gaps is known" {
  expect known_times(track([0, 5, 10], 1us), track([0, 10])) == [(0, 0), (5, 5), (10, 10)]
  expect unknown_times(track([0, 5, 10], 1us), track([0, 10])) == [(0, 5), (5, 10)]
}

test "a gap is limited to the shared time" {
  expect unknown_times(track([0, 10], 1us), track([2, 6])) == [(2, 6)]
  expect unknown_times(track([0, 10], 1us), track([3])) == [(3, 3)]
  expect unknown_times(track([0, 10], 1us), track([-5, 0])) == []
}
