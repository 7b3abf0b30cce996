import nearmiss { Approach, Length, Report, Sample, Track, compare }
import ./fixtures { path, post }

test "the closest approach can fall between samples, with no encounter" {
  report = compare(post(1), path(1, [Sample(0s, -10, 3, 4), Sample(8s, 30, 3, 4)]))
  expect report.closest == Approach { time: 2s, distance: 5 }
  expect report.encounters.is_empty()
}

test "it can fall at either end of the shared time" {
  expect compare(post(1), path(1, [Sample(1s, 9, 0), Sample(2s, 3, 0)])).closest
    == Approach { time: 2s, distance: 3 }
  expect compare(post(1), path(1, [Sample(1s, 3, 0), Sample(2s, 9, 0)])).closest
    == Approach { time: 1s, distance: 3 }
}

test "each encounter has its own, and a tie goes to the earliest" {
  samples: List<Sample> = [
    Sample(0s, -5, 1),
    Sample(10s, 5, 1),
    Sample(11s, 5, 0.5),
    Sample(15s, 1, 0.5),
    Sample(21s, -5, 0.5),
    Sample(31s, 5, 0.5),
  ]

  report = compare(post(1), path(1, samples))
  expect report.closest == Approach { time: 16s, distance: 0.5 }
  expect report.encounters.map(encounter => encounter.closest) == [
    Approach { time: 5s, distance: 1 },
    Approach { time: 16s, distance: 0.5 },
    Approach { time: 26s, distance: 0.5 },
  ]
}

test "a steady distance is closest when it begins" {
  still = path(1, [3s, 4s, 5s].map(time => Sample(time, 1, 0)))
  report = compare(post(1), still)
  expect report.closest == Approach { time: 3s, distance: 1 }
  expect report.encounters[0].closest == Approach { time: 3s, distance: 1 }
}

test "the time is rounded down, and the distance up" {
  report = compare(post(0), path(0, [Sample(-1s, -1, 1, 1), Sample(0s, 2, 1, 1)]))
  expect report.closest == Approach { time: -666_667us, distance: 1.414214 }
}

test "approaches are ranked before they're rounded" {
  // Both round up to 5.000001, but the second is closer.
  samples: List<Sample> = [Sample(0s, 5, 0.002), Sample(1s, 9, 0), Sample(2s, 5, 0.001)]
  expect compare(post(0), path(0, samples)).closest == Approach { time: 2s, distance: 5.000001 }
}

test "only known positions have a closest approach" {
  gappy = Track.new([Sample(0s, -9, 0), Sample(5s, 8, 0)], 1, max_gap: 2s)
  expect compare(post(1), gappy).closest == Approach { time: 5s, distance: 8 }
  expect compare(path(1, [Sample(1s, 0, 0), Sample(4s, 0, 0)]), gappy).closest is none
  expect compare(path(1, [Sample(6s, 0, 0)]), gappy)
    == Report { closest: none, encounters: [], unknown: [] }
}

test "the farthest corners have a distance" {
  far: Length = 1_000_000_000_000
  report =
    compare(path(far, [Sample(0s, far, far, far)]), path(far, [Sample(0s, -far, -far, -far)]))
  expect report.closest == Approach { time: 0s, distance: 3_464_101_615_137.754588 }
}
