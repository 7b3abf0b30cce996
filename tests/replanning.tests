// Cuts tracks at the present, and asks how long a robot should wait.

import nearmiss { Approach, Chart, Encounter, Sample, chart_delays, compare, first_clear_delay }
import ./fixtures { distant, east, endless, north, post, robot, too_close, unknown, window }

test "no delay helps a robot that's hit where it waits" {
  ahead = east().between(5s, 20s, waits: true)
  other = north().delayed(1s).between(5s, 20s)
  expect first_clear_delay(ahead, [other], [0s, 1s, 2s, 3s]) is none
  expect chart_delays(ahead, [other], 0s, 20s)
    == Chart { windows: [], blocks: [endless(too_close(0, 0s, 20s))] }
}

test "a robot that waits has to leave before another reaches its cut" {
  expect chart_delays(east().between(5s, 20s, waits: true), [north().delayed(5s)], 0s, 20s)
    == Chart { windows: [window(0s, 3.585786s)], blocks: [endless(too_close(0, 3.585787s, 20s))] }
}

test "a part that doesn't wait can't be hit before it starts" {
  ahead = east().between(5s, 20s)
  expect first_clear_delay(ahead, [north().delayed(1s).between(5s, 20s)], [0s, 1s, 2s, 3s]) == 3s
  expect chart_delays(ahead, [north().delayed(5s)], 0s, 20s) == Chart {
    windows: [window(0s, 3.585786s), window(6.000001s, 20s)],
    blocks: [too_close(0, 3.585787s, 6s)],
  }
}

test "a part that waits is hit in the past too, unless the other track is cut at the same start" {
  (other, start, closest) = each(
    (north(), 4.133974s, Approach { time: 5s, distance: 0.5 }),
    (north().between(5.5s, 20s), 5.5s, Approach { time: 5.5s, distance: 0.707107 }),
  )

  report = compare(east().between(5.5s, 20s, waits: true), other)
  expect report.encounters.map(one => (one.start, one.end)) == [(start, 5.707107s)]
  expect report.closest == closest
}

test "a delay is only checked as far as the other track's cut end" {
  parks = robot(east().samples + [Sample(15s, 0, 0)])
  expect compare(north().delayed(10s), parks).closest == Approach { time: 15s, distance: 0 }
  expect first_clear_delay(north(), [parks.between(0s, 12s)], [0s, 10s]) == 10s
  expect first_clear_delay(north(), [parks.between(1s, 20s)], [0s, 10s]) is none
}

test "an old, distant gap rules out every delay for a parked robot, until it's cut off" {
  samples = [-3600s, -3598s, -3597s].map(time => Sample(time, 1000, 0))
  other = robot(samples, max_gap: 1s)
  expect chart_delays(north(), [other], 0s, 1h)
    == Chart { windows: [], blocks: [endless(unknown(0, 0s, 1h))] }

  expect chart_delays(north(), [other.between(0s, 1h)], 0s, 1h)
    == Chart { windows: [window(0s, 1h)], blocks: [] }
}

test "a part that waits too close to a post has always been too close" {
  (waits, start) = each((true, 0s), (false, 5.5s))
  closest = Approach { time: start, distance: 0.5 }
  report = compare(east().between(5.5s, 20s, waits), post(0.5))
  expect report.encounters == [Encounter { start, end: 6s, closest, has_no_start: waits }]
  expect report.closest == closest
}

test "a gap that's kept rules out every delay for a part that waits" {
  whole = distant([0s, 2s, 12s, 14s])
  expect whole.between(5s, 14s) fails :in_gap(2s, 12s)

  other = whole.between(2s, 14s)
  expect chart_delays(east().between(5s, 20s, waits: true), [other], 0s, 20s)
    == Chart { windows: [], blocks: [endless(unknown(0, 0s, 20s))] }
  expect chart_delays(east().between(5s, 20s), [other], 0s, 20s)
    == Chart { windows: [window(7s, 20s)], blocks: [unknown(0, 0s, 6.999999s)] }
}
