import ./tracks { Presence, Sample }

// It has a gap between any two ticks that are more than 5 apart.
fn seen_at(ticks: [Int], before: Presence = :absent, after: Presence = :absent) -> Track {
  Track.new(ticks.map(tick => Sample(tick * 1us, 0, 0)), 1, max_gap: 5us, before, after)
}

fn unknown(track: Track, other: Track) -> List<(Int, Int)> {
  runs = unknown_delays(track, other, Run { first: -99, last: 99 })
  runs.list.map(run => (Int(run.first), Int(run.last)))
}

test "a gap counts whichever track has it, unless the other is only there at its ends" {
  expect unknown(seen_at([0, 2]), seen_at([10, 20])) == [(9, 19)]
  expect unknown(seen_at([10, 20]), seen_at([0, 2])) == [(-19, -9)]
  expect unknown(seen_at([0, 2]), seen_at([10, 15])) == []
}

test "only a thing that's there for an instant fits between two gaps" {
  expect unknown(seen_at([0]), seen_at([10, 20, 30])) == [(11, 19), (21, 29)]
  expect unknown(seen_at([0, 1]), seen_at([10, 20, 30])) == [(10, 29)]
}

test "a parked thing is present for any length of time" {
  expect unknown(seen_at([0], before: :parked), seen_at([10, 20])) == [(11, 99)]
  expect unknown(seen_at([0], after: :parked), seen_at([10, 20])) == [(-99, 19)]
  expect unknown(seen_at([10, 20]), seen_at([0], after: :parked)) == [(-19, 99)]
}

test "a gap of one microsecond has no whole delay inside it" {
  brief = Track.new([Sample(0us, 0, 0), Sample(1us, 0, 0)], 1, max_gap: 0s)
  expect unknown(seen_at([0]), brief) == []
  expect unknown(seen_at([0, 1]), brief) == [(0, 0)]
}
