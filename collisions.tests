import ./tracks { Coordinate, Length, Presence, Sample }

// Goes through these places on the x axis, one each second.
fn along_x(places: [Int], y: Coordinate = 0, ends: Presence = :absent) -> Track {
  samples = List.filled_by(places.size, i => Sample(i * 1s, Length.units(places[i] * 1_000_000), y))
  Track.new(samples, 0.5, none, before: ends, after: ends)
}

fn too_close(track: Track, other: Track) -> List<(Duration, Duration)> {
  runs = too_close_delays(track, other, Run { first: -60_000_000, last: 60_000_000 })
  runs.list.map(run => (run.first * 1us, run.last * 1us))
}

test "one run covers all the legs that meet in turn" {
  out = along_x([0, 1, 2, 3, 4, 5, 6])
  expect too_close(out, out) == [(-1s, 1s)]
  expect too_close(out, along_x([6, 5, 4, 3, 2, 1, 0])) == [(-6s, 6s)]
}

test "each time that the other track passes gives a run" {
  shuttle = along_x([-4, 0, 4, 0, -4, 0, 4])
  expect too_close(along_x([0]), shuttle) == [(0.75s, 1.25s), (2.75s, 3.25s), (4.75s, 5.25s)]
  expect too_close(shuttle, along_x([0])) == [(-5.25s, -4.75s), (-3.25s, -2.75s), (-1.25s, -0.75s)]
}

test "a lane that just touches isn't dropped as far away" {
  expect too_close(along_x([0, 1, 2]), along_x([0, 1, 2], y: 1)) == [(0s, 0s)]
  expect too_close(along_x([0, 1, 2]), along_x([0, 1, 2], y: 1.000001)) == []
}

test "a parked thing is met until the end of the range" {
  expect too_close(along_x([0, 4], ends: :parked), along_x([0])) == [(-0.25s, 60s)]
  expect too_close(along_x([0, 4], ends: :parked), along_x([4])) == [(-60s, -0.75s)]
}
