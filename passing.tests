import ./tracks { Coordinate, Presence, Sample }

fn drive(from: Sample, to: Sample, max_gap: Duration? = none, ends: Presence = :absent) -> Track {
  Track.new([from, to], 0.5, max_gap, before: ends, after: ends)
}

fn north() -> Track { drive(Sample(0s, 0, -5), Sample(10s, 0, 5), ends: :parked) }
fn east(y: Coordinate = 0) -> Track { drive(Sample(0s, -5, y), Sample(10s, 5, y)) }

// Both radii are 0.5.
fn meetings_of(first: Piece, second: Piece, earliest: Duration, latest: Duration) -> (Int, Int)? {
  delays = Run { first: earliest.micros(), last: latest.micros() }
  run = try Passing { first, second, reach: 1_000_000 }.meetings(delays)
  (Int(run.first), Int(run.last))
}

test "a piece covers the time in which its leg is known" {
  lost = drive(Sample(1us, 0, 0), Sample(9us, 0, 0), max_gap: 7us)
  (track, number, start, end) = each(
    (north(), 0, -far, 0),
    (north(), 1, 0, 10_000_000),
    (north(), 2, 10_000_000, far),
    (lost, 0, 1, 1),
    (lost, 2, 9, 9),
  )

  expect piece(track, number) == Piece { leg: track.leg(number), start, end }
}

test "a gap's piece is just its first sample" {
  lost = drive(Sample(1us, 0, 0), Sample(9us, 5, 0), max_gap: 7us)
  expect piece(lost, 1)
    == Piece { leg: Leg { from: Sample(1us, 0, 0), to: Sample(1us, 0, 0) }, start: 1, end: 1 }
}

test "crossing legs meet at the delays within √2 seconds, if those are asked about" {
  (first, second) = (piece(north(), 1), piece(east(), 1))
  expect meetings_of(first, second, -10s, 10s) == (-1_414_213, 1_414_213)
  expect meetings_of(first, second, 1s, 1.2s) == (1_000_000, 1_200_000)
  expect meetings_of(first, second, 1_414_213us, 10s) == (1_414_213, 1_414_213)
  expect meetings_of(first, second, 1_414_214us, 10s) is none
  expect meetings_of(first, second, -10s, -1_414_214us) is none
}

test "a graze is one delay, and a miss by a millionth is none" {
  expect meetings_of(piece(east(1), 1), piece(east(), 1), -7s, 9s) == (0, 0)
  expect meetings_of(piece(east(1.000001), 1), piece(east(), 1), -7s, 9s) is none
}

test "a thing that's waiting is met at every delay that keeps it there" {
  expect meetings_of(piece(north(), 0), piece(east(-5), 1), 0s, 1h) == (4_000_000, 3_600_000_000)
}
