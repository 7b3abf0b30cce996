import nearmiss {
  BackwardRange, Block, Chart, Coordinate, Length, Presence, Sample, Track, Window, chart_delays,
}
import ./fixtures { distant, east, endless, north, robot, too_close, unknown, visitor, window }

// It's out of touch from 2s to 12s.
fn one_gap() -> Track { distant([2s, 12s]) }

test "a crossing has a window on each side" {
  expect chart_delays(north(), [east()], -10s, 10s) == Chart {
    windows: [window(-10s, -1.414214s), window(1.414214s, 10s)],
    blocks: [too_close(0, -1.414213s, 1.414213s)],
  }
}

test "a window between two tracks can shrink to one delay, and their blocks are never joined" {
  (delay, first, last, windows) = each<(Duration, Duration, Duration, List<Window>)>(
    (2.9s, 1.485787s, 4.314213s, [window(1.414214s, 1.485786s), window(4.314214s, 10s)]),
    (2.828428s, 1.414215s, 4.242641s, [window(1.414214s, 1.414214s), window(4.242642s, 10s)]),
    (2.828427s, 1.414214s, 4.24264s, [window(4.242641s, 10s)]),
  )

  expect chart_delays(north(), [east().delayed(delay), east()], 0s, 10s)
    == Chart { windows, blocks: [too_close(1, 0s, 1.414213s), too_close(0, first, last)] }
}

test "a touch at one instant blocks one delay" {
  flash = visitor([Sample(0s, 0, 1)])
  expect chart_delays(flash, [east()], 0s, 10s) == Chart {
    windows: [window(0s, 4.999999s), window(5.000001s, 10s)],
    blocks: [too_close(0, 5s, 5s)],
  }
}

test "height counts, and so does each radius" {
  lift = Track.new([Sample(0s, 0, 0, -5), Sample(10s, 0, 0, 5)], 0, none, :parked, :parked)
  wide = Track.new(east().samples, 2, none, :parked, :parked)
  expect chart_delays(lift, [wide], 0s, 10s)
    == Chart { windows: [window(2.828428s, 10s)], blocks: [too_close(0, 0s, 2.828427s)] }
}

test "a gap blocks the delays that overlap it, however far away it is" {
  expect chart_delays(north(:absent, :absent), [one_gap()], -10s, 20s) == Chart {
    windows: [window(-10s, -8s), window(12s, 20s)],
    blocks: [unknown(0, -7.999999s, 11.999999s)],
  }
}

test "one track can block a delay for both reasons" {
  patchy = robot(east().samples + [Sample(30s, 5, 0)], max_gap: 10s)
  expect chart_delays(north(:absent, :absent), [patchy], 1s, 40s) == Chart {
    windows: [window(30s, 40s)],
    blocks: [too_close(0, 1s, 1.414213s), unknown(0, 1s, 29.999999s)],
  }
}

test "blocks that start together are ordered by track before reason" {
  expect chart_delays(north(:absent, :absent), [one_gap(), east(), east()], 0s, 20s).blocks
    == [unknown(0, 0s, 11.999999s), too_close(1, 0s, 1.414213s), too_close(2, 0s, 1.414213s)]
}

test "a gap blocks every later delay of a track that's parked while it waits" {
  expect chart_delays(north(:parked, :absent), [one_gap()], -10s, 20s)
    == Chart { windows: [window(-10s, -8s)], blocks: [endless(unknown(0, -7.999999s, 20s))] }
}

test "waiting won't help once the other track has parked on the route" {
  parks = robot(east().samples + [Sample(15s, 0, 0)])
  expect chart_delays(north(), [parks], 0s, 20s) == Chart {
    windows: [window(1.414214s, 8.585786s)],
    blocks: [too_close(0, 0s, 1.414213s), endless(too_close(0, 8.585787s, 20s))],
  }

  expect chart_delays(north(), [parks], 0s, 1s)
    == Chart { windows: [], blocks: [too_close(0, 0s, 1s)] }
  expect chart_delays(north(), [parks], 9s, 9s)
    == Chart { windows: [], blocks: [endless(too_close(0, 9s, 9s))] }
}

test "waiting won't help if the other track drives through the waiting place" {
  through = robot([Sample(0s, -10, -5), Sample(20s, 10, -5)])
  expect chart_delays(north(), [through], 0s, 20s)
    == Chart { windows: [window(0s, 8.585786s)], blocks: [endless(too_close(0, 8.585787s, 20s))] }

  expect chart_delays(north(before: :absent), [through], 0s, 20s) == Chart {
    windows: [window(0s, 8.585786s), window(11.000001s, 20s)],
    blocks: [too_close(0, 8.585787s, 11s)],
  }
}

test "one clear microsecond, long after the range, gives a block an end" {
  // The other track stands at the origin, but for one step aside that only matters if it's over 1.
  flash = visitor([Sample(0s, 0, 0)])
  (aside, has_no_end) = each<(Coordinate, Bool)>((1, true), (1.000001, false))
  other = robot([Sample(1h - 1us, 0, 0), Sample(1h, aside, 0), Sample(1h + 1us, 0, 0)])
  expect chart_delays(flash, [other], 0s, 1s).blocks
    == [Block { ..too_close(0, 0s, 1s), has_no_end }]
}

test "a block isn't marked if later delays are only ruled out for the other reason" {
  flash = visitor([Sample(0s, 0, 0)])
  patchy = robot([Sample(0s, 0, 0), Sample(10s, 0, 0)], max_gap: 5s)
  expect chart_delays(flash, [patchy], -1s, 0s).blocks == [too_close(0, -1s, 0s)]
  expect chart_delays(flash, [patchy], 1s, 2s).blocks == [unknown(0, 1s, 2s)]
}

test "the limit on times plays no part in a mark" {
  // The other track leaves, or stays, at a time that no allowed delay could reach.
  most = (1 << 60) * 1us
  flash = visitor([Sample(-most, 0, 0)])
  (after, has_no_end) = each((Presence.parked, true), (Presence.absent, false))
  other = robot([Sample(-most, 0, 0), Sample(most, 0, 0)], after: after)
  expect chart_delays(flash, [other], 0s, most).blocks
    == [Block { ..too_close(0, 0s, most), has_no_end }]
}

test "with no other tracks, the whole range is one window" {
  expect chart_delays(north(), [], 0s, 10s) == Chart { windows: [window(0s, 10s)], blocks: [] }
  expect chart_delays(north(), [], 4s, 4s) == Chart { windows: [window(4s, 4s)], blocks: [] }
}

test "a backward range is refused, even if it's also out of range" {
  expect chart_delays(north(), [], 5s, 4s) fails BackwardRange { earliest: 5s, latest: 4s }
  expect chart_delays(north(), [], (1 << 60) * 1us, 4s) fails BackwardRange { .. }
  expect "{BackwardRange { earliest: 5s, latest: 4s }}"
    == "the earliest delay, 5s, is after the latest, 4s"
}

test "a range is refused if either end would move a sample out of range" {
  most = (1 << 60) * 1us - 10s
  expect chart_delays(north(), [], 0s, most).windows == [window(0s, most)]
  expect chart_delays(north(), [], 0s, most + 1us) fails :time_out_of_range(1)

  early = north().delayed(-10s)
  expect chart_delays(early, [], -most, 0s).windows == [window(-most, 0s)]
  expect chart_delays(early, [], -most - 1us, 0s) fails :time_out_of_range(0)
}

test "a range is refused even though its earlier delays are clear" {
  expect chart_delays(north(), [east()], 2s, (1 << 60) * 1us) fails :time_out_of_range(1)
}

// Goes 100 m and back every 20 s, through the origin.
fn shuttle(samples: Size, is_northward: Bool) -> Track {
  robot(List.filled_by(samples, step => {
    place: Coordinate = Length.units((50 - (step % 20 - 10).abs() * 10) * 1_000_000)
    if is_northward { Sample(step * 1s, 0, place) } else { Sample(step * 1s, place, 0) }
  }))
}

// Looking at each of the 100 million crossings at later delays would take far too long.
test "long routes are marked quickly, whether or not there's a later opening" {
  // The other track finishes at the crossing, just as this one last passes it, or 1000s later.
  (samples, has_no_end) = each((100_006, true), (101_006, false))
  chart = chart_delays(shuttle(100_011, true), [shuttle(samples, false)], 0s, 0s)
  expect chart.blocks == [Block { ..too_close(0, 0s, 0s), has_no_end }]
}

// Laps the machine every 4 s. The two are long enough for the search to group their legs by place.
fn laps() -> List<Sample> {
  corners: [(Coordinate, Coordinate)] = [(9, 0), (0, 9), (-9, 0), (0, -9)]
  List.filled_by(1030, i => Sample(i * 1s, corners[i % 4].0, corners[i % 4].1))
}

fn machine() -> Track { visitor(List.filled_by(1000, i => Sample(i * 1s, 0, 0))) }

test "one touch in hundreds of laps round a machine is found, wherever it is" (lap: u8) {
  var samples = laps()
  visit = 4 * Int(lap) + 1
  samples[visit] = Sample(visit * 1s, 1, 0)
  samples[visit + 1] = Sample((visit + 1) * 1s, 9, 0)
  cart = visitor(samples)

  // The cart drives straight up to the machine and back, so they touch for one instant.
  touch = visit * 1s
  expect chart_delays(cart, [machine()], -1h, 1h).blocks == [too_close(0, -touch, 999s - touch)]
  expect chart_delays(machine(), [cart], -1h, 1h).blocks == [too_close(0, touch - 999s, touch)]
}

test "one missing sample in hundreds of laps is a gap, or else a line through the machine" {
  samples = laps().filter(sample => sample.time != 501s)
  expect chart_delays(visitor(samples, max_gap: 1s), [machine()], -1h, 1h).blocks
    == [unknown(0, -501.999999s, 498.999999s)]
  expect chart_delays(visitor(samples), [machine()], -1h, 1h).blocks
    == [too_close(0, -501.111111s, 498.111111s)]
}
