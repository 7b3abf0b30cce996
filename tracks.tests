test "a track needs samples in strict order of time" {
  expect Track.new([], 1, none) fails :no_samples
  expect Track.new([Sample(1s, 0, 0), Sample(0s, 0, 0)], 1, none) fails :out_of_order(1)

  repeated: List<Sample> = [Sample(0s, 0, 0), Sample(1s, 0, 0), Sample(1s, 5, 0)]
  expect Track.new(repeated, 1, none) fails :out_of_order(2)
  expect Track.new([Sample(-1s, 0, 0)], 0, none) succeeds
}

test "the gap limit can be zero, but not negative" {
  expect Track.new([Sample(0s, 0, 0)], 1, max_gap: 0s) succeeds
  expect Track.new([Sample(0s, 0, 0)], 1, max_gap: -1us) fails :negative_max_gap
}

test "having no samples is named before a negative gap limit, and that before disorder" {
  expect Track.new([], 0.5, max_gap: -1s) fails :no_samples
  expect Track.new([Sample(1s, 0, 0), Sample(0s, 0, 0)], 0.5, max_gap: -1s) fails :negative_max_gap
}

test "each failure explains itself" {
  expect "{TrackError.no_samples}" == "a track needs at least one sample"
  expect "{TrackError.negative_max_gap}" == "max_gap can't be negative"
  expect "{TrackError.out_of_order(2)}"
    == "the sample at index 2 isn't later than the one before it"
  expect "{TrackError.time_out_of_range(0)}"
    == "the delayed time at index 0 doesn't fit in a Duration"
}

test "floats are rounded to the nearest step" {
  expect Sample.from_floats(0.1 + 0.2, 1.0 / 3.0, -2.0 / 3.0, 7.0)
    == Sample(300ms, 0.333333, -0.666667, 7)
}

test "a float that's an exact tie goes to the even step" {
  expect Sample.from_floats(1.0 / 128.0, 3.0 / 128.0, -1.0 / 128.0, -3.0 / 128.0)
    == Sample(7812us, 0.023438, -0.007812, -0.023438)
}

test "a float that doesn't fit is refused" {
  bad = each(0.0 / 0.0, F64.infinity(), -F64.infinity(), 2e12, -1e300)
  expect Sample.from_floats(bad, 0.0, 0.0) is none
  expect Sample.from_floats(0.0, bad, 0.0) is none
  expect Sample.from_floats(0.0, 0.0, bad) is none
  expect Sample.from_floats(0.0, 0.0, 0.0, bad) is none
}

test "a delay changes only the times" {
  track = Track.new([Sample(0s, 1, 2, 3), Sample(2s, 4, 5, 6)], 0.5, 3s, before: :parked)
  later = Track.new([Sample(1s, 1, 2, 3), Sample(3s, 4, 5, 6)], 0.5, 3s, before: :parked)
  expect track.delayed(1s) == later
  expect later.delayed(-1s) == track
}

test "a delay past the end of time is refused" {
  track = Track.new([Sample(0s, 0, 0), Sample(1us, 1, 0)], 1, none)
  expect track.delayed((1 << 60) * 1us) fails :time_out_of_range(1)
}

test "a refused delay names the first sample that doesn't fit" {
  track = Track.new([-2s, -1s, 0s, 1s, 2s].map(time => Sample(time, 0, 0)), 1, none)
  limit = (1 << 60) * 1us
  expect track.delayed(limit - 2s) succeeds
  expect track.delayed(limit - 1s) fails :time_out_of_range(4)
  expect track.delayed(limit) fails :time_out_of_range(3)
  expect track.delayed(2s - limit) succeeds
  expect track.delayed(-limit) fails :time_out_of_range(0)
}
