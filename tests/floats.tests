// Tries the README's advice on numbers that arrive as floats.

import nearmiss { Length, Radius, Sample, Track, compare }
import ./fixtures { post }

fn radius(r: F64) -> Radius? { Radius.of(try Length.from_float(r, :ceiling)) }

test "a radius from a float is rounded up, and one that's out of range is refused" {
  expect radius(1.0 / 3.0) == 0.333334
  expect radius(each(-0.5, 2e12, 0.0 / 0.0)) is none
}

test "rounded frame times need a microsecond to spare in the gap limit" {
  frames = List.filled_by(301, frame => {
    Sample.from_floats(F64(frame) / 30.0, 50.0, 0.0) else panic("it's in range")
  })

  step = Duration.from_float_seconds(1.0 / 30.0) else panic("it's in range")
  expect compare(post(1), Track.new(frames, 1, max_gap: step)).unknown.size == 100
  expect compare(post(1), Track.new(frames, 1, max_gap: step + 1us)).unknown.is_empty()
}
