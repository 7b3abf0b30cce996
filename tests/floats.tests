// Tries the README's advice on numbers that arrive as floats.

import nearmiss { Length, Radius }

fn radius(r: F64) -> Radius? { Radius.of(try Length.from_float(r, :ceiling)) }

test "a radius from a float is rounded up, and one that's out of range is refused" {
  expect radius(1.0 / 3.0) == 0.333334
  expect radius(each(-0.5, 2e12, 0.0 / 0.0)) is none
}
