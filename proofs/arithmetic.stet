// General lemmas about whole numbers and fractions.

import ../meaning { Fraction }

pub proof fn is_transitive(low: Fraction, middle: Fraction, high: Fraction) {
  claim if low.is_at_most(middle) and middle.is_at_most(high) { low.is_at_most(high) }
}

pub proof fn scaled_square(n: Int, scale: Int) {
  require scale >= 0
  claim n * n * scale >= 0
  claim if n != 0 and scale > 0 { n * n * scale > 0 }
}

pub proof fn squaring_keeps_order(low: Int, high: Int) {
  require 0 <= low < high
  claim low * low < high * high
}

pub proof fn squaring_keeps_limit(n: Int, limit: Int) {
  require -limit <= n <= limit
  claim n * n <= limit * limit
}

pub proof fn scaling_keeps_order(low: Int, high: Int, scale: Int) {
  require low <= high, scale >= 0
  claim low * scale <= high * scale
}

// A weighted mean of two numbers keeps any limit that both of them keep.
pub proof fn mean_is_between(from: Int, to: Int, done: Int, whole: Int, low: Int, high: Int) {
  require 0 <= done <= whole
  claim if low <= from and low <= to { low * whole <= from * (whole - done) + to * done }
  claim if from <= high and to <= high { from * (whole - done) + to * done <= high * whole }
}
