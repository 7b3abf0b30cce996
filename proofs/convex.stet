// Lemmas to show that the squared distance between two legs is convex in the time and the delay.

import ../meaning { Fraction, Instant, Place, square, squared_between }
import ../separation { along, line_reaches, place_on, squared_on }
import ../tracks { Leg }
import ./arithmetic { is_transitive, scaled_square }
import ./places { squared_length }

spec fn count(time: Instant) -> Int { time.tick * time.parts + time.part }

// The instant that's `steps` from `early`, and `more` from `late`, in steps of any one size.
pub spec fn blend(early: Instant, late: Instant, steps: Int, more: Int) -> Instant {
  opaque

  require steps > 0, more >= 0
  claim result.parts == (steps + more) * early.parts * late.parts
  claim count(result) == more * late.parts * count(early) + steps * early.parts * count(late)

  parts = (steps + more) * early.parts * late.parts
  total = more * late.parts * count(early) + steps * early.parts * count(late)
  Instant { tick: total.floor_div(parts), part: total.floor_mod(parts), parts }
}

proof fn count_decides(time: Instant, delay: Int, start: Int, end: Int) {
  claim time.minus(delay).is_in(start, end)
    == ((start + delay) * time.parts <= count(time) <= (end + delay) * time.parts)
}

pub proof fn blend_is_between(
  early: Instant,
  late: Instant,
  steps: Int,
  more: Int,
  from: Int,
  delay: Int,
  to: Int,
  start: Int,
  end: Int,
) {
  require steps > 0, more >= 0, (steps + more) * delay == more * from + steps * to
  require early.minus(from).is_in(start, end), late.minus(to).is_in(start, end)
  claim blend(early, late, steps, more).minus(delay).is_in(start, end)

  time = blend(early, late, steps, more)
  count_decides(early, from, start, end)
  count_decides(late, to, start, end)
  count_decides(time, delay, start, end)
  (p, q) = (more * late.parts, steps * early.parts)
  prove (start + delay) * time.parts
    == p * ((start + from) * early.parts) + q * ((start + to) * late.parts)
  prove (end + delay) * time.parts
    == p * ((end + from) * early.parts) + q * ((end + to) * late.parts)
}

// The offset from the second leg to the first.
spec fn offset_on(first: Leg, second: Leg, delay: Int, time: Instant) -> Place {
  (p, q) = (place_on(first, time.minus(delay)), place_on(second, time))
  Place {
    x: p.x * second.duration() - q.x * first.duration(),
    y: p.y * second.duration() - q.y * first.duration(),
    z: p.z * second.duration() - q.z * first.duration(),
    parts: first.duration() * second.duration() * time.parts,
  }
}

proof fn offset_gives_distance(first: Leg, second: Leg, delay: Int, time: Instant) {
  claim squared_on(first, second, delay, time)
    .equals(squared_length(offset_on(first, second, delay, time)))

  cancels(
    place_on(first, time.minus(delay)),
    place_on(second, time),
    first.duration(),
    second.duration(),
    time.parts,
    offset_on(first, second, delay, time),
  )
}

proof fn cancels(p: Place, q: Place, m: Int, n: Int, parts: Int, offset: Place) {
  require p.parts == m * parts, q.parts == n * parts, offset.parts == m * n * parts
  require offset.x == p.x * n - q.x * m,
    offset.y == p.y * n - q.y * m,
    offset.z == p.z * n - q.z * m
  claim squared_between(p, q).equals(squared_length(offset))

  prove squared_between(p, q).numerator == squared_length(offset).numerator * parts * parts
  prove squared_between(p, q).denominator == squared_length(offset).denominator * parts * parts
}

// The middle place is a weighted mean of the other two.
spec fn is_blend(early: Place, middle: Place, late: Place, p: Int, q: Int) -> Bool {
  middle.x == p * early.x + q * late.x
    and middle.y == p * early.y + q * late.y
    and middle.z == p * early.z + q * late.z
    and middle.parts == p * early.parts + q * late.parts
}

proof fn place_is_linear(
  leg: Leg,
  early: Instant,
  late: Instant,
  steps: Int,
  more: Int,
  from: Int,
  delay: Int,
  to: Int,
) {
  require steps > 0, more >= 0, (steps + more) * delay == more * from + steps * to
  claim is_blend(
    place_on(leg, early.minus(from)),
    place_on(leg, blend(early, late, steps, more).minus(delay)),
    place_on(leg, late.minus(to)),
    more * late.parts,
    steps * early.parts,
  )

  time = blend(early, late, steps, more)
  (p, q) = (more * late.parts, steps * early.parts)

  // The prover finds the same for y and z by itself.
  along_is_linear(
    leg,
    leg.from.x.units,
    leg.to.x.units,
    early.minus(from),
    time.minus(delay),
    late.minus(to),
    p,
    q,
  )
}

proof fn along_is_linear(
  leg: Leg,
  from: Int,
  to: Int,
  early: Instant,
  time: Instant,
  late: Instant,
  p: Int,
  q: Int,
) {
  require count(time) == p * count(early) + q * count(late),
    time.parts == p * early.parts + q * late.parts
  claim along(leg, from, to, time)
    == p * along(leg, from, to, early) + q * along(leg, from, to, late)
}

// Its squared length is at most the same blend of the other two.
proof fn length_is_convex(
  early: Place,
  middle: Place,
  late: Place,
  p: Int,
  q: Int,
  steps: Int,
  more: Int,
  reach: Int,
) {
  require steps > 0, more >= 0, p >= 0, q > 0, is_blend(early, middle, late, p, q)
  require steps * (p * early.parts) == more * (q * late.parts)
  require squared_length(late).is_at_most(square(reach))
  claim line_reaches(squared_length(early), squared_length(middle), steps, more, reach)

  (a, b, c) = (
    squared_length(early).numerator,
    squared_length(middle).numerator,
    squared_length(late).numerator,
  )
  (e, m, l) = (early.parts, middle.parts, late.parts)
  axis_is_convex(early.x, e, late.x, l, p, q)
  axis_is_convex(early.y, e, late.y, l, p, q)
  axis_is_convex(early.z, e, late.z, l, p, q)
  prove b * e * l <= m * (p * l * a + q * e * c)
  excess_is_convex(a, b, c, e, m, l, p, q, reach * reach)
  weights_are_steps(a - reach * reach * e * e, b - reach * reach * m * m, e, m, p, steps, more)
}

proof fn axis_is_convex(x: Int, e: Int, y: Int, l: Int, p: Int, q: Int) {
  require p >= 0, q >= 0
  claim (p * x + q * y) * (p * x + q * y) * e * l
    <= (p * e + q * l) * (p * l * x * x + q * e * y * y)

  scaled_square(x * l - y * e, p * q)
}

proof fn excess_is_convex(
  a: Int,
  b: Int,
  c: Int,
  e: Int,
  m: Int,
  l: Int,
  p: Int,
  q: Int,
  limit: Int,
) {
  require e > 0, l > 0, m > 0, q > 0, m == p * e + q * l, c <= limit * l * l
  require b * e * l <= m * (p * l * a + q * e * c)
  claim (b - limit * m * m) * e <= m * p * (a - limit * e * e)

  prove m * q * e * (c - limit * l * l) <= 0
  prove ((b - limit * m * m) * e - m * p * (a - limit * e * e)) * l <= 0
}

proof fn weights_are_steps(before: Int, now: Int, e: Int, m: Int, p: Int, steps: Int, more: Int) {
  require e > 0, steps + more > 0, (steps + more) * p * e == more * m, now * e <= m * p * before
  claim (steps + more) * now * (e * e) <= more * before * (m * m)

  prove (steps + more) * e * (now * e) <= (steps + more) * e * (m * p * before)
}

pub proof fn blend_is_below_line(
  first: Leg,
  second: Leg,
  early: Instant,
  late: Instant,
  steps: Int,
  more: Int,
  from: Int,
  delay: Int,
  to: Int,
  reach: Int,
) {
  require steps > 0, more >= 0, (steps + more) * delay == more * from + steps * to
  require squared_on(first, second, to, late).is_at_most(square(reach))

  spec time = blend(early, late, steps, more)
  spec before = squared_on(first, second, from, early)
  spec now = squared_on(first, second, delay, time)
  claim line_reaches(before, now, steps, more, reach)

  (a, b, c) = (
    offset_on(first, second, from, early),
    offset_on(first, second, delay, time),
    offset_on(first, second, to, late),
  )
  offset_is_linear(first, second, early, late, steps, more, from, delay, to)
  offset_gives_distance(first, second, from, early)
  offset_gives_distance(first, second, delay, time)
  offset_gives_distance(first, second, to, late)
  is_transitive(squared_length(c), squared_on(first, second, to, late), square(reach))
  length_is_convex(a, b, c, more * late.parts, steps * early.parts, steps, more, reach)
  lower_line_reaches(squared_length(a), squared_length(b), before, now, steps, more, reach)
}

proof fn offset_is_linear(
  first: Leg,
  second: Leg,
  early: Instant,
  late: Instant,
  steps: Int,
  more: Int,
  from: Int,
  delay: Int,
  to: Int,
) {
  require steps > 0, more >= 0, (steps + more) * delay == more * from + steps * to
  claim is_blend(
    offset_on(first, second, from, early),
    offset_on(first, second, delay, blend(early, late, steps, more)),
    offset_on(first, second, to, late),
    more * late.parts,
    steps * early.parts,
  )

  place_is_linear(first, early, late, steps, more, from, delay, to)
  place_is_linear(second, early, late, steps, more, 0, 0, 0)  // The second leg isn't delayed.
}

// A line that starts no lower, and passes no higher, comes within reach at least as soon.
pub proof fn lower_line_reaches(
  before: Fraction,
  now: Fraction,
  higher: Fraction,
  lower: Fraction,
  steps: Int,
  more: Int,
  reach: Int,
) {
  require steps > 0, more >= 0, line_reaches(before, now, steps, more, reach)
  require before.is_at_most(higher), lower.is_at_most(now)
  claim line_reaches(higher, lower, steps, more, reach)

  // `line_reaches` compares two scaled excesses. The lesser can only fall, and the greater rise.
  is_transitive(
    scaled_excess(lower, steps + more, reach),
    scaled_excess(now, steps + more, reach),
    scaled_excess(before, more, reach),
  )
}

spec fn scaled_excess(squared: Fraction, times: Int, reach: Int) -> Fraction {
  Fraction {
    ..squared,
    numerator: times * (squared.numerator - reach * reach * squared.denominator),
  }
}
