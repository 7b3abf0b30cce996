part of separation

spec fn base_of(
  first: Leg,
  from: Int,
  to: Int,
  second: Leg,
  other_from: Int,
  other_to: Int,
) -> Int {
  (from * first.duration() - (to - from) * first.from.time.micros()) * second.duration()
    - (other_from * second.duration() - (other_to - other_from) * second.from.time.micros())
      * first.duration()
}

spec fn rate_of(
  first: Leg,
  from: Int,
  to: Int,
  second: Leg,
  other_from: Int,
  other_to: Int,
) -> Int {
  (to - from) * second.duration() - (other_to - other_from) * first.duration()
}

spec fn bases(p: Leg, q: Leg, delay: Int) -> Place {
  Place {
    x: base_of(p, p.from.x.units, p.to.x.units, q, q.from.x.units, q.to.x.units)
      - (p.to.x.units - p.from.x.units) * delay * q.duration(),
    y: base_of(p, p.from.y.units, p.to.y.units, q, q.from.y.units, q.to.y.units)
      - (p.to.y.units - p.from.y.units) * delay * q.duration(),
    z: base_of(p, p.from.z.units, p.to.z.units, q, q.from.z.units, q.to.z.units)
      - (p.to.z.units - p.from.z.units) * delay * q.duration(),
    parts: 1,
  }
}

spec fn rates(p: Leg, q: Leg) -> Place {
  Place {
    x: rate_of(p, p.from.x.units, p.to.x.units, q, q.from.x.units, q.to.x.units),
    y: rate_of(p, p.from.y.units, p.to.y.units, q, q.from.y.units, q.to.y.units),
    z: rate_of(p, p.from.z.units, p.to.z.units, q, q.from.z.units, q.to.z.units),
    parts: 1,
  }
}

spec fn dot(p: Place, q: Place) -> Int { p.x * q.x + p.y * q.y + p.z * q.z }

// Squaring the offset between two legs gives the quadratic.
proof fn expands(first: Leg, second: Leg, delay: Int, apart: Separation, time: Instant) {
  spec base = bases(first, second, delay)
  spec rate = rates(first, second)
  spec durations = first.duration() * second.duration()

  require apart.a.value() == dot(rate, rate), apart.b.value() == dot(base, rate)
  require apart.c.value() == dot(base, base), apart.scale.value() == durations * durations

  claim apart.value(time).equals(squared_on(first, second, delay, time))

  p = place_on(first, time.minus(delay))
  q = place_on(second, time)
  n = time.tick * time.parts + time.part
  d = time.parts
  squares_expand(p, q, base, rate, durations, n, d)
  prove squared_between(p, q).numerator == apart.value(time).numerator * d * d
  prove squared_between(p, q).denominator == apart.value(time).denominator * d * d
}

// The quadratic around a tick: its value there, plus a term for the slope, plus a square.
proof fn around(apart: Separation, tick: Int, time: Instant) {
  spec step = (time.tick - tick) * time.parts + time.part
  spec here = apart.value(instant(tick))
  claim if step * apart.slope(tick) >= 0 { here.is_at_most(apart.value(time)) }
  claim if step * apart.slope(tick) >= 0
      and step != 0
      and (apart.a.value() > 0 or apart.slope(tick) != 0) {
    not apart.value(time).is_at_most(here)
  }

  claim if apart.a.value() == 0 and apart.slope(tick) == 0 { here.equals(apart.value(time)) }
  claim (step > 0) == not time.is_by(tick) and (step < 0) == not time.is_from(tick)

  d = time.parts
  rise = 2 * (step * apart.slope(tick)) * d + apart.a.value() * (step * step)
  prove apart.value(time).numerator * here.denominator
      - here.numerator * apart.value(time).denominator
    == rise * apart.scale.value()
  rise_is_positive(apart.a.value(), apart.slope(tick), step, d)
}

spec fn vertex_value(apart: Separation) -> Fraction {
  require apart.a.value() > 0

  (a, b) = (apart.a.value(), apart.b.value())
  Fraction { numerator: a * apart.c.value() - b * b, denominator: a * apart.scale.value() }
}

proof fn least_is_least(apart: Separation, start: Int, end: Int, time: Instant) {
  spec a = apart.a.value()
  spec b = apart.b.value()

  require time.is_in(start, end)

  claim if apart.slope(start) >= 0 { apart.value(instant(start)).is_at_most(apart.value(time)) }
  claim if apart.slope(end) <= 0 { apart.value(instant(end)).is_at_most(apart.value(time)) }
  claim if a > 0 { vertex_value(apart).is_at_most(apart.value(time)) }

  // No earlier microsecond ties with it.
  claim if apart.slope(start) < 0 and apart.slope(end) <= 0 and time.tick < end {
    not apart.value(time).is_at_most(apart.value(instant(end)))
  }

  claim if a > 0 and apart.slope(time.tick + 1) <= 0 {
    not apart.value(time).is_at_most(vertex_value(apart))
  }

  around(apart, start, time)
  around(apart, end, time)
  n = time.tick * time.parts + time.part
  d = time.parts
  prove apart.value(time).numerator * (a * apart.scale.value())
      - (a * apart.c.value() - b * b) * apart.value(time).denominator
    == (a * n + b * d) * (a * n + b * d) * apart.scale.value()
  scaled_square(a * n + b * d, apart.scale.value())
  if a > 0 and apart.slope(time.tick + 1) <= 0 { prove a * n + b * d < 0 }
}

proof fn slope_rises(apart: Separation, earlier: Int, later: Int) {
  claim if earlier <= later { apart.slope(earlier) <= apart.slope(later) }
}

proof fn far_before_entry(apart: Separation, reach: Int, start: Int, entry: Int, time: Instant) {
  claim if not apart.value(instant(start)).is_at_most(square(reach))
      and apart.slope(entry) <= 0
      and square(reach).is_at_most(apart.value(instant(entry)))
      and apart.value(time).is_at_most(square(reach)) {
    time.is_from(entry)
  }

  around(apart, entry, time)
  is_transitive(apart.value(time), square(reach), apart.value(instant(entry)))
}

proof fn far_after_exit(apart: Separation, reach: Int, end: Int, exit: Int, time: Instant) {
  claim if not apart.value(instant(end)).is_at_most(square(reach))
      and apart.slope(exit) >= 0
      and square(reach).is_at_most(apart.value(instant(exit)))
      and apart.value(time).is_at_most(square(reach)) {
    time.is_by(exit)
  }

  around(apart, exit, time)
  is_transitive(apart.value(time), square(reach), apart.value(instant(exit)))
}

proof fn squares_expand(
  p: Place,
  q: Place,
  base: Place,
  rate: Place,
  durations: Int,
  n: Int,
  d: Int,
) {
  require p.x * q.parts - q.x * p.parts == (base.x * d + rate.x * n) * d
  require p.y * q.parts - q.y * p.parts == (base.y * d + rate.y * n) * d
  require p.z * q.parts - q.z * p.parts == (base.z * d + rate.z * n) * d
  require p.parts * q.parts == durations * d * d
  claim squared_between(p, q).numerator
    == (dot(rate, rate) * n * n + 2 * dot(base, rate) * n * d + dot(base, base) * d * d) * d * d
  claim squared_between(p, q).denominator == durations * durations * d * d * d * d
}

proof fn rise_is_positive(a: Int, slope: Int, step: Int, d: Int) {
  require a >= 0, d > 0

  spec rise = 2 * (step * slope) * d + a * (step * step)
  claim if step * slope >= 0 { rise >= 0 }
  claim if step * slope >= 0 and step != 0 and (a > 0 or slope != 0) { rise > 0 }
}

spec fn is_near(apart: Separation, reach: Int, time: Instant) -> Bool {
  apart.value(time).is_at_most(square(reach))
}

spec fn is_inside(apart: Separation, reach: Int, tick: Int) -> Bool {
  not square(reach).is_at_most(apart.value(instant(tick)))
}

// If the distance doesn't fall from a tick toward another, the first is at least as near.
proof fn near_downhill(apart: Separation, reach: Int, tick: Int, other: Int) {
  require (apart.slope(tick) >= 0 and other >= tick) or (apart.slope(tick) <= 0 and other <= tick)
  claim if is_near(apart, reach, instant(other)) { is_near(apart, reach, instant(tick)) }
  claim if is_inside(apart, reach, other) { is_inside(apart, reach, tick) }
}

// Things that are strictly within reach on a tick are still within it a little to either side.
proof fn near_beside(apart: Separation, reach: Int, tick: Int) {
  require is_inside(apart, reach, tick)
  claim apart.is_near_during(reach, tick - 1) and apart.is_near_during(reach, tick)

  a = apart.a.value()
  slope = apart.slope(tick)
  parts = 2 * slope.abs() + a + 2
  before = Instant { tick: tick - 1, part: parts - 1, parts }
  after = Instant { tick, part: 1, parts }
  excess_around(apart, reach, tick, before)
  excess_around(apart, reach, tick, after)
  step_is_small(excess(apart, reach, tick), slope, a, parts)

  // The excess is -1 or less on the tick, and so short a step can't make that up.
  prove is_near(apart, reach, before) and is_near(apart, reach, after)
}

proof fn step_is_small(excess: Int, slope: Int, a: Int, parts: Int) {
  require excess < 0, a >= 0, parts > 2 * slope.abs() + a
  claim excess * parts * parts + 2 * slope * parts + a <= 0
  claim excess * parts * parts - 2 * slope * parts + a <= 0
}

proof fn near_halfway(apart: Separation, reach: Int, tick: Int) {
  require is_near(apart, reach, instant(tick)), is_near(apart, reach, instant(tick + 1))
  claim apart.is_near_during(reach, tick)

  prove is_near(apart, reach, Instant { tick, part: 1, parts: 2 })
}

// By how much the squared distance on a tick is over the squared reach, times the scale.
spec fn excess(apart: Separation, reach: Int, tick: Int) -> Int {
  apart.value(instant(tick)).numerator - reach * reach * apart.scale.value()
}

proof fn excess_around(apart: Separation, reach: Int, tick: Int, time: Instant) {
  spec step = (time.tick - tick) * time.parts + time.part
  spec rise = 2 * apart.slope(tick) * step * time.parts + apart.a.value() * step * step
  claim is_near(apart, reach, time)
    == (excess(apart, reach, tick) * time.parts * time.parts + rise <= 0)
}

// Each microsecond from entry to exit holds the closest instant, or has an end that's strictly
// within reach, or has two ends that are near.
proof fn near_throughout(
  apart: Separation,
  reach: Int,
  entry: Int,
  exit: Int,
  least: Instant,
  tick: Int,
) {
  require entry <= tick < exit, is_near(apart, reach, least)
  require not least.is_from(tick + 1) or apart.slope(tick + 1) <= 0
  require not least.is_by(tick) or apart.slope(tick) >= 0
  require is_near(apart, reach, instant(entry)) or apart.lies_past(:entry, reach, entry + 1)
  require is_near(apart, reach, instant(exit)) or not apart.lies_past(:exit, reach, exit - 1)
  claim apart.is_near_during(reach, tick)

  // Before the closest instant it's downhill from the entry, and after it, from the exit.
  if least.is_from(tick + 1) {
    prove apart.slope(entry + 1) <= 0
    near_downhill(apart, reach, tick + 1, entry + 1)
    if is_inside(apart, reach, tick + 1) {
      near_beside(apart, reach, tick + 1)
    } else {
      near_downhill(apart, reach, tick, entry)
      near_downhill(apart, reach, tick + 1, entry)
      near_halfway(apart, reach, tick)
    }
  } else if least.is_by(tick) {
    prove apart.slope(exit - 1) >= 0
    near_downhill(apart, reach, tick, exit - 1)
    if is_inside(apart, reach, tick) {
      near_beside(apart, reach, tick)
    } else {
      near_downhill(apart, reach, tick, exit)
      near_downhill(apart, reach, tick + 1, exit)
      near_halfway(apart, reach, tick)
    }
  }
}

// A line that's out of reach only comes within it by falling.
proof fn line_falls(before: Fraction, now: Fraction, steps: Int, more: Int, reach: Int) {
  require steps > 0, more >= 0, not now.is_at_most(square(reach))

  spec fall = before.numerator * now.denominator - now.numerator * before.denominator
  spec left = (now.numerator - now.denominator * reach * reach) * before.denominator
  claim line_reaches(before, now, steps, more, reach) == (left * steps <= more * fall)
  claim left * steps > 0
  claim if left * steps <= more * fall { fall > 0 }
}
