// Lemmas that tie a stretch's quadratic to the distance between the tracks themselves.

import ../meaning {
  Fraction, Instant, Place, instant, is_in_gap, is_known, is_within, place_at, place_between,
  reached, square, squared_between, squared_distance, tick_of,
}
import ../separation { Minimum, Separation, is_transitive, place_on }
import ../timeline { Stretch, just_after, stays_on_leg }
import ../tracks { Leg, Sample, Track }

// Throughout the stretch, the positions are known and the quadratic gives their distance.
pub spec fn describes(apart: Separation, first: Track, second: Track, stretch: Stretch) -> Bool {
  every time: Instant {
    if time.is_in(stretch.start, stretch.end) {
      is_known(first, second, time)
        and apart.value(time).equals(squared_distance(first, second, time))
    }
  }
}

pub spec fn is_same_place(p: Place, q: Place) -> Bool {
  p.x * q.parts == q.x * p.parts
    and p.y * q.parts == q.y * p.parts
    and p.z * q.parts == q.z * p.parts
}

// A leg gives the track's position up to its very end, where the next leg starts from that sample.
proof fn leg_gives_place(track: Track, leg: Size, start: Int, end: Int, time: Instant) {
  require stays_on_leg(track, leg, start, end), time.is_in(start, end)
  claim is_same_place(place_on(track.leg(leg), time), place_at(track, time))

  motion = track.leg(leg)
  if leg < track.samples.size and time.is_on(tick_of(track, leg)) {
    prove reached(track, time.tick) == leg + 1
    at_end_of_leg(motion, time)
    prove is_exactly(place_at(track, time), track.samples[leg])
    same_sample(place_on(motion, time), place_at(track, time), track.samples[leg])
  } else {
    prove reached(track, time.tick) == leg
    if leg == 0 or leg == track.samples.size {
      at_end_of_leg(motion, time)
      same_sample(place_on(motion, time), place_at(track, time), motion.to)
    } else {
      inside_leg(motion, time)
    }
  }
}

pub spec fn is_exactly(place: Place, sample: Sample) -> Bool {
  place.x == sample.x.units * place.parts
    and place.y == sample.y.units * place.parts
    and place.z == sample.z.units * place.parts
}

proof fn same_sample(p: Place, q: Place, sample: Sample) {
  require is_exactly(p, sample), is_exactly(q, sample)
  claim is_same_place(p, q)
}

proof fn at_end_of_leg(leg: Leg, time: Instant) {
  require leg.from == leg.to or (leg.from.time < leg.to.time and time.is_on(leg.to.time.micros()))
  claim is_exactly(place_on(leg, time), leg.to)
}

proof fn inside_leg(leg: Leg, time: Instant) {
  require leg.from.time < leg.to.time
  claim place_on(leg, time) == place_between(leg.from, leg.to, time)
}

// The distance doesn't depend on how a place's fractions are written.
pub proof fn same_distance(p: Place, other_p: Place, q: Place, other_q: Place) {
  require is_same_place(p, other_p), is_same_place(q, other_q)
  claim squared_between(p, q).equals(squared_between(other_p, other_q))

  same_offset(p.x, p.parts, other_p.x, other_p.parts, q.x, q.parts, other_q.x, other_q.parts)
  same_offset(p.y, p.parts, other_p.y, other_p.parts, q.y, q.parts, other_q.y, other_q.parts)
  same_offset(p.z, p.parts, other_p.z, other_p.parts, q.z, q.parts, other_q.z, other_q.parts)
  same_length(difference(p, q), difference(other_p, other_q))
  length_of_difference(p, q)
  length_of_difference(other_p, other_q)
}

// If a / b is c / d, and e / f is g / h, then a / b - e / f is c / d - g / h.
proof fn same_offset(a: Int, b: Int, c: Int, d: Int, e: Int, f: Int, g: Int, h: Int) {
  require a * d == c * b, e * h == g * f
  claim (a * f - e * b) * (d * h) == (c * h - g * d) * (b * f)
}

spec fn difference(p: Place, q: Place) -> Place {
  Place {
    x: p.x * q.parts - q.x * p.parts,
    y: p.y * q.parts - q.y * p.parts,
    z: p.z * q.parts - q.z * p.parts,
    parts: p.parts * q.parts,
  }
}

spec fn squared_length(p: Place) -> Fraction {
  Fraction { numerator: p.x * p.x + p.y * p.y + p.z * p.z, denominator: p.parts * p.parts }
}

proof fn length_of_difference(p: Place, q: Place) {
  claim squared_between(p, q) == squared_length(difference(p, q))

  unfold squared_between(p, q)
}

proof fn same_length(p: Place, q: Place) {
  require is_same_place(p, q)
  claim squared_length(p).equals(squared_length(q))

  same_square(p.x * q.parts, q.x * p.parts)
  same_square(p.y * q.parts, q.y * p.parts)
  same_square(p.z * q.parts, q.z * p.parts)
}

proof fn same_square(m: Int, n: Int) {
  require m == n
  claim m * m == n * n
}

pub proof fn legs_give_distance(
  first: Track,
  second: Track,
  stretch: Stretch,
  value: Fraction,
  time: Instant,
) {
  require stretch.fits(first, second), time.is_in(stretch.start, stretch.end)

  spec p = place_on(first.leg(stretch.first_leg), time)
  spec q = place_on(second.leg(stretch.second_leg), time)

  require value.equals(squared_between(p, q))

  claim value.equals(squared_distance(first, second, time))

  leg_gives_place(first, stretch.first_leg, stretch.start, stretch.end, time)
  leg_gives_place(second, stretch.second_leg, stretch.start, stretch.end, time)
  same_distance(p, place_at(first, time), q, place_at(second, time))
  unfold squared_distance(first, second, time)
  is_transitive(value, squared_between(p, q), squared_distance(first, second, time))
  is_transitive(squared_distance(first, second, time), squared_between(p, q), value)
}

proof fn leg_is_known(track: Track, leg: Size, start: Int, end: Int, time: Instant) {
  require stays_on_leg(track, leg, start, end), time.is_in(start, end)
  require not is_in_gap(track, instant(start)),
    start == end or not is_in_gap(track, just_after(start))
  claim not is_in_gap(track, time)

  if leg < track.samples.size and time.is_on(tick_of(track, leg)) {
    prove reached(track, time.tick) == leg + 1
  } else {
    prove reached(track, time.tick) == leg
  }
}

pub proof fn stretch_is_known(first: Track, second: Track, stretch: Stretch, time: Instant) {
  require stretch.fits(first, second), time.is_in(stretch.start, stretch.end)
  claim is_known(first, second, time)

  leg_is_known(first, stretch.first_leg, stretch.start, stretch.end, time)
  leg_is_known(second, stretch.second_leg, stretch.start, stretch.end, time)
}

// The two come within a distance somewhere in a stretch exactly when they do at its minimum.
pub proof fn minimum_decides(
  first: Track,
  second: Track,
  stretch: Stretch,
  apart: Separation,
  minimum: Minimum,
  distance: Int,
) {
  spec least = apart.least_at(stretch.start, stretch.end)
  spec value = minimum.squared.value()

  require describes(apart, first, second, stretch), distance >= 0
  require least.is_in(stretch.start, stretch.end), value.equals(apart.value(least))
  require every time: Instant {
    if time.is_in(stretch.start, stretch.end) { value.is_at_most(apart.value(time)) }
  }

  claim if value.is_at_most(square(distance)) {
    is_known(first, second, least) and is_within(first, second, least, distance)
  }

  claim every time: Instant {
    if time.is_in(stretch.start, stretch.end) and is_within(first, second, time, distance) {
      value.is_at_most(square(distance))
    }
  } by {
    is_transitive(value, apart.value(time), squared_distance(first, second, time))
    is_transitive(value, squared_distance(first, second, time), square(distance))
  }

  is_transitive(squared_distance(first, second, least), apart.value(least), value)
  is_transitive(squared_distance(first, second, least), value, square(distance))
}
