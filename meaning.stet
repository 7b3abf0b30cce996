// What the claims mean by a time, a position and being too close.
//
// These definitions are never compiled. They're written from SPEC.md in terms of the samples alone,
// and call none of the package's code, so that a slip in that code can't change them too.

import ./tracks { Sample, Track }

// Any fraction of a microsecond: the time tick + part / parts.
pub spec data Instant { tick: Int, part: Int, parts: Int } where 0 <= part < parts

pub spec fn instant(tick: Int) -> Instant { Instant { tick, part: 0, parts: 1 } }

pub spec fn Instant.minus(self, ticks: Int) -> Instant { Instant { ..self, tick: @tick - ticks } }

pub spec fn Instant.is_on(self, tick: Int) -> Bool { @tick == tick and @part == 0 }
pub spec fn Instant.is_from(self, tick: Int) -> Bool { @tick >= tick }
pub spec fn Instant.is_by(self, tick: Int) -> Bool { @tick < tick or @is_on(tick) }
pub spec fn Instant.is_in(self, start: Int, end: Int) -> Bool { @is_from(start) and @is_by(end) }

// The time is strictly between this tick and the next.
pub spec fn Instant.is_during(self, tick: Int) -> Bool { @tick == tick and @part > 0 }

pub spec fn tick_of(track: Track, index: Int) -> Int {
  require 0 <= index < track.samples.size

  track.samples[index].time.micros()
}

pub spec fn first_tick(track: Track) -> Int { tick_of(track, 0) }
pub spec fn last_tick(track: Track) -> Int { tick_of(track, track.samples.size - 1) }
pub spec fn earliest_tick(a: Track, b: Track) -> Int { min(first_tick(a), first_tick(b)) }
pub spec fn latest_tick(a: Track, b: Track) -> Int { max(last_tick(a), last_tick(b)) }

pub spec fn is_present(track: Track, time: Instant) -> Bool {
  (track.before == :parked or time.is_from(first_tick(track)))
    and (track.after == :parked or time.is_by(last_tick(track)))
}

// Both things are present, and the time is between their earliest and latest samples.
pub spec fn is_shared(a: Track, b: Track, time: Instant) -> Bool {
  is_present(a, time) and is_present(b, time) and time.is_in(earliest_tick(a, b), latest_tick(a, b))
}

// How many samples are at or before a tick.
pub spec fn reached(track: Track, tick: Int) -> Int {
  opaque

  claim 0 <= result <= track.samples.size
  claim result == 0 or tick_of(track, result - 1) <= tick
  claim result == track.samples.size or tick < tick_of(track, result)

  track.samples.find_where(sample => sample.time.micros() > tick) else track.samples.size
}

// The time is strictly between two samples that are more than the limit apart.
pub spec fn is_in_gap(track: Track, time: Instant) -> Bool {
  next = reached(track, time.tick)
  0 < next < track.samples.size
    and not time.is_on(tick_of(track, next - 1))
    and track.max_gap is some(limit)
    and tick_of(track, next) - tick_of(track, next - 1) > limit.micros()
}

pub spec fn is_known(a: Track, b: Track, time: Instant) -> Bool {
  is_shared(a, b, time) and not is_in_gap(a, time) and not is_in_gap(b, time)
}

pub spec fn is_unknown(a: Track, b: Track, time: Instant) -> Bool {
  is_shared(a, b, time) and (is_in_gap(a, time) or is_in_gap(b, time))
}

pub spec data Fraction { numerator: Int, denominator: Int } where denominator > 0

pub spec fn Fraction.is_at_most(self, other: Fraction) -> Bool {
  @numerator * other.denominator <= other.numerator * @denominator
}

pub spec fn Fraction.equals(self, other: Fraction) -> Bool {
  @numerator * other.denominator == other.numerator * @denominator
}

pub spec fn square(n: Int) -> Fraction { Fraction { numerator: n * n, denominator: 1 } }

// The point (x / parts, y / parts, z / parts), in a Length's units.
pub spec data Place { x: Int, y: Int, z: Int, parts: Int } where parts > 0

pub spec fn place_of(sample: Sample) -> Place {
  Place { x: sample.x.units, y: sample.y.units, z: sample.z.units, parts: 1 }
}

// Straight, steady motion: the mean of two samples, weighted by how much of the time has passed.
pub spec fn place_between(from: Sample, to: Sample, time: Instant) -> Place {
  require from.time < to.time

  whole = (to.time.micros() - from.time.micros()) * time.parts
  done = (time.tick - from.time.micros()) * time.parts + time.part
  Place {
    x: from.x.units * (whole - done) + to.x.units * done,
    y: from.y.units * (whole - done) + to.y.units * done,
    z: from.z.units * (whole - done) + to.z.units * done,
    parts: whole,
  }
}

pub spec fn place_at(track: Track, time: Instant) -> Place {
  next = reached(track, time.tick)
  if next == 0 { return place_of(track.samples[0]) }
  if next == track.samples.size { return place_of(track.samples[next - 1]) }
  place_between(track.samples[next - 1], track.samples[next], time)
}

// On each axis, the two places are within half a millionth of each other.
pub spec fn is_almost_at(p: Place, q: Place) -> Bool {
  is_within_half(p.x * q.parts - q.x * p.parts, p.parts * q.parts)
    and is_within_half(p.y * q.parts - q.y * p.parts, p.parts * q.parts)
    and is_within_half(p.z * q.parts - q.z * p.parts, p.parts * q.parts)
}

pub spec fn is_within_half(offset: Int, parts: Int) -> Bool { -parts <= 2 * offset <= parts }

// The sample is where the track is at its time, once each coordinate is rounded.
pub spec fn is_rounded_from(sample: Sample, track: Track) -> Bool {
  exact = place_at(track, instant(sample.time.micros()))
  is_nearest(sample.x.units, exact.x, exact.parts)
    and is_nearest(sample.y.units, exact.y, exact.parts)
    and is_nearest(sample.z.units, exact.z, exact.parts)
}

// No whole number is nearer to exact / parts, and a tie goes to the even one.
pub spec fn is_nearest(rounded: Int, exact: Int, parts: Int) -> Bool {
  offset = rounded * parts - exact
  is_within_half(offset, parts) and (2 * offset.abs() < parts or rounded % 2 == 0)
}

pub spec fn squared_between(p: Place, q: Place) -> Fraction {
  opaque

  x = p.x * q.parts - q.x * p.parts
  y = p.y * q.parts - q.y * p.parts
  z = p.z * q.parts - q.z * p.parts
  parts = p.parts * q.parts
  Fraction { numerator: x * x + y * y + z * z, denominator: parts * parts }
}

pub spec fn squared_distance(a: Track, b: Track, time: Instant) -> Fraction {
  opaque

  squared_between(place_at(a, time), place_at(b, time))
}

pub spec fn is_within(a: Track, b: Track, time: Instant, distance: Int) -> Bool {
  distance >= 0 and squared_distance(a, b, time).is_at_most(square(distance))
}

pub spec fn is_too_close(a: Track, b: Track, time: Instant) -> Bool {
  is_known(a, b, time) and is_within(a, b, time, a.radius.units + b.radius.units)
}

// The same, but at any time, even beyond the outermost samples.
pub spec fn is_in_contact(a: Track, b: Track, time: Instant) -> Bool {
  is_present(a, time)
    and is_present(b, time)
    and not is_in_gap(a, time)
    and not is_in_gap(b, time)
    and is_within(a, b, time, a.radius.units + b.radius.units)
}

pub spec fn is_always_close_until(a: Track, b: Track, tick: Int) -> Bool {
  every time: Instant {
    if time.is_by(tick) { is_in_contact(a, b, time) }
  }
}

pub spec fn is_always_close_from(a: Track, b: Track, tick: Int) -> Bool {
  every time: Instant {
    if time.is_from(tick) { is_in_contact(a, b, time) }
  }
}

// The two are no closer at `other` than at `time`. If `other` is in an earlier microsecond, they're
// farther apart.
pub spec fn outranks(a: Track, b: Track, time: Instant, other: Instant) -> Bool {
  (here, there) = (squared_distance(a, b, time), squared_distance(a, b, other))
  here.is_at_most(there) and (other.is_from(time.tick) or not there.is_at_most(here))
}

// Of the known instants from `start` to `end`, this is the closest, and a tie goes to the earliest.
pub spec fn is_closest(a: Track, b: Track, time: Instant, start: Int, end: Int) -> Bool {
  time.is_in(start, end) and is_known(a, b, time) and every other: Instant {
    if other.is_in(start, end) and is_known(a, b, other) { outranks(a, b, time, other) }
  }
}

pub spec fn stays_clear(a: Track, b: Track) -> Bool {
  every time: Instant { not is_unknown(a, b, time) and not is_too_close(a, b, time) }
}

// The rest describe `a` as if it started `delay` ticks later, with no limit on how large that is.

pub spec fn are_both_present(a: Track, delay: Int, b: Track, time: Instant) -> Bool {
  is_present(a, time.minus(delay)) and is_present(b, time)
}

pub spec fn is_either_in_gap(a: Track, delay: Int, b: Track, time: Instant) -> Bool {
  is_in_gap(a, time.minus(delay)) or is_in_gap(b, time)
}

pub spec fn would_be_too_close_at(a: Track, delay: Int, b: Track, time: Instant) -> Bool {
  squared = squared_between(place_at(a, time.minus(delay)), place_at(b, time))
  are_both_present(a, delay, b, time)
    and not is_either_in_gap(a, delay, b, time)
    and squared.is_at_most(square(a.radius.units + b.radius.units))
}

pub spec fn would_be_unknown_at(a: Track, delay: Int, b: Track, time: Instant) -> Bool {
  are_both_present(a, delay, b, time) and is_either_in_gap(a, delay, b, time)
}

pub spec fn would_be_too_close(a: Track, delay: Int, b: Track) -> Bool {
  any time: Instant { would_be_too_close_at(a, delay, b, time) }
}

pub spec fn would_be_unknown(a: Track, delay: Int, b: Track) -> Bool {
  any time: Instant { would_be_unknown_at(a, delay, b, time) }
}

pub spec fn would_be_clear(a: Track, delay: Int, b: Track) -> Bool {
  not would_be_too_close(a, delay, b) and not would_be_unknown(a, delay, b)
}
