// The distance between two things that each move along one leg.
//
// The offset between them is linear in time, so its square is a quadratic. That's kept in big
// integers, with no rounding, so a graze is never confused with a near miss.

part proofs/separation

import big { Integer }
import ./meaning { Fraction, Instant, Place, instant, square, squared_between }
import ./proofs/arithmetic { is_transitive, scaled_square }
import ./runs { Delay }
import ./timeline { Tick }
import ./tracks { Coordinate, Leg }

// Opposite corners of the range of coordinates are a little closer than this.
internal const max_distance = 3_500_000_000_000_000_000

// At tick t, the squared distance is (a t² + 2 b t + c) / scale, in a Length's units.
internal type Separation { a: Integer, b: Integer, c: Integer, scale: Integer }
  claim @a.value() >= 0 and @scale.value() > 0

// A squared distance, as an exact fraction with a positive denominator.
internal type Squared { numerator: Integer, denominator: Integer }
  claim @denominator.value() > 0

// A closest approach. Its distance is exact, and its time is rounded down.
internal data Minimum { time: Tick, squared: Squared }

// The least squared distance in a span, and which end of the span it's at. If that's none, it's at
// the parabola's vertex, in between.
internal data Least { squared: Squared, end: Int? }

// Along one axis, the offset at tick t is base + rate t, divided by the durations of both legs.
data Offset { base: Integer, rate: Integer }

// The first leg starts `delay` later than its samples say.
internal fn Separation.new(first: Leg, second: Leg, delay: Delay = 0) -> Separation {
  claim every time: Instant {
    result.value(time).equals(squared_on(first, second, delay, time))
  } by {
    expands(first, second, delay, result, time)
  }

  x = offset(first, first.from.x, first.to.x, second, second.from.x, second.to.x, delay)
  y = offset(first, first.from.y, first.to.y, second, second.from.y, second.to.y, delay)
  z = offset(first, first.from.z, first.to.z, second, second.from.z, second.to.z, delay)
  durations = Integer.from_i128(i128(first.duration()) * second.duration())

  Separation {
    a: x.rate.mul(x.rate).add(y.rate.mul(y.rate)).add(z.rate.mul(z.rate)),
    b: x.base.mul(x.rate).add(y.base.mul(y.rate)).add(z.base.mul(z.rate)),
    c: x.base.mul(x.base).add(y.base.mul(y.base)).add(z.base.mul(z.base)),
    scale: durations.mul(durations),
  }
}

fn offset(
  first: Leg,
  first_from: Coordinate,
  first_to: Coordinate,
  second: Leg,
  second_from: Coordinate,
  second_to: Coordinate,
  delay: Delay,
) -> Offset {
  claim result.base.value()
    == base_of(first, first_from.units, first_to.units, second, second_from.units, second_to.units)
      - (first_to.units - first_from.units) * delay * second.duration()
  claim result.rate.value()
    == rate_of(first, first_from.units, first_to.units, second, second_from.units, second_to.units)

  first_move = first_to.units - first_from.units
  second_move = second_to.units - second_from.units
  first_base = base(first, first_from.units, first_move, delay).mul_int(second.duration())
  second_base = base(second, second_from.units, second_move, 0).mul_int(first.duration())
  rate = i128(first_move) * second.duration() - i128(second_move) * first.duration()
  Offset { base: first_base.sub(second_base), rate: Integer.from_i128(rate) }
}

// Returns where the leg's motion would be at tick 0, times the leg's duration.
fn base(leg: Leg, from: Int, move: Int, delay: Delay) -> Integer {
  Integer.from_i128(i128(from) * leg.duration() - i128(move) * (leg.from.time.micros() + delay))
}

fn Separation.at(self, time: Int) -> Squared {
  claim result.value() == @value(instant(time))

  numerator = @a.mul_int(time).add(@b).add(@b).mul_int(time).add(@c)
  Squared { numerator, denominator: @scale }
}

// Returns -1 if the two are closing, 1 if they're parting, and 0 if neither.
fn Separation.trend(self, time: Int) -> Int {
  claim (result >= 0) == (@slope(time) >= 0) and (result <= 0) == (@slope(time) <= 0)

  @a.mul_int(time).add(@b).sign()
}

// Returns the earliest closest approach from `start` to `end`, which needn't fall on a tick.
internal fn Separation.minimum(self, start: Tick, end: Tick) -> Minimum {
  require start <= end
  claim every time: Instant {
    if time.is_in(start, end) { result.squared.value().is_at_most(@value(time)) }
  }

  claim every time: Instant {
    if start <= time.tick < result.time { not @value(time).is_at_most(result.squared.value()) }
  } by {
    // A time when the two are still closing can't tie with the least.
    least_is_least(self, start, end, time)

    // They're closing at every earlier time, since the slope only rises.
    slope_rises(self, time.tick + 1, result.time)
  }

  claim @least_at(start, end).tick == result.time and @least_at(start, end).is_in(start, end)
  claim result.squared.value().equals(@value(@least_at(start, end)))

  least = @least(start, end)
  Minimum { time: least.end else @vertex_tick(), squared: least.squared }
}

// This leaves out the vertex's time, which takes a division to find, and needn't fit in a Tick.
internal fn Separation.least(self, start: Int, end: Int) -> Least {
  require start <= end
  claim every time: Instant {
    if time.is_in(start, end) { result.squared.value().is_at_most(@value(time)) }
  } by {
    least_is_least(self, start, end, time)
  }

  claim @least_at(start, end).is_in(start, end)
    and result.squared.value().equals(@value(@least_at(start, end)))

  if @trend(start) >= 0 { return Least { squared: @at(start), end: start } }
  if @trend(end) <= 0 { return Least { squared: @at(end), end } }
  Least { squared: @at_vertex(), end: none }
}

// The parabola's vertex is at -b / a. This is only for one that's between two ticks.
fn Separation.vertex_tick(self) -> Int {
  vertex = @b.neg().div_rem_floor(@a) else panic("the trend changes, so a isn't 0")
  vertex.quotient.to_int() else panic("the vertex is between two ticks")
}

fn Separation.at_vertex(self) -> Squared {
  proved require @a.value() > 0

  Squared { numerator: @a.mul(@c).sub(@b.mul(@b)), denominator: @a.mul(@scale) }
}

internal fn Squared.is_less_than(self, other: Squared) -> Bool {
  claim result == not other.value().is_at_most(@value())

  @numerator.mul(other.denominator).compare(other.numerator.mul(@denominator)) < 0
}

// Returns the distance itself, rounded up.
internal fn Squared.root(self) -> Int {
  proved require @is_in_range()
  claim result >= 0 and @value().is_at_most(square(result))
  claim result == 0 or not @value().is_at_most(square(result - 1))

  rounded = @numerator.div_rounded(@denominator, :ceiling) else panic("the denominator is positive")
  prove 0 <= rounded.value() <= max_distance * max_distance
  whole = rounded.to_i128() else panic("coordinates are limited")
  square_root_up(whole)
}

// Returns -1, 0 or 1 as the distance is less than, equal to or more than `distance`.
internal fn Squared.compare_with(self, distance: Int) -> Int {
  claim (result <= 0) == @value().is_at_most(square(distance))
  claim (result >= 0) == square(distance).is_at_most(@value())

  @numerator.compare(@denominator.mul_int(distance).mul_int(distance))
}

// A squared distance went from `before` to this in so many steps. Returns how many more would take
// it down to `reach` at that rate, rounded up. Returns none if it didn't fall, or no Int is enough.
internal fn Squared.steps_to(self, reach: Int, before: Squared, steps: Int) -> Int? {
  proved require steps > 0, not @value().is_at_most(square(reach))
  claim if result is some(enough) { enough > 0 }
  claim every more in 0..=Int.max_value() {
    if line_reaches(before.value(), @value(), steps, more, reach) {
      result is some(enough) and enough <= more
    }
  } by {
    line_falls(before.value(), @value(), steps, more, reach)
  }

  fall = before.numerator.mul(@denominator).sub(@numerator.mul(before.denominator))
  if fall.sign() <= 0 { return none }

  left = @numerator.sub(@denominator.mul_int(reach).mul_int(reach)).mul(before.denominator)
  needed = left.mul_int(steps).div_rounded(fall, :ceiling) else panic("it fell")
  prove (needed.value() - 1) * fall.value() < left.value() * steps <= needed.value() * fall.value()
  prove every more in 0..=Int.max_value() {
    if line_reaches(before.value(), @value(), steps, more, reach) { needed.value() <= more }
  } by {
    prove left.value() * steps <= more * fall.value()
  }

  needed.to_int()
}

// Returns the time within `reach`, widened to whole ticks. The two must come within it somewhere
// from `start` to `end`. A parabola has one dip, so that time is unbroken.
internal fn Separation.time_within(self, reach: Int, start: Tick, end: Tick) -> (Tick, Tick) {
  require start <= end
  claim start <= result.0 <= result.1 <= end
  claim every time: Instant {
    if time.is_in(start, end) and @value(time).is_at_most(square(reach)) {
      time.is_in(result.0, result.1)
    }
  } by {
    far_before_entry(self, reach, start, result.0, time)
    far_after_exit(self, reach, end, result.1, time)
  }

  claim if @value(@least_at(start, end)).is_at_most(square(reach)) {
    every tick in result.0..result.1 { @is_near_during(reach, tick) }
  } by {
    prove every tick in result.0..result.1 { @is_near_during(reach, tick) } by {
      near_throughout(self, reach, result.0, result.1, @least_at(start, end), tick)
    }
  }

  entry = if @at(start).compare_with(reach) <= 0 {
    start
  } else {
    @first_tick_past(:entry, reach, start + 1, end + 1) - 1
  }

  exit = if @at(end).compare_with(reach) <= 0 {
    end
  } else {
    @first_tick_past(:exit, reach, entry, end)
  }

  (entry, exit)
}

// The moments at which the two come within reach, and are last within it.
type Edge = entry | exit

// A tick that's exactly on the entry isn't past it, and one that's exactly on the exit is.
fn Separation.is_past(self, edge: Edge, reach: Int, time: Tick) -> Bool {
  claim result == @lies_past(edge, reach, time)

  is_inside = @at(time).compare_with(reach) < 0
  match edge {
    :entry => is_inside or @trend(time) > 0
    :exit => not is_inside and @trend(time) >= 0
  }
}

// Returns `end` if no tick before it is past the edge.
fn Separation.first_tick_past(self, edge: Edge, reach: Int, start: Int, end: Int) -> Int {
  require start <= end
  claim start <= result <= end
  claim result == end or @lies_past(edge, reach, result)
  claim result == start or not @lies_past(edge, reach, result - 1)

  var low = start, high = end
  while low < high {
    invariant start <= low <= high <= end
    decreases high - low

    middle = low + (high - low) / 2
    if @is_past(edge, reach, middle) { high = middle } else { low = middle + 1 }
  }

  low
}

fn square_root_up(n: i128) -> Int {
  require n <= i128(max_distance) * max_distance
  claim result >= 0 and n <= result * result
  claim result == 0 or (result - 1) * (result - 1) < n

  var low = 0, high = max_distance
  while low < high {
    decreases high - low

    middle = low + (high - low) / 2
    if i128(middle) * middle >= n { high = middle } else { low = middle + 1 }
  }

  low
}

// The claims above are written in terms of these definitions.

internal spec fn Squared.value(self) -> Fraction {
  Fraction { numerator: @numerator.value(), denominator: @denominator.value() }
}

internal spec fn Squared.is_in_range(self) -> Bool {
  square(0).is_at_most(@value()) and @value().is_at_most(square(max_distance))
}

internal spec fn Separation.value(self, time: Instant) -> Fraction {
  n = time.tick * time.parts + time.part
  d = time.parts
  Fraction {
    numerator: @a.value() * n * n + 2 * @b.value() * n * d + @c.value() * d * d,
    denominator: @scale.value() * d * d,
  }
}

// The line through two squared distances, `steps` apart, is within reach `more` steps later.
internal spec fn line_reaches(
  before: Fraction,
  now: Fraction,
  steps: Int,
  more: Int,
  reach: Int,
) -> Bool {
  (steps + more) * (now.numerator - reach * reach * now.denominator) * before.denominator
    <= more * (before.numerator - reach * reach * before.denominator) * now.denominator
}

spec fn Separation.slope(self, tick: Int) -> Int { @a.value() * tick + @b.value() }

spec fn Separation.lies_past(self, edge: Edge, reach: Int, tick: Int) -> Bool {
  is_inside = not square(reach).is_at_most(@value(instant(tick)))
  match edge {
    :entry => is_inside or @slope(tick) > 0
    :exit => not is_inside and @slope(tick) >= 0
  }
}

// The two are within reach at some instant that's strictly between this tick and the next.
internal spec fn Separation.is_near_during(self, reach: Int, tick: Int) -> Bool {
  any time: Instant {
    time.is_during(tick) and @value(time).is_at_most(square(reach))
  }
}

// The exact instant of the closest approach.
internal spec fn Separation.least_at(self, start: Int, end: Int) -> Instant {
  a = @a.value()
  if @slope(start) >= 0 { return instant(start) }
  if @slope(end) <= 0 or a == 0 { return instant(end) }
  Instant { tick: (-@b.value()).floor_div(a), part: (-@b.value()).floor_mod(a), parts: a }
}

internal spec fn squared_on(first: Leg, second: Leg, delay: Int, time: Instant) -> Fraction {
  squared_between(place_on(first, time.minus(delay)), place_on(second, time))
}

internal spec fn place_on(leg: Leg, time: Instant) -> Place {
  Place {
    x: along(leg, leg.from.x.units, leg.to.x.units, time),
    y: along(leg, leg.from.y.units, leg.to.y.units, time),
    z: along(leg, leg.from.z.units, leg.to.z.units, time),
    parts: leg.duration() * time.parts,
  }
}

internal spec fn along(leg: Leg, from: Int, to: Int, time: Instant) -> Int {
  from * leg.duration() * time.parts
    + (to - from) * ((time.tick - leg.from.time.micros()) * time.parts + time.part)
}
