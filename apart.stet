// A quick way to show that two paths never come near each other, whatever their timing.
//
// Floats guess a direction in which one path lies beyond the other, and whole numbers check it. So
// a bad guess only costs time.

part proofs/apart

import ./meaning { Instant, Place, square, squared_between }
import ./proofs/arithmetic {
  mean_is_between, scaled_square, scaling_keeps_order, squaring_keeps_order,
}
import ./separation { along, place_on }
import ./tracks { Leg, Sample }

// The length of a Direction, or a little more.
internal const unit = 1 << 30

type Component = Int where -unit <= it <= unit
internal data Direction { x: Component, y: Component, z: Component }

// If this returns true, all of one path is more than `reach` from all of the other. False only
// means that this wasn't shown.
internal fn shown_apart_by_direction(ours: [Sample], theirs: [Sample], reach: Int) -> Bool {
  require not ours.is_empty(), not theirs.is_empty(), reach >= 0
  claim every first: Leg {
    every second: Leg {
      if result and is_among(first, ours) and is_among(second, theirs) {
        stay_apart(first, second, reach)
      }
    }
  }

  direction = guess_direction(chord(ours), chord(theirs))
  if not direction.is_short() { return false }

  var lowest = direction.height(ours[0]), highest = direction.height(theirs[0])
  for index, sample in ours {
    invariant every done in ours[..index] { lowest <= direction.height(done) }

    lowest = min(lowest, direction.height(sample))
  }

  for index, sample in theirs {
    invariant every done in theirs[..index] { direction.height(done) <= highest }

    highest = max(highest, direction.height(sample))
  }

  prove every first: Leg {
    every second: Leg {
      if lowest - highest > reach * unit and is_among(first, ours) and is_among(second, theirs) {
        stay_apart(first, second, reach)
      }
    }
  } by {
    heights_keep_apart(direction, first, lowest, second, highest, reach)
  }

  lowest - highest > i128(reach) * unit
}

internal fn Direction.is_short(self) -> Bool { @x * @x + @y * @y + @z * @z <= unit * unit }
internal fn Direction.reversed(self) -> Direction { Direction { x: -@x, y: -@y, z: -@z } }
internal fn Direction.lowest(self, leg: Leg) -> i128 { min(@height(leg.from), @height(leg.to)) }

fn Direction.height(self, sample: Sample) -> i128 {
  i128(@x) * sample.x.units + i128(@y) * sample.y.units + i128(@z) * sample.z.units
}

fn chord(path: [Sample]) -> Leg {
  require not path.is_empty()

  Leg { from: path[0], to: path[path.size - 1] }
}

// Points from their leg to ours, where the two are nearest.
internal fn guess_direction(ours: Leg, theirs: Leg) -> Direction {
  offset = least_offset(ours, theirs)
  Vector { x, y, z } = offset.times(F64(unit - 1) / offset.length())
  Direction {
    x: x.to_int_clamped(-unit, unit),
    y: y.to_int_clamped(-unit, unit),
    z: z.to_int_clamped(-unit, unit),
  }
}

internal fn guess_distance(ours: Leg, theirs: Leg) -> F64 { least_offset(ours, theirs).length() }

fn least_offset(ours: Leg, theirs: Leg) -> Vector {
  our_move = Vector.between(ours.from, ours.to)
  their_move = Vector.between(theirs.from, theirs.to)
  our_start = Vector.between(theirs.from, ours.from)

  // The two whole lines are nearest at this share of our leg. If they're parallel, any will do.
  (both, their_square) = (our_move.dot(their_move), their_move.dot(their_move))
  skew = our_move.dot(our_move) * their_square - both * both
  lead = both * their_move.dot(our_start) - their_square * our_move.dot(our_start)
  share = if skew > 0.0 { (lead / skew).clamp(0.0, 1.0) } else { 0.5 }

  there = their_move.nearest_to(our_start.plus(our_move.times(share)))
  here = our_start.plus(our_move.nearest_to(there.plus(our_start.times(-1.0))))
  here.plus(there.times(-1.0))
}

data Vector { x: F64, y: F64, z: F64 }

fn Vector.between(from: Sample, to: Sample) -> Vector {
  Vector {
    x: F64(to.x.units - from.x.units),
    y: F64(to.y.units - from.y.units),
    z: F64(to.z.units - from.z.units),
  }
}

fn Vector.plus(self, other: Vector) -> Vector {
  Vector { x: @x + other.x, y: @y + other.y, z: @z + other.z }
}

fn Vector.times(self, n: F64) -> Vector { Vector { x: @x * n, y: @y * n, z: @z * n } }
fn Vector.dot(self, other: Vector) -> F64 { @x * other.x + @y * other.y + @z * other.z }
fn Vector.length(self) -> F64 { @dot(self).sqrt() }

// Returns the point from the origin to this one that's nearest to `point`.
fn Vector.nearest_to(self, point: Vector) -> Vector {
  if @dot(self) == 0.0 { self } else { @times((@dot(point) / @dot(self)).clamp(0.0, 1.0)) }
}

// The claims above are written in terms of these definitions.

internal spec fn is_among(leg: Leg, samples: [Sample]) -> Bool {
  samples.has(leg.from) and samples.has(leg.to)
}

internal spec fn is_on_leg(leg: Leg, time: Instant) -> Bool {
  leg.from == leg.to
    or (leg.from.time < leg.to.time and time.is_in(leg.from.time.micros(), leg.to.time.micros()))
}

// No place on one leg is within reach of any place on the other.
internal spec fn stay_apart(first: Leg, second: Leg, reach: Int) -> Bool {
  every ours: Instant {
    every theirs: Instant {
      if is_on_leg(first, ours) and is_on_leg(second, theirs) {
        not squared_between(place_on(first, ours), place_on(second, theirs))
          .is_at_most(square(reach))
      }
    }
  }
}
