part of apart

// The height of a place, times its parts.
spec fn Direction.scaled_height(self, place: Place) -> Int {
  @x * place.x + @y * place.y + @z * place.z
}

// A leg's height is always between those of its two samples.
proof fn height_is_between(direction: Direction, leg: Leg, time: Instant, limit: Int) {
  require is_on_leg(leg, time)

  spec place = place_on(leg, time)
  spec from = direction.height(leg.from)
  spec to = direction.height(leg.to)
  claim if limit <= from and limit <= to { limit * place.parts <= direction.scaled_height(place) }
  claim if from <= limit and to <= limit { direction.scaled_height(place) <= limit * place.parts }

  done = (time.tick - leg.from.time.micros()) * time.parts + time.part
  if leg.from != leg.to { mean_is_between(from, to, done, place.parts, limit, limit) }
}

proof fn heights_keep_apart(
  direction: Direction,
  first: Leg,
  lowest: Int,
  second: Leg,
  highest: Int,
  reach: Int,
) {
  require direction.is_short(), reach >= 0, lowest - highest > reach * unit
  require lowest <= direction.height(first.from), lowest <= direction.height(first.to)
  require direction.height(second.from) <= highest, direction.height(second.to) <= highest
  claim stay_apart(first, second, reach)

  prove every ours: Instant {
    every theirs: Instant {
      if is_on_leg(first, ours) and is_on_leg(second, theirs) {
        not squared_between(place_on(first, ours), place_on(second, theirs))
          .is_at_most(square(reach))
      }
    }
  } by {
    height_is_between(direction, first, ours, lowest)
    height_is_between(direction, second, theirs, highest)
    places_are_apart(
      direction,
      place_on(first, ours),
      lowest,
      place_on(second, theirs),
      highest,
      reach,
    )
  }
}

internal proof fn legs_keep_apart(up: Direction, first: Leg, second: Leg, reach: Int) {
  require up.is_short(), reach >= 0, up.lowest(first) + up.reversed().lowest(second) > reach * unit
  claim stay_apart(first, second, reach)

  heights_keep_apart(up, first, up.lowest(first), second, -up.reversed().lowest(second), reach)
}

proof fn places_are_apart(
  direction: Direction,
  p: Place,
  lowest: Int,
  q: Place,
  highest: Int,
  reach: Int,
) {
  require direction.is_short(), reach >= 0, lowest - highest > reach * unit
  require lowest * p.parts <= direction.scaled_height(p),
    direction.scaled_height(q) <= highest * q.parts
  claim not squared_between(p, q).is_at_most(square(reach))

  offset = Place {
    x: p.x * q.parts - q.x * p.parts,
    y: p.y * q.parts - q.y * p.parts,
    z: p.z * q.parts - q.z * p.parts,
    parts: p.parts * q.parts,
  }

  // Height is linear, so the offset's is the difference between those of the two places.
  prove direction.scaled_height(offset)
    == direction.scaled_height(p) * q.parts - direction.scaled_height(q) * p.parts
  height_is_at_most_length(direction, offset)
  squaring_keeps_order(reach * unit * offset.parts, direction.scaled_height(offset))
}

// This is the Cauchy-Schwarz inequality. What's left over is the square of the cross product.
proof fn height_is_at_most_length(direction: Direction, place: Place) {
  require direction.is_short()

  spec height = direction.scaled_height(place)
  spec squared = place.x * place.x + place.y * place.y + place.z * place.z
  claim height * height <= unit * unit * squared

  Direction { x, y, z } = direction

  // No component of the cross product has a negative square.
  scaled_square(x * place.y - y * place.x, 1)  // This is its z,
  scaled_square(y * place.z - z * place.y, 1)  // its x,
  scaled_square(z * place.x - x * place.z, 1)  // and its y.

  // That gives the inequality for the direction's own length, which is at most `unit`.
  prove height * height <= (x * x + y * y + z * z) * squared
  scaling_keeps_order(x * x + y * y + z * z, unit * unit, squared)
}
