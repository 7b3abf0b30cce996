part of nearmiss

spec fn rounds(minimum: Minimum, rounded: Approach) -> Bool {
  distance = rounded.distance.units
  rounded.time.micros() == minimum.time
    and distance >= 0
    and minimum.squared.value().is_at_most(square(distance))
    and (distance == 0 or not minimum.squared.value().is_at_most(square(distance - 1)))
}

proof fn rounding_keeps_approach(first: Track, second: Track, minimum: Minimum, rounded: Approach) {
  require rounds(minimum, rounded), is_reached(first, second, minimum)

  spec value = minimum.squared.value()
  spec distance = rounded.distance.units
  spec reach = first.radius.units + second.radius.units
  claim rounded.happens(first, second)
  claim if value.is_at_most(square(reach)) { distance <= reach }
  claim every time: Instant {
    if value.is_at_most(squared_distance(first, second, time)) {
      not is_within(first, second, time, distance - 1)
    }
  }

  prove every time: Instant {
    if value.equals(squared_distance(first, second, time)) {
      is_within(first, second, time, distance) and not is_within(first, second, time, distance - 1)
    }
  } by {
    is_transitive(value, squared_distance(first, second, time), square(distance - 1))
  }
}
