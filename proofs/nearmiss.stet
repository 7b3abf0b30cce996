part of nearmiss

spec fn rounds(minimum: Minimum, rounded: Approach) -> Bool {
  distance = rounded.distance.units
  rounded.time.micros() == minimum.time
    and distance >= 0
    and minimum.squared.value().is_at_most(square(distance))
    and (distance == 0 or not minimum.squared.value().is_at_most(square(distance - 1)))
}

proof fn rounding_keeps_approach(first: Track, second: Track, minimum: Minimum, rounded: Approach) {
  require rounds(minimum, rounded), is_reached(first, second, minimum)

  spec value = minimum.squared.value()
  spec distance = rounded.distance.units
  spec reach = first.radius.units + second.radius.units
  claim rounded.happens(first, second)
  claim if value.is_at_most(square(reach)) { distance <= reach }
  claim every time: Instant {
    if value.is_at_most(squared_distance(first, second, time)) {
      not is_within(first, second, time, distance - 1)
    }
  }

  prove every time: Instant {
    if value.equals(squared_distance(first, second, time)) {
      is_within(first, second, time, distance) and not is_within(first, second, time, distance - 1)
    }
  } by {
    is_transitive(value, squared_distance(first, second, time), square(distance - 1))
  }
}

proof fn rounding_keeps_least(
  first: Track,
  second: Track,
  minimum: Minimum,
  rounded: Approach,
  start: Int,
  end: Int,
) {
  require rounds(minimum, rounded), is_least(first, second, minimum, start, end)
  claim rounded.is_closest_in(first, second, start, end)

  value = minimum.squared.value()
  prove every time: Instant {
    if time.is_in(start, end) and is_reached_at(first, second, minimum, time) {
      rounded.is_at(first, second, time) and is_closest(first, second, time, start, end)
    }
  } by {
    here = squared_distance(first, second, time)
    is_transitive(value, here, square(rounded.distance.units - 1))
  }
}

proof fn stays_between_samples(first: Track, second: Track, listed: Encounter) {
  require listed.happens(first, second)
  claim earliest_tick(first, second) <= listed.start.micros()
  claim listed.end.micros() <= latest_tick(first, second)
}

proof fn findings_are_in_range(first: Track, second: Track, found: Findings) {
  require found.are_true(first, second)
  claim if found.closest is some(minimum) { minimum.squared.is_in_range() }
  claim every spell in found.spells { spell.closest.squared.is_in_range() } by {
    reached_is_in_range(first, second, spell.closest)
  }
}

proof fn reached_is_in_range(first: Track, second: Track, minimum: Minimum) {
  require is_reached(first, second, minimum)
  claim minimum.squared.is_in_range()

  prove every time: Instant {
    if is_reached_at(first, second, minimum, time) { minimum.squared.is_in_range() }
  } by {
    distance_is_limited(first, second, time)
    there = squared_distance(first, second, time)
    is_transitive(minimum.squared.value(), there, square(max_distance))
  }
}

// The two aren't too close just before an encounter, unless it starts at the earliest sample.
proof fn only_first_has_no_start(first: Track, second: Track, encounters: [Encounter], i: Int) {
  require are_the_encounters(first, second, encounters), 0 <= i < encounters.size

  spec start = encounters[i].start.micros()
  spec edge = earliest_tick(first, second)
  claim is_always_close_until(first, second, start)
    == (i == 0 and is_always_close_until(first, second, edge))

  stays_between_samples(first, second, encounters[0])
  if edge < start {
    prove not is_too_close(first, second, just_after(start - 1))
    if i == 0 { prove not is_too_close(first, second, instant(edge)) }
  }
}

// Nor are they too close just after one, unless it ends at the latest sample.
proof fn only_last_has_no_end(first: Track, second: Track, encounters: [Encounter], i: Int) {
  require are_the_encounters(first, second, encounters), 0 <= i < encounters.size

  spec end = encounters[i].end.micros()
  spec edge = latest_tick(first, second)
  claim is_always_close_from(first, second, end)
    == (i == encounters.size - 1 and is_always_close_from(first, second, edge))

  stays_between_samples(first, second, encounters[encounters.size - 1])
  if end < edge {
    prove not is_too_close(first, second, just_after(end))
    if i == encounters.size - 1 { prove not is_too_close(first, second, instant(edge)) }
  }
}
