// Lemmas to show that every distance is small enough to be reported as a Length.

import ../meaning {
  Instant, Place, place_at, reached, square, squared_between, squared_distance, tick_of,
}
import ../separation { max_distance }
import ../tracks { Track }
import ./arithmetic { mean_is_between, squaring_keeps_limit }

// The limit on a Coordinate, in a Length's units.
const max_coordinate = 1_000_000_000_000_000_000

pub proof fn distance_is_limited(first: Track, second: Track, time: Instant) {
  claim square(0).is_at_most(squared_distance(first, second, time))
  claim squared_distance(first, second, time).is_at_most(square(max_distance))

  stays_in_range(first, time)
  stays_in_range(second, time)  // Each thing is always between two of its samples.
  places_are_near(place_at(first, time), place_at(second, time))
}

spec fn is_in_range(place: Place) -> Bool {
  limit = max_coordinate * place.parts
  -limit <= place.x <= limit and -limit <= place.y <= limit and -limit <= place.z <= limit
}

proof fn stays_in_range(track: Track, time: Instant) {
  claim is_in_range(place_at(track, time))

  next = reached(track, time.tick)
  if 0 < next < track.samples.size {
    (from, to) = (track.samples[next - 1], track.samples[next])
    whole = (tick_of(track, next) - tick_of(track, next - 1)) * time.parts
    done = (time.tick - tick_of(track, next - 1)) * time.parts + time.part
    mean_is_between(from.x.units, to.x.units, done, whole, -max_coordinate, max_coordinate)
    mean_is_between(from.y.units, to.y.units, done, whole, -max_coordinate, max_coordinate)
    mean_is_between(from.z.units, to.z.units, done, whole, -max_coordinate, max_coordinate)
  }
}

proof fn places_are_near(p: Place, q: Place) {
  require is_in_range(p), is_in_range(q)
  claim square(0).is_at_most(squared_between(p, q))
  claim squared_between(p, q).is_at_most(square(max_distance))

  axis_is_limited(p.x, p.parts, q.x, q.parts)
  axis_is_limited(p.y, p.parts, q.y, q.parts)
  axis_is_limited(p.z, p.parts, q.z, q.parts)
}

proof fn axis_is_limited(p: Int, p_parts: Int, q: Int, q_parts: Int) {
  require p.abs() <= max_coordinate * p_parts, q.abs() <= max_coordinate * q_parts

  spec offset = p * q_parts - q * p_parts
  spec limit = 2 * max_coordinate * p_parts * q_parts
  claim offset * offset <= limit * limit

  squaring_keeps_limit(offset, limit)
}
