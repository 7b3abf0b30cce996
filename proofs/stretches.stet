// Lemmas that tie a stretch's quadratic to the distance between the tracks themselves.

import ../meaning {
  Fraction, Instant, Place, instant, is_in_gap, is_known, is_within, place_at, place_between,
  reached, square, squared_between, squared_distance, tick_of,
}
import ../separation { Minimum, Separation, place_on }
import ../timeline { Stretch, just_after, stays_on_leg }
import ../tracks { Leg, Sample, Track }
import ./arithmetic { is_transitive }
import ./places { is_exactly, is_same_place, same_distance, same_sample }

// Throughout the stretch, the positions are known and the quadratic gives their distance.
pub spec fn describes(apart: Separation, first: Track, second: Track, stretch: Stretch) -> Bool {
  every time: Instant {
    if time.is_in(stretch.start, stretch.end) {
      is_known(first, second, time)
        and apart.value(time).equals(squared_distance(first, second, time))
    }
  }
}

// A leg gives the track's position up to its very end, where the next leg starts from that sample.
pub proof fn leg_gives_place(track: Track, leg: Size, start: Int, end: Int, time: Instant) {
  require stays_on_leg(track, leg, start, end), time.is_in(start, end)
  claim is_same_place(place_on(track.leg(leg), time), place_at(track, time))

  motion = track.leg(leg)
  if leg < track.samples.size and time.is_on(tick_of(track, leg)) {
    prove reached(track, time.tick) == leg + 1
    at_end_of_leg(motion, time)
    prove is_exactly(place_at(track, time), track.samples[leg])
    same_sample(place_on(motion, time), place_at(track, time), track.samples[leg])
  } else if 0 < leg < track.samples.size {
    inside_leg(motion, time)
  }
}

proof fn at_end_of_leg(leg: Leg, time: Instant) {
  require leg.from == leg.to or (leg.from.time < leg.to.time and time.is_on(leg.to.time.micros()))
  claim is_exactly(place_on(leg, time), leg.to)
}

proof fn inside_leg(leg: Leg, time: Instant) {
  require leg.from.time < leg.to.time
  claim place_on(leg, time) == place_between(leg.from, leg.to, time)
}

pub proof fn legs_give_distance(
  first: Track,
  second: Track,
  stretch: Stretch,
  value: Fraction,
  time: Instant,
) {
  require stretch.fits(first, second), time.is_in(stretch.start, stretch.end)

  spec p = place_on(first.leg(stretch.first_leg), time)
  spec q = place_on(second.leg(stretch.second_leg), time)

  require value.equals(squared_between(p, q))

  claim value.equals(squared_distance(first, second, time))

  // Each leg is where its track is.
  leg_gives_place(first, stretch.first_leg, stretch.start, stretch.end, time)

  // The same goes for the second.
  leg_gives_place(second, stretch.second_leg, stretch.start, stretch.end, time)
  same_distance(p, place_at(first, time), q, place_at(second, time))
  is_transitive(value, squared_between(p, q), squared_distance(first, second, time))
  is_transitive(squared_distance(first, second, time), squared_between(p, q), value)
}

pub proof fn stretch_is_known(first: Track, second: Track, stretch: Stretch, time: Instant) {
  require stretch.fits(first, second), time.is_in(stretch.start, stretch.end)
  claim is_known(first, second, time)
}

// The two come within a distance somewhere in a stretch exactly when they do at its minimum.
pub proof fn minimum_decides(
  first: Track,
  second: Track,
  stretch: Stretch,
  apart: Separation,
  minimum: Minimum,
  distance: Int,
) {
  spec least = apart.least_at(stretch.start, stretch.end)
  spec value = minimum.squared.value()

  require describes(apart, first, second, stretch), distance >= 0
  require least.is_in(stretch.start, stretch.end), value.equals(apart.value(least))
  require every time: Instant {
    if time.is_in(stretch.start, stretch.end) { value.is_at_most(apart.value(time)) }
  }

  claim if value.is_at_most(square(distance)) {
    is_known(first, second, least) and is_within(first, second, least, distance)
  }

  claim every time: Instant {
    if time.is_in(stretch.start, stretch.end) and is_within(first, second, time, distance) {
      value.is_at_most(square(distance))
    }
  } by {
    is_transitive(value, apart.value(time), squared_distance(first, second, time))
  }

  is_transitive(squared_distance(first, second, least), apart.value(least), value)
}
