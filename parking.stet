// Finds whether two things are parked too close, before all their samples or after them.

part proofs/parking

import ./meaning {
  Instant, earliest_tick, first_tick, instant, is_always_close_from, is_always_close_until,
  is_in_contact, is_in_gap, is_present, last_tick, latest_tick, place_at, place_of, square,
  squared_between, squared_distance,
}
import ./proofs/arithmetic { is_transitive }
import ./proofs/places { rests_at, same_distance, sample_gives_place }
import ./tracks { Sample, Track, reach }

internal fn start_parked_too_close(first: Track, second: Track) -> Bool {
  spec edge = earliest_tick(first, second)
  claim result == is_always_close_until(first, second, edge)
  claim every time: Instant {
    if not time.is_from(edge) { result == is_in_contact(first, second, time) }
  }

  proof {
    samples_give_distance(first, second, first.samples[0], second.samples[0])
    prove if is_in_contact(first, second, instant(edge - 1)) {
      first.before == :parked and second.before == :parked
    }
  }

  first.before == :parked
    and second.before == :parked
    and are_within(first.samples[0], second.samples[0], reach(first, second))
}

internal fn end_parked_too_close(first: Track, second: Track) -> Bool {
  spec edge = latest_tick(first, second)
  claim result == is_always_close_from(first, second, edge)
  claim every time: Instant {
    if not time.is_by(edge) { result == is_in_contact(first, second, time) }
  }

  proof {
    samples_give_distance(first, second, first.last_sample(), second.last_sample())
    prove if is_in_contact(first, second, instant(edge + 1)) {
      first.after == :parked and second.after == :parked
    }
  }

  first.after == :parked
    and second.after == :parked
    and are_within(first.last_sample(), second.last_sample(), reach(first, second))
}

// Compares the positions exactly, and ignores the times. The distance is in a Length's units.
fn are_within(one: Sample, other: Sample, distance: Int) -> Bool {
  claim result == squared_between(place_of(one), place_of(other)).is_at_most(square(distance))

  x = i128(one.x.units - other.x.units)
  y = i128(one.y.units - other.y.units)
  z = i128(one.z.units - other.z.units)
  x * x + y * y + z * z <= i128(distance) * distance
}
