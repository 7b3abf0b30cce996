part of parking

// While both things rest at these samples, they're too close exactly when the samples are.
proof fn samples_give_distance(first: Track, second: Track, p: Sample, q: Sample) {
  spec resting = squared_between(place_of(p), place_of(q))
  spec limit = square(first.radius.units + second.radius.units)
  claim every time: Instant {
    if rests_at(first, time, p) and rests_at(second, time, q) {
      is_in_contact(first, second, time)
        == (is_present(first, time) and is_present(second, time) and resting.is_at_most(limit))
    }
  } by {
    // Each thing is at its sample.
    sample_gives_place(first, time, p)

    // The same goes for the second.
    sample_gives_place(second, time, q)
    same_distance(place_at(first, time), place_of(p), place_at(second, time), place_of(q))
    is_transitive(resting, squared_distance(first, second, time), limit)
    is_transitive(squared_distance(first, second, time), resting, limit)
  }
}
