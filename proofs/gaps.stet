part of gaps

// This leg is a gap, and once it's delayed, the other thing is present for some of it.
spec fn overlaps_gap(track: Track, number: Int, other: Track, delay: Int) -> Bool {
  0 < number < track.samples.size
    and track.is_gap(track.leg(number))
    and present_from(other) < tick_of(track, number) + delay
    and tick_of(track, number - 1) + delay < present_until(other)
}

spec fn overlaps_a_gap(track: Track, other: Track, delay: Int) -> Bool {
  any number in 1..track.samples.size { overlaps_gap(track, number, other, delay) }
}

// Returns a time in the gap, by the track's own clock, at which the other thing is present.
spec fn time_in_gap(track: Track, number: Int, other: Track, delay: Delay) -> Instant {
  require overlaps_gap(track, number, other, delay)
  claim is_in_gap(track, result) and is_present(track, result)
  claim is_present(other, result.minus(-delay))

  (start, arrival) = (tick_of(track, number - 1), present_from(other) - delay)
  if start < arrival {
    Instant { tick: arrival, part: 0, parts: 1 }
  } else {
    Instant { tick: start, part: 1, parts: 2 }
  }
}

proof fn gaps_decide(track: Track, delay: Delay, other: Track) {
  claim would_be_unknown(track, delay, other)
    == (overlaps_a_gap(other, track, -delay) or overlaps_a_gap(track, other, delay))

  // An unknown time is in the leg that one of the two has reached.
  prove every time: Instant {
    if would_be_unknown_at(track, delay, other, time) {
      overlaps_gap(other, reached(other, time.tick), track, -delay)
        or overlaps_gap(track, reached(track, time.tick - delay), other, delay)
    }
  }

  prove every number in 1..other.samples.size {
    if overlaps_gap(other, number, track, -delay) { would_be_unknown(track, delay, other) }
  } by {
    prove would_be_unknown_at(track, delay, other, time_in_gap(other, number, track, -delay))
  }

  prove every number in 1..track.samples.size {
    if overlaps_gap(track, number, other, delay) { would_be_unknown(track, delay, other) }
  } by {
    prove would_be_unknown_at(
      track,
      delay,
      other,
      time_in_gap(track, number, other, delay).minus(-delay),
    )
  }
}
