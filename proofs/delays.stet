// Lemmas about delayed tracks. Most rest on one moment of a parked thing's wait being like another.

import ../meaning {
  Instant, first_tick, instant, is_in_gap, is_present, is_shared, is_too_close, is_unknown,
  last_tick, place_at, reached, square, squared_between, would_be_too_close, would_be_too_close_at,
  would_be_unknown, would_be_unknown_at,
}
import ../tracks { Track }
import ./arithmetic { is_transitive }
import ./places { is_same_place, same_distance, sample_gives_place }

// The two times are the same, or both are in the wait at one end.
spec fn is_like(track: Track, time: Instant, other: Instant) -> Bool {
  time == other
    or (track.before == :parked
      and time.is_by(first_tick(track))
      and other.is_by(first_tick(track)))
    or (track.after == :parked
      and time.is_from(last_tick(track))
      and other.is_from(last_tick(track)))
}

proof fn like_times_agree(track: Track, time: Instant, other: Instant) {
  require is_like(track, time, other)
  claim is_present(track, time) == is_present(track, other)
  claim is_in_gap(track, time) == is_in_gap(track, other)
  claim is_same_place(place_at(track, time), place_at(track, other))

  if time != other {
    sample = if time.is_by(first_tick(track)) and other.is_by(first_tick(track)) {
      track.samples[0]
    } else {
      track.last_sample()
    }

    sample_gives_place(track, time, sample)
    sample_gives_place(track, other, sample)
  }
}

proof fn like_moments_agree(
  a: Track,
  b: Track,
  delay: Int,
  time: Instant,
  other_delay: Int,
  other: Instant,
) {
  require is_like(a, time.minus(delay), other.minus(other_delay)), is_like(b, time, other)
  claim if would_be_too_close_at(a, delay, b, time) {
    would_be_too_close_at(a, other_delay, b, other)
  }

  claim if would_be_unknown_at(a, delay, b, time) { would_be_unknown_at(a, other_delay, b, other) }

  like_times_agree(a, time.minus(delay), other.minus(other_delay))
  like_times_agree(b, time, other)
  (p, other_p) = (place_at(a, time.minus(delay)), place_at(a, other.minus(other_delay)))
  (q, other_q) = (place_at(b, time), place_at(b, other))
  same_distance(p, other_p, q, other_q)
  is_transitive(
    squared_between(other_p, other_q),
    squared_between(p, q),
    square(a.radius.units + b.radius.units),
  )
}

// Returns a time between the outermost samples at which the two are too close as well.
pub spec fn among_samples(a: Track, delay: Int, b: Track, time: Instant) -> Instant {
  opaque

  require would_be_too_close_at(a, delay, b, time)

  claim result.is_in(
    min(first_tick(a) + delay, first_tick(b)),
    max(last_tick(a) + delay, last_tick(b)),
  )
  claim would_be_too_close_at(a, delay, b, result) by {
    like_moments_agree(a, b, delay, time, delay, result)
  }

  earliest = min(first_tick(a) + delay, first_tick(b))
  latest = max(last_tick(a) + delay, last_tick(b))
  if time.is_in(earliest, latest) { return time }
  instant(if time.is_from(earliest) { latest } else { earliest })
}

// Once `a` starts after the last sample of `b`, a longer delay only adds time when both are parked.
pub proof fn late_delays_agree(a: Track, b: Track, delay: Int, other: Int) {
  require delay > last_tick(b) - first_tick(a), other > last_tick(b) - first_tick(a)
  claim if would_be_too_close(a, delay, b) { would_be_too_close(a, other, b) }
  claim if would_be_unknown(a, delay, b) { would_be_unknown(a, other, b) }

  prove every time: Instant {
    (not would_be_too_close_at(a, delay, b, time) or would_be_too_close(a, other, b))
      and (not would_be_unknown_at(a, delay, b, time) or would_be_unknown(a, other, b))
  } by {
    if is_present(a, time.minus(delay)) and is_present(b, time) {
      if time.is_by(last_tick(b)) {
        // `a` is still waiting, at either delay.
        like_moments_agree(a, b, delay, time, other, time)
      } else if time.minus(delay).is_from(first_tick(a)) {
        // `b` has finished, so it's in the same place whenever `a` gets this far.
        like_moments_agree(a, b, delay, time, other, time.minus(delay - other))
      } else {
        like_moments_agree(a, b, delay, time, other, instant(last_tick(b)))
      }
    }
  }
}

// A delayed track is where the original was that much earlier.
proof fn delay_moves_times(track: Track, delay: Duration, moved: Track, time: Instant) {
  require moved.is_slice_of(track, delay, 0, track.samples.size)

  spec earlier = time.minus(delay.micros())
  claim is_present(moved, time) == is_present(track, earlier)
  claim is_in_gap(moved, time) == is_in_gap(track, earlier)
  claim place_at(moved, time) == place_at(track, earlier)

  prove reached(moved, time.tick) == reached(track, earlier.tick)
}

// What would happen at a delay is what does happen to the delayed track, in the time they share.
pub proof fn delay_means_delayed(track: Track, delay: Duration, moved: Track, other: Track) {
  require moved.is_slice_of(track, delay, 0, track.samples.size)

  spec ticks = delay.micros()
  claim would_be_too_close(track, ticks, other)
    == any time: Instant { is_too_close(moved, other, time) }
  claim would_be_unknown(track, ticks, other)
    == any time: Instant { is_unknown(moved, other, time) }

  prove every time: Instant {
    is_unknown(moved, other, time) == would_be_unknown_at(track, delay.micros(), other, time)
      and is_too_close(moved, other, time)
        == (is_shared(moved, other, time)
          and would_be_too_close_at(track, delay.micros(), other, time))
  } by {
    delay_moves_times(track, delay, moved, time)
  }

  prove every time: Instant {
    if would_be_too_close_at(track, delay.micros(), other, time) {
      is_too_close(moved, other, among_samples(track, delay.micros(), other, time))
    }
  }
}
