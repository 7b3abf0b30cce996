// Delays just the slice of a track that could meet another, so a search needn't copy the rest.

part proofs/overlap

import ./meaning {
  Instant, first_tick, is_shared, is_too_close, is_unknown, last_tick, reached, stays_clear,
}
import ./tracks { Track }

// Delays the samples that fall while `other` is present, and the nearest one on each side.
internal fn delayed_beside(track: Track, delay: Duration, other: Track) -> Track {
  proved require track.allows(delay)
  claim every whole: Track {
    if whole.is_slice_of(track, delay, 0, track.samples.size) {
      stays_clear(result, other) == stays_clear(whole, other)
    }
  }

  // These are by the track's own clock. They needn't fit in a Duration.
  arrival = other.samples[0].time.micros() - delay.micros()
  departure = other.last_time().micros() - delay.micros()

  start = match other.before {
    :absent => max(track.reached_by(arrival) - 1, 0)
    :parked => 0
  }

  end = match other.after {
    :absent => min(track.reached_by(departure) + 1, track.samples.size)
    :parked => track.samples.size
  }

  slice = track.delayed_slice(delay, start, end)
  prove every whole: Track {
    if whole.is_slice_of(track, delay, 0, track.samples.size) {
      stays_clear(slice, other) == stays_clear(whole, other)
    }
  } by {
    slicing_changes_nothing(whole, slice, start, end, other)
  }

  slice
}
