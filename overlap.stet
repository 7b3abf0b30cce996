// Cuts a delayed track down to the part that could meet another, so a search needn't copy the rest.

part proofs/overlap

import ./meaning {
  Instant, first_tick, is_shared, is_too_close, is_unknown, last_tick, reached, stays_clear,
}
import ./tracks { Track }

// Delays the samples that fall while `other` is present, and the nearest one on each side.
internal fn delayed_beside(track: Track, delay: Duration, other: Track) -> Track {
  proved require track.allows(delay)
  claim every whole: Track {
    if whole.is_part_of(track, delay, 0, track.samples.size) {
      stays_clear(result, other) == stays_clear(whole, other)
    }
  }

  start = match other.before {
    :absent => max(count_by(track, delay, other.samples[0].time) - 1, 0)
    :parked => 0
  }

  end = match other.after {
    :absent => min(count_by(track, delay, other.last_time()) + 1, track.samples.size)
    :parked => track.samples.size
  }

  part = track.delayed_part(delay, start, end)
  prove every whole: Track {
    if whole.is_part_of(track, delay, 0, track.samples.size) {
      stays_clear(part, other) == stays_clear(whole, other)
    }
  } by {
    cut_changes_nothing(whole, part, start, end, other)
  }

  part
}

// How many samples are at or before `time`, once they're delayed.
fn count_by(track: Track, delay: Duration, time: Duration) -> Size {
  claim result == reached(track, time.micros() - delay.micros())

  track.samples.partition_point(sample => sample.time.micros() + delay.micros() <= time.micros())
}
