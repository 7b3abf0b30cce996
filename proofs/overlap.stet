part of overlap

// A slice that only loses time when the other thing is absent is as clear as the whole track.
proof fn slicing_changes_nothing(whole: Track, slice: Track, start: Int, end: Int, other: Track) {
  require slice.is_slice_of(whole, 0s, start, end)
  require start == 0 or (other.before == :absent and first_tick(slice) <= first_tick(other))
  require end == whole.samples.size
    or (other.after == :absent and last_tick(other) < last_tick(slice))
  claim stays_clear(slice, other) == stays_clear(whole, other)

  prove every time: Instant {
    is_unknown(slice, other, time) == is_unknown(whole, other, time)
      and is_too_close(slice, other, time) == is_too_close(whole, other, time)
  } by {
    if is_shared(whole, other, time) {
      // Both are between the same two samples, so they have the same position and the same gaps.
      prove reached(whole, time.tick) == start + reached(slice, time.tick)
    }
  }
}
