part of overlap

// A track that's only cut where the other thing is absent is as clear as the whole one.
proof fn cut_changes_nothing(whole: Track, part: Track, start: Int, end: Int, other: Track) {
  require part.is_part_of(whole, 0s, start, end)
  require start == 0 or (other.before == :absent and first_tick(part) <= first_tick(other))
  require end == whole.samples.size
    or (other.after == :absent and last_tick(other) < last_tick(part))
  claim stays_clear(part, other) == stays_clear(whole, other)

  prove every time: Instant {
    is_unknown(part, other, time) == is_unknown(whole, other, time)
      and is_too_close(part, other, time) == is_too_close(whole, other, time)
  } by {
    if is_shared(whole, other, time) {
      // Both are between the same two samples, so they have the same position and the same gaps.
      prove reached(whole, time.tick) == start + reached(part, time.tick)
    }
  }
}
