part of timeline

// Strictly inside a leg, every instant is in a gap or none is.
proof fn leg_is_uniform(track: Track, leg: Size, start: Tick, end: Tick) {
  require stays_on_leg(track, leg, start, end)
  claim is_in_gap(track, instant(start)) == not is_known_at(track, leg, start)
  claim every time: Instant {
    if start <= time.tick < end and not time.is_on(start) {
      is_in_gap(track, time) == track.is_gap(track.leg(leg))
    }
  }

  prove every tick in start..end { reached(track, tick) == leg }
}

proof fn piece_is_uniform(first: Track, second: Track, piece: Stretch) {
  require piece.is_piece_of(first, second)

  spec has_gap =
    first.is_gap(first.leg(piece.first_leg)) or second.is_gap(second.leg(piece.second_leg))
  spec starts_known = is_known_at(first, piece.first_leg, piece.start)
    and is_known_at(second, piece.second_leg, piece.start)
  claim is_known(first, second, instant(piece.start)) == starts_known
  claim is_unknown(first, second, instant(piece.start)) == not starts_known
  claim every time: Instant {
    if time.is_on(piece.start) {
      is_known(first, second, time) == starts_known
        and is_unknown(first, second, time) == not starts_known
    }
  }

  claim every time: Instant {
    if piece.start <= time.tick < piece.end and not time.is_on(piece.start) {
      is_known(first, second, time) == not has_gap and is_unknown(first, second, time) == has_gap
    }
  }

  claim if piece.start < piece.end {
    is_known(first, second, just_after(piece.start)) == not has_gap
      and is_unknown(first, second, just_after(piece.start)) == has_gap
  }

  leg_is_uniform(first, piece.first_leg, piece.start, piece.end)
  leg_is_uniform(second, piece.second_leg, piece.start, piece.end)
}

proof fn pushing_keeps_stretches(stretches: [Stretch], next: Stretch) {
  claim every time: Instant {
    has_stretch(stretches + [next], time)
      == (has_stretch(stretches, time) or time.is_in(next.start, next.end))
  }
}

proof fn pushing_keeps_spans(spans: [Span], next: Span) {
  claim every time: Instant {
    has_span(spans + [next], time)
      == (has_span(spans, time) or time.is_in(next.start.micros(), next.end.micros()))
  }
}
