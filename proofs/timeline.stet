part of timeline

proof fn piece_is_uniform(first: Track, second: Track, piece: Stretch) {
  require piece.is_piece_of(first, second)

  spec has_gap =
    first.is_gap(first.leg(piece.first_leg)) or second.is_gap(second.leg(piece.second_leg))
  spec starts_known = is_known_at(first, piece.first_leg, piece.start)
    and is_known_at(second, piece.second_leg, piece.start)
  claim is_known(first, second, instant(piece.start)) == starts_known
  claim is_unknown(first, second, instant(piece.start)) == not starts_known
  claim every time: Instant {
    if time.is_on(piece.start) {
      is_known(first, second, time) == starts_known
        and is_unknown(first, second, time) == not starts_known
    }
  }

  claim every time: Instant {
    if piece.start <= time.tick < piece.end and not time.is_on(piece.start) {
      is_known(first, second, time) == not has_gap and is_unknown(first, second, time) == has_gap
    }
  }

  claim if piece.start < piece.end {
    is_known(first, second, just_after(piece.start)) == not has_gap
      and is_unknown(first, second, just_after(piece.start)) == has_gap
  }
}
