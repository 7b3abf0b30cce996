part of collisions

proof fn piece_is_known(track: Track, number: Size, time: Instant) {
  require number <= track.samples.size

  spec known = piece(track, number)

  require time.is_in(known.start, known.end)

  claim is_present(track, time) and not is_in_gap(track, time) and is_on_leg(known.leg, time)
  claim is_same_place(place_on(known.leg, time), place_at(track, time))

  leg_gives_place(
    track,
    number,
    if number == 0 { min(time.tick, tick_of(track, 0) - 1) } else { tick_of(track, number - 1) },
    if number == track.samples.size { time.tick + 1 } else { tick_of(track, number) },
    time,
  )
}

// While two pieces share a time, they meet exactly when the tracks are too close.
proof fn pieces_give_distance(
  track: Track,
  ours: Size,
  other: Track,
  theirs: Size,
  delay: Int,
  time: Instant,
) {
  require ours <= track.samples.size, theirs <= other.samples.size

  spec passing = passing_of(track, ours, other, theirs)

  require passing.shares(delay, time)

  claim passing.meets_at(delay, time) == would_be_too_close_at(track, delay, other, time)

  piece_is_known(track, ours, time.minus(delay))
  piece_is_known(other, theirs, time)
  (p, q) = (place_at(track, time.minus(delay)), place_at(other, time))
  same_distance(
    place_on(passing.first.leg, time.minus(delay)),
    p,
    place_on(passing.second.leg, time),
    q,
  )
  is_transitive(passing.squared(delay, time), squared_between(p, q), square(passing.reach))
  is_transitive(squared_between(p, q), passing.squared(delay, time), square(passing.reach))
}

proof fn meeting_is_too_close(track: Track, ours: Size, other: Track, theirs: Size, delay: Int) {
  require legs_meet(track, ours, other, theirs, delay)
  claim would_be_too_close(track, delay, other)

  prove every time: Instant {
    if passing_of(track, ours, other, theirs).meets_at(delay, time) {
      would_be_too_close(track, delay, other)
    }
  } by {
    pieces_give_distance(track, ours, other, theirs, delay, time)
  }
}

proof fn too_close_is_meeting(track: Track, other: Track, delay: Delay) {
  require would_be_too_close(track, delay, other)
  claim sections_meet(track, all_legs(track), other, all_legs(other), delay)

  prove every time: Instant {
    if would_be_too_close_at(track, delay, other, time) {
      sections_meet(track, all_legs(track), other, all_legs(other), delay)
    }
  } by {
    near = among_samples(track, delay, other, time)
    (ours, theirs) = (reached(track, near.tick - delay), reached(other, near.tick))
    pieces_give_distance(track, ours, other, theirs, delay, near)
    prove legs_meet(track, ours, other, theirs, delay)
  }
}

// Sections can only meet if their times overlap, and their legs don't all stay apart.
proof fn meeting_is_possible(
  track: Track,
  ours: Section,
  other: Track,
  theirs: Section,
  delay: Int,
) {
  require ours.last <= track.samples.size, theirs.last <= other.samples.size
  require sections_meet(track, ours, other, theirs, delay)
  claim is_possible(track, ours, other, theirs, delay)

  prove every i in ours.first..=ours.last {
    every j in theirs.first..=theirs.last {
      if legs_meet(track, i, other, j, delay) { is_possible(track, ours, other, theirs, delay) }
    }
  } by {
    passing = passing_of(track, i, other, j)
    leg_is_in_section(track, ours, i)
    leg_is_in_section(other, theirs, j)
    prove every time: Instant {
      if passing.meets_at(delay, time) {
        passing.overlaps(delay)
          and not stay_apart(passing.first.leg, passing.second.leg, passing.reach)
      }
    }
  }
}

spec fn is_possible(
  track: Track,
  ours: Section,
  other: Track,
  theirs: Section,
  delay: Int,
) -> Bool {
  require ours.last <= track.samples.size, theirs.last <= other.samples.size

  piece(other, theirs.first).start - piece(track, ours.last).end <= delay
    and delay <= piece(other, theirs.last).end - piece(track, ours.first).start
    and not sections_stay_apart(track, ours, other, theirs)
}

proof fn leg_is_in_section(track: Track, section: Section, number: Size) {
  require section.first <= number <= section.last <= track.samples.size
  claim piece(track, section.first).start <= piece(track, number).start
  claim piece(track, number).end <= piece(track, section.last).end
}
