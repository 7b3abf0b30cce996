part of timeline

proof fn stretch_is_uniform(first: Track, second: Track, stretch: Stretch) {
  require stretch.is_unbroken(first, second)

  spec has_gap =
    first.is_gap(first.leg(stretch.first_leg)) or second.is_gap(second.leg(stretch.second_leg))
  spec starts_known = is_known_at(first, stretch.first_leg, stretch.start)
    and is_known_at(second, stretch.second_leg, stretch.start)
  claim is_known(first, second, instant(stretch.start)) == starts_known
  claim is_unknown(first, second, instant(stretch.start)) == not starts_known
  claim every time: Instant {
    if time.is_on(stretch.start) {
      is_known(first, second, time) == starts_known
        and is_unknown(first, second, time) == not starts_known
    }
  }

  claim every time: Instant {
    if stretch.start <= time.tick < stretch.end and not time.is_on(stretch.start) {
      is_known(first, second, time) == not has_gap and is_unknown(first, second, time) == has_gap
    }
  }

  claim if stretch.start < stretch.end {
    is_known(first, second, just_after(stretch.start)) == not has_gap
      and is_unknown(first, second, just_after(stretch.start)) == has_gap
  }
}
