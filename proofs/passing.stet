part of passing

proof fn least_decides(passing: Passing, delay: Int, least: Fraction) {
  require passing.is_least(delay, least)
  claim passing.meets(delay) == least.is_at_most(square(passing.reach))

  prove every time: Instant {
    if passing.meets_at(delay, time) { least.is_at_most(square(passing.reach)) }
  } by {
    is_transitive(least, passing.squared(delay, time), square(passing.reach))
  }
}

// Partway from one delay to another at which they meet, the matching blend of the two times is
// shared, and its distance is low enough for the line through it to come within reach.
proof fn partway(passing: Passing, from: Int, early: Instant, delay: Int, to: Int, late: Instant) {
  require passing.shares(from, early), passing.meets_at(to, late)
  require from != delay, is_between(from, delay, to)

  spec steps = (delay - from).abs()
  spec more = (to - delay).abs()
  spec time = blend(early, late, steps, more)
  claim passing.shares(delay, time)
  claim line_reaches(
    passing.squared(from, early),
    passing.squared(delay, time),
    steps,
    more,
    passing.reach,
  )

  blend_is_between(
    early, late, steps, more, from, delay, to, passing.first.start, passing.first.end,
  )
  blend_is_between(early, late, steps, more, 0, 0, 0, passing.second.start, passing.second.end)
  blend_is_below_line(
    passing.first.leg, passing.second.leg, early, late, steps, more, from, delay, to, passing.reach,
  )
}

proof fn meets_between(passing: Passing, from: Int, delay: Int, to: Int) {
  require passing.meets(from), passing.meets(to), from < delay < to
  claim passing.meets(delay)

  prove every early: Instant {
    if passing.meets_at(from, early) { passing.meets(delay) }
  } by {
    prove every late: Instant {
      if passing.meets_at(to, late) { passing.meets(delay) }
    } by {
      partway(passing, from, early, delay, to, late)
      time = blend(early, late, delay - from, to - delay)
      near_line_stays_near(
        passing.squared(from, early),
        passing.squared(delay, time),
        delay - from,
        to - delay,
        passing.reach,
      )
    }
  }
}

proof fn near_line_stays_near(before: Fraction, now: Fraction, steps: Int, more: Int, reach: Int) {
  require steps > 0, more >= 0, line_reaches(before, now, steps, more, reach)
  require before.is_at_most(square(reach))
  claim now.is_at_most(square(reach))
}

// They can't meet before the line through two least distances comes within reach.
proof fn meeting_is_past_line(
  passing: Passing,
  from: Int,
  before: Fraction,
  delay: Int,
  now: Fraction,
  to: Int,
) {
  require passing.is_least(from, before), passing.is_least(delay, now), passing.meets(to)
  require from != delay, is_between(from, delay, to)

  spec steps = (delay - from).abs()
  spec more = (to - delay).abs()
  claim line_reaches(before, now, steps, more, passing.reach)

  prove every early: Instant {
    if passing.shares(from, early) and before.equals(passing.squared(from, early)) {
      line_reaches(before, now, steps, more, passing.reach)
    }
  } by {
    prove every late: Instant {
      if passing.meets_at(to, late) { line_reaches(before, now, steps, more, passing.reach) }
    } by {
      partway(passing, from, early, delay, to, late)
      time = blend(early, late, steps, more)
      lower_line_reaches(
        passing.squared(from, early),
        passing.squared(delay, time),
        before,
        now,
        steps,
        more,
        passing.reach,
      )
    }
  }
}
