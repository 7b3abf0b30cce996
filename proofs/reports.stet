// Lemmas to show that the claims on `compare` allow only one report, whichever track comes first.

import ../findings { is_close_during }
import ../meaning {
  Instant, earliest_tick, instant, is_closest, is_known, is_too_close, is_unknown, is_within,
  latest_tick, square, squared_distance,
}
import ../nearmiss {
  Approach, Encounter, Report, Span, Track, are_right_encounters, are_right_gaps, is_right_closest,
  is_right_encounter,
}
import ../timeline { just_after }
import ./arithmetic { is_transitive }

// This gathers the first three claims on `compare`.
pub spec fn is_right(first: Track, second: Track, report: Report) -> Bool {
  is_right_closest(first, second, report.closest)
    and are_right_encounters(first, second, report.encounters)
    and are_right_gaps(first, second, report.unknown)
}

pub proof fn same_report(first: Track, second: Track, one: Report, other: Report) {
  require is_right(first, second, one), is_right(first, second, other)
  claim one == other

  if one.closest is some(p) and other.closest is some(q) {
    same_approach(first, second, p, q, earliest_tick(first, second), latest_tick(first, second))
  }

  same_encounters(first, second, one.encounters, other.encounters)
  same_gaps(first, second, one.unknown, other.unknown)
}

// Each of two closest instants outranks the other, so they share a distance and a microsecond.
proof fn same_approach(
  first: Track,
  second: Track,
  p: Approach,
  q: Approach,
  start: Int,
  end: Int,
) {
  require p.is_closest_in(first, second, start, end), q.is_closest_in(first, second, start, end)
  claim p == q

  is_no_worse(first, second, p, q, start, end)
  is_no_worse(first, second, q, p, start, end)
}

proof fn is_no_worse(first: Track, second: Track, p: Approach, q: Approach, start: Int, end: Int) {
  require p.is_closest_in(first, second, start, end), q.is_closest_in(first, second, start, end)
  claim p.time <= q.time and p.distance.units <= q.distance.units

  prove every time: Instant {
    if p.is_at(first, second, time) and is_closest(first, second, time, start, end) {
      p.time <= q.time and p.distance.units <= q.distance.units
    }
  } by {
    prove every other: Instant {
      if q.is_at(first, second, other) and is_closest(first, second, other, start, end) {
        p.time <= q.time and p.distance.units <= q.distance.units
      }
    } by {
      here = squared_distance(first, second, time)
      is_transitive(here, squared_distance(first, second, other), square(q.distance.units))
    }
  }
}

proof fn within_more(first: Track, second: Track, time: Instant, less: Int, more: Int) {
  claim if less <= more and is_within(first, second, time, less) {
    is_within(first, second, time, more)
  }
}

proof fn same_encounters(first: Track, second: Track, ours: [Encounter], theirs: [Encounter]) {
  require are_right_encounters(first, second, ours), are_right_encounters(first, second, theirs)
  claim ours == theirs

  prove every i in 0..ours.size { theirs.has(ours[i]) } by {
    has_encounter(first, second, ours, theirs, i)
  }

  // The same goes the other way.
  prove every i in 0..theirs.size { ours.has(theirs[i]) } by {
    has_encounter(first, second, theirs, ours, i)  // The lists swap roles.
  }

  // Both lists are in order, so having the same members makes them equal.
  same_members_sorted(ours, theirs, (one, other) => one.start < other.start)
}

// One of theirs holds this encounter, and one of ours holds that. It can only be this one.
proof fn has_encounter(
  first: Track,
  second: Track,
  ours: [Encounter],
  theirs: [Encounter],
  i: Int,
) {
  require are_right_encounters(first, second, ours), are_right_encounters(first, second, theirs)
  require 0 <= i < ours.size
  claim theirs.has(ours[i])

  one = ours[i]
  encounter_is_held(first, second, theirs, one, one.end.micros())
  if theirs.first_where(other => other.start <= one.start and one.end <= other.end) is some(other) {
    encounter_is_held(first, second, ours, other, other.end.micros())
    same_approach(first, second, one.closest, other.closest, one.start.micros(), one.end.micros())
  }
}

// One listed encounter holds all of a true one as far as `tick`, by induction on its microseconds.
proof fn encounter_is_held(
  first: Track,
  second: Track,
  encounters: [Encounter],
  one: Encounter,
  tick: Int,
) {
  require are_right_encounters(first, second, encounters), is_right_encounter(first, second, one)
  require one.start.micros() <= tick <= one.end.micros()
  decreases tick - one.start.micros()
  claim any listed in encounters { listed.start <= one.start and tick <= listed.end.micros() }

  if tick > one.start.micros() {
    encounter_is_held(first, second, encounters, one, tick - 1)

    // They're too close inside the latest microsecond.
    prove is_close_during(first, second, tick - 1)

    // So a listed encounter holds all of it.
    prove any listed in encounters { listed.start.micros() < tick <= listed.end.micros() }
  } else if one.start < one.end {
    // They're too close inside the first microsecond.
    prove is_close_during(first, second, tick)
  } else {
    prove every time: Instant {
      if one.closest.is_at(first, second, time) { is_too_close(first, second, time) }
    } by {
      reach = first.radius.units + second.radius.units
      within_more(first, second, time, one.closest.distance.units, reach)
    }
  }
}

proof fn same_gaps(first: Track, second: Track, ours: [Span], theirs: [Span]) {
  require are_right_gaps(first, second, ours), are_right_gaps(first, second, theirs)
  claim ours == theirs

  // Each of our spans is one of theirs.
  prove every i in 0..ours.size { theirs.has(ours[i]) } by {
    has_gap(first, second, ours, theirs, i)
  }

  // The same goes the other way.
  prove every i in 0..theirs.size { ours.has(theirs[i]) } by {
    has_gap(first, second, theirs, ours, i)  // The lists swap roles.
  }

  // Both lists are in order, so having the same members makes them equal.
  same_members_sorted(ours, theirs, (one, other) => one.start < other.start)
}

proof fn has_gap(first: Track, second: Track, ours: [Span], theirs: [Span], i: Int) {
  require are_right_gaps(first, second, ours), are_right_gaps(first, second, theirs)
  require 0 <= i < ours.size
  claim theirs.has(ours[i])

  one = ours[i]
  gap_is_held(first, second, theirs, one, one.end.micros())
  if theirs.first_where(other => other.start <= one.start and one.end <= other.end) is some(other) {
    gap_is_held(first, second, ours, other, other.end.micros())
  }
}

// One listed span holds all of a true gap as far as `tick`, since spans only touch at a known time.
proof fn gap_is_held(first: Track, second: Track, spans: [Span], one: Span, tick: Int) {
  require are_right_gaps(first, second, spans), one.is_gap(first, second)
  require one.start.micros() <= tick <= one.end.micros()
  decreases tick - one.start.micros()
  claim any span in spans { span.start <= one.start and tick <= span.end.micros() }

  if tick > one.start.micros() { prove is_unknown(first, second, just_after(tick - 1)) }

  if tick > one.start.micros() + 1 { gap_is_held(first, second, spans, one, tick - 1) }
}

// Nothing that makes a report right depends on the order of the tracks.
pub proof fn being_right_is_mutual(first: Track, second: Track, report: Report) {
  require is_right(first, second, report)
  claim is_right(second, first, report)

  meaning_is_mutual(first, second)
  prove is_right_closest(second, first, report.closest)
  prove every listed in report.encounters { is_right_encounter(second, first, listed) }
}

pub proof fn meaning_is_mutual(first: Track, second: Track) {
  claim every time: Instant {
    is_known(first, second, time) == is_known(second, first, time)
      and is_unknown(first, second, time) == is_unknown(second, first, time)
      and squared_distance(first, second, time) == squared_distance(second, first, time)
  }
}
