// Laws about the package that no single call can claim. Its users don't import this file.

import ./blocks { is_ruled_out }
import ./meaning {
  Instant, Place, earliest_tick, first_tick, instant, is_always_close_from, is_always_close_until,
  is_in_contact, is_in_gap, is_known, is_present, is_shared, is_too_close, is_unknown, is_within,
  last_tick, latest_tick, place_at, reached, square, squared_between, squared_distance, stays_clear,
  would_be_clear, is_almost_at, place_of,
}
import ./nearmiss { Encounter, Report, Track, chart_delays, compare, first_clear_delay, is_clear }
import ./parking { end_parked_too_close, start_parked_too_close }
import ./proofs/arithmetic { is_transitive }
import ./proofs/parts { follows_track }
import ./proofs/places { is_same_place, same_distance }
import ./proofs/reports { being_right_is_mutual, is_right, same_report }
import ./proofs/delays { delay_means_delayed }
import ./timeline { has_span }

// Being clear in the shared time is enough, even for things that are parked for ever: whenever both
// are present, neither is in a gap, and they don't touch.
pub proof fn clear_things_never_touch(first: Track, second: Track, time: Instant) {
  require is_present(first, time), is_present(second, time)
  claim if is_clear(first, second) {
    not is_in_gap(first, time)
      and not is_in_gap(second, time)
      and not is_within(first, second, time, first.radius.units + second.radius.units)
  }

  if not is_shared(first, second, time) { parked_time_is_like_its_edge(first, second, time) }
}

// A report stops at the outermost sample, but hides nothing beyond it. If two parked things are too
// close out there, an encounter runs right up to that sample. They're never closer than reported.
pub proof fn reports_reach_parked_time(first: Track, second: Track, time: Instant) {
  require is_present(first, time), is_present(second, time), not is_shared(first, second, time)

  spec edge = nearer_edge(first, second, time)
  spec reach = first.radius.units + second.radius.units
  claim if compare(first, second) returns report and is_within(first, second, time, reach) {
    any listed in report.encounters {
      edge == (if time.is_from(edge) { listed.end } else { listed.start }).micros()
    }
  }

  claim if compare(first, second) returns report {
    report.closest is some(least) and not is_within(first, second, time, least.distance.units - 1)
  }

  parked_time_is_like_its_edge(first, second, time)
}

// Two things that never part aren't reported as if they did, however late they come together.
pub proof fn never_parting_is_marked(first: Track, second: Track, tick: Int) {
  require is_always_close_from(first, second, tick)
  claim if compare(first, second) returns report {
    report.encounters.last() is some(latest) and latest.has_no_end
  }

  prove is_in_contact(first, second, instant(max(tick, latest_tick(first, second))))
  prove end_parked_too_close(first, second)
  prove is_too_close(first, second, instant(latest_tick(first, second)))
}

// Nor are two that had always been too close reported as if they came together.
pub proof fn never_arriving_is_marked(first: Track, second: Track, tick: Int) {
  require is_always_close_until(first, second, tick)
  claim if compare(first, second) returns report {
    report.encounters.first() is some(earliest) and earliest.has_no_start
  }

  prove is_in_contact(first, second, instant(min(tick, earliest_tick(first, second))))
  prove start_parked_too_close(first, second)
  prove is_too_close(first, second, instant(earliest_tick(first, second)))
}

spec fn nearer_edge(first: Track, second: Track, time: Instant) -> Int {
  earliest = earliest_tick(first, second)
  if time.is_from(earliest) { latest_tick(first, second) } else { earliest }
}

// Outside the shared time, both stand where they are at its nearer edge.
pub proof fn parked_time_is_like_its_edge(first: Track, second: Track, time: Instant) {
  require is_present(first, time), is_present(second, time), not is_shared(first, second, time)

  spec edge = instant(nearer_edge(first, second, time))
  claim not is_in_gap(first, time) and not is_in_gap(second, time) and is_known(first, second, edge)
  claim every distance: Int {
    is_within(first, second, time, distance) == is_within(first, second, edge, distance)
  } by {
    (here, there) = (squared_distance(first, second, time), squared_distance(first, second, edge))
    is_transitive(here, there, square(distance))
    is_transitive(there, here, square(distance))
  }

  stands_still(first, time, edge.tick)
  stands_still(second, time, edge.tick)
  same_distance(
    place_at(first, time),
    place_at(first, edge),
    place_at(second, time),
    place_at(second, edge),
  )
}

proof fn stands_still(track: Track, time: Instant, edge: Int) {
  require time.tick < edge <= first_tick(track) or last_tick(track) <= edge <= time.tick
  claim is_same_place(place_at(track, time), place_at(track, instant(edge)))
  claim not is_in_gap(track, time) and not is_in_gap(track, instant(edge))
}

pub proof fn being_clear_is_mutual(first: Track, second: Track) {
  claim is_clear(first, second) == is_clear(second, first)

  prove every time: Instant {
    is_unknown(first, second, time) == is_unknown(second, first, time)
      and is_too_close(first, second, time) == is_too_close(second, first, time)
  }
}

// The claims on `compare` fix its answer: no other report meets them.
pub proof fn only_one_report_is_right(first: Track, second: Track, report: Report) {
  require is_right(first, second, report)
  claim if compare(first, second) returns answer { answer == report }

  if compare(first, second) returns answer { same_report(first, second, answer, report) }
}

pub proof fn comparing_is_mutual(first: Track, second: Track) {
  claim if compare(first, second) returns answer and compare(second, first) returns swapped {
    answer == swapped
  }

  if compare(first, second) returns answer and compare(second, first) returns swapped {
    being_right_is_mutual(second, first, swapped)
    same_report(first, second, answer, swapped)
  }
}

// A chart's reasons are just what the other calls would say about the delayed track.
pub proof fn reasons_agree_with_reports(track: Track, delay: Duration, other: Track) {
  claim if track.delayed(delay) returns moved and compare(moved, other) returns report {
    is_ruled_out(track, other, delay.micros(), :too_close) == not report.encounters.is_empty()
      and is_ruled_out(track, other, delay.micros(), :unknown) == not report.unknown.is_empty()
  }

  claim if track.delayed(delay) returns moved {
    would_be_clear(track, delay.micros(), other) == stays_clear(moved, other)
  }

  if track.delayed(delay) returns moved {
    delay_means_delayed(track, delay, moved, other)
    reports_show_reasons(moved, other)
  }
}

proof fn reports_show_reasons(first: Track, second: Track) {
  claim if compare(first, second) returns report {
    report.encounters.is_empty() == every time: Instant { not is_too_close(first, second, time) }
  }

  claim if compare(first, second) returns report {
    report.unknown.is_empty() == every time: Instant { not is_unknown(first, second, time) }
  }

  if compare(first, second) returns report {
    if report.encounters.first() is some(listed) { encounter_is_too_close(first, second, listed) }
  }
}

proof fn encounter_is_too_close(first: Track, second: Track, listed: Encounter) {
  require listed.happens(first, second)
  claim any time: Instant { is_too_close(first, second, time) }
}

// A planner who picks a delay from a window gets a track that's clear of all the others.
pub proof fn windows_are_safe(
  track: Track,
  others: [Track],
  earliest: Duration,
  latest: Duration,
  delay: Duration,
) {
  claim if chart_delays(track, others, earliest, latest) returns chart
      and any window in chart.windows { window.has(delay.micros()) } {
    track.delayed(delay) returns moved and every other in others { stays_clear(moved, other) }
  }

  delay_is_clear(track, others, delay)
}

// Given every microsecond in the range as a candidate, the search stops at the first window.
pub proof fn search_stops_at_first_window(
  track: Track,
  others: [Track],
  earliest: Duration,
  latest: Duration,
  candidates: [Duration],
) {
  require every delay: Duration { candidates.has(delay) == (earliest <= delay <= latest) }
  claim if chart_delays(track, others, earliest, latest) returns chart {
    first_clear_delay(track, others, candidates) returns found
      and found == chart.windows.first()?.first
  }

  if chart_delays(track, others, earliest, latest) returns chart
      and first_clear_delay(track, others, candidates) returns found {
    if found is some(delay) {
      delay_is_clear(track, others, delay)
      prove any window in chart.windows { window.has(delay.micros()) }
    }

    if chart.windows.first() is some(window) {
      prove window.has(window.first.micros()) and candidates.has(window.first)
      delay_is_clear(track, others, window.first)
      prove every later in chart.windows { window.first <= later.first }
    }
  }
}

proof fn delay_is_clear(track: Track, others: [Track], delay: Duration) {
  claim if track.delayed(delay) returns moved {
    every other in others {
      would_be_clear(track, delay.micros(), other) == stays_clear(moved, other)
    }
  }

  if track.delayed(delay) returns moved {
    prove every other in others {
      would_be_clear(track, delay.micros(), other) == stays_clear(moved, other)
    } by {
      delay_means_delayed(track, delay, moved, other)
    }
  }
}

// At every instant of the span, a part is present and known just when its track is, and is where
// the track is, to within half a millionth on each axis.
pub proof fn parts_follow_their_tracks(
  track: Track,
  start: Duration,
  end: Duration,
  waits: Bool,
  time: Instant,
) {
  require time.is_in(start.micros(), end.micros())
  claim if track.between(start, end, waits) returns part {
    is_present(part, time) == is_present(track, time)
      and is_in_gap(part, time) == is_in_gap(track, time)
      and is_almost_at(place_at(part, time), place_at(track, time))
  }

  if track.between(start, end, waits) returns part {
    follows_track(part, track, start.micros(), end.micros(), time)
  }
}

// Cutting a track never turns unknown time in the span into clear time.
pub proof fn cuts_hide_no_gap(
  track: Track,
  start: Duration,
  end: Duration,
  waits: Bool,
  other: Track,
  time: Instant,
) {
  require time.is_in(start.micros(), end.micros()), is_unknown(track, other, time)
  claim if track.between(start, end, waits) returns part and compare(part, other) returns report {
    has_span(report.unknown, time) and not is_clear(part, other)
  }

  parts_follow_their_tracks(track, start, end, waits, time)
}

// A robot that waits out a clear delay at its cut isn't hit there, by anything that's present.
pub proof fn waiting_at_a_cut_is_safe(
  track: Track,
  start: Duration,
  end: Duration,
  delay: Duration,
  other: Track,
  time: Instant,
) {
  require start.micros() > first_tick(track)
  require time.is_by(start.micros() + delay.micros()), is_present(other, time)
  claim if track.between(start, end, waits: true) returns part
      and part.delayed(delay) returns moved
      and is_clear(moved, other) {
    not is_in_gap(other, time)
      and not squared_between(place_of(part.samples[0]), place_at(other, time))
        .is_at_most(square(track.radius.units + other.radius.units))
  }

  if track.between(start, end, waits: true) returns part and part.delayed(delay) returns moved {
    clear_things_never_touch(moved, other, time)
    (cut, here, there) = (place_of(part.samples[0]), place_at(moved, time), place_at(other, time))
    prove is_same_place(here, cut)
    same_distance(here, cut, there, there)
    reach = square(track.radius.units + other.radius.units)
    is_transitive(squared_between(here, there), squared_between(cut, there), reach)
  }
}

// Waiting changes nothing but where the thing is before a cut start.
pub proof fn waiting_only_parks_a_cut_start(track: Track, start: Duration, end: Duration) {
  claim (track.between(start, end, waits: true) fails _) == (track.between(start, end) fails _)
  claim if track.between(start, end, waits: true) returns waiting
      and track.between(start, end) returns part {
    waiting.samples == part.samples
      and waiting.radius == part.radius
      and waiting.max_gap == part.max_gap
      and waiting.after == part.after
      and waiting.before == if start.micros() > first_tick(track) { :parked } else { part.before }
  }
}
