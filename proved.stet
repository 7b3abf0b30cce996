// Laws about the package that no single call can claim. Its users don't import this file.

import ./meaning {
  Instant, Place, first_tick, instant, is_in_gap, is_known, is_present, is_shared, is_too_close,
  is_unknown, is_within, last_tick, place_at, reached, square, squared_between, squared_distance,
  stays_clear,
}
import ./nearmiss { Report, Track, compare, is_clear }
import ./proofs/reports { being_right_is_mutual, is_right, same_report }
import ./proofs/stretches { is_exactly, is_same_place, same_distance }
import ./separation { is_transitive }

// Being clear in the shared time is enough, even for things that are parked for ever: whenever both
// are present, neither is in a gap, and they don't touch.
pub proof fn clear_things_never_touch(first: Track, second: Track, time: Instant) {
  require is_present(first, time), is_present(second, time)
  claim if is_clear(first, second) {
    not is_in_gap(first, time)
      and not is_in_gap(second, time)
      and not is_within(first, second, time, first.radius.units + second.radius.units)
  }

  // Outside the shared time, both stand where they are at its nearer edge.
  if not is_shared(first, second, time) {
    earliest = min(first_tick(first), first_tick(second))
    edge = if time.is_from(earliest) { max(last_tick(first), last_tick(second)) } else { earliest }
    stands_still(first, time, edge)
    stands_still(second, time, edge)
    same_distance(
      place_at(first, time),
      place_at(first, instant(edge)),
      place_at(second, time),
      place_at(second, instant(edge)),
    )
    is_transitive(
      squared_distance(first, second, instant(edge)),
      squared_distance(first, second, time),
      square(first.radius.units + second.radius.units),
    )
    prove is_known(first, second, instant(edge))
  }
}

proof fn stands_still(track: Track, time: Instant, edge: Int) {
  require time.tick < edge <= first_tick(track) or last_tick(track) <= edge <= time.tick
  claim is_same_place(place_at(track, time), place_at(track, instant(edge)))
  claim not is_in_gap(track, time) and not is_in_gap(track, instant(edge))

  if time.tick < edge { prove reached(track, time.tick) == 0 }
}

pub proof fn being_clear_is_mutual(first: Track, second: Track) {
  claim is_clear(first, second) == is_clear(second, first)

  prove every time: Instant {
    is_unknown(first, second, time) == is_unknown(second, first, time)
      and is_too_close(first, second, time) == is_too_close(second, first, time)
  }
}

// The claims on `compare` fix its answer: no other report meets them.
pub proof fn only_one_report_is_right(first: Track, second: Track, report: Report) {
  require is_right(first, second, report)
  claim if compare(first, second) returns answer { answer == report }

  if compare(first, second) returns answer { same_report(first, second, answer, report) }
}

pub proof fn comparing_is_mutual(first: Track, second: Track) {
  claim if compare(first, second) returns answer and compare(second, first) returns swapped {
    answer == swapped
  }

  if compare(first, second) returns answer and compare(second, first) returns swapped {
    being_right_is_mutual(second, first, swapped)
    same_report(first, second, answer, swapped)
  }
}
