// Finds when things that move along timed paths come too close.

pub module

part proofs/nearmiss

import ./blocks { are_in_order, find_blocks, lists_all, windows_between }
import ./findings {
  Findings, Spell, is_below, is_close_during, is_least, is_reached, is_reached_at, meets_in,
  solve_stretches, spell_has_its_least,
}
import ./meaning {
  Instant, earliest_tick, instant, is_always_close_from, is_always_close_until, is_closest,
  is_known, is_too_close, is_unknown, is_within, latest_tick, square, squared_distance, stays_clear,
  would_be_clear,
}
import ./overlap { delayed_beside }
import ./parking { end_parked_too_close, start_parked_too_close }
import ./proofs/arithmetic { is_transitive }
import ./proofs/limits { distance_is_limited }
import ./runs { Run }
import ./separation { Minimum, max_distance }
import ./timeline { are_separate, has_span, just_after, line_up }
import ./tracks

pub type Length = tracks.Length
pub type Coordinate = tracks.Coordinate
pub type Radius = tracks.Radius
pub type Sample = tracks.Sample
pub type Presence = tracks.Presence
pub type Track = tracks.Track
pub type TrackError = tracks.TrackError
pub type CutError = tracks.CutError
pub type Span = timeline.Span
pub type Chart = blocks.Chart
pub type Window = blocks.Window
pub type Block = blocks.Block
pub type Reason = blocks.Reason

// When two things are closest, and the distance between their centres then. The time is rounded
// down to a microsecond, and is the earliest if there's a tie. The distance is rounded up to a
// millionth, so it's at most the two radii added together exactly when the two are too close.
pub data Approach { time: Duration, distance: Length }

// An unbroken time in which the distance is at most the two radii added together. Its start is
// rounded down to a microsecond and its end is rounded up, so it covers the whole encounter, as far
// as the outermost samples.
pub data Encounter {
  start: Duration,
  end: Duration,
  closest: Approach,
  // The two had always been parked too close, so `start` is only the earliest sample of either.
  has_no_start: Bool = false,
  // The two stay parked too close for ever, so `end` is only the latest sample of either.
  has_no_end: Bool = false,
}

pub data Report {
  // This only covers the times when both positions are known, and is none if there aren't any.
  closest: Approach?,
  // These are in order, and no two of them overlap or touch.
  encounters: List<Encounter>,
  // The times, in order, when both things are present and either one is in a gap.
  unknown: List<Span>,
}

// Compares two tracks while both things are present, from the earliest sample of either to the
// latest. If both are parked beyond that, an encounter that's under way there is marked as having
// no start or no end. The order of the tracks makes no difference.
pub fn compare(first: Track, second: Track) -> Report {
  // Only one report meets these three, which are spelled out at the end of this file.
  claim are_right_encounters(first, second, result.encounters)
  claim are_right_gaps(first, second, result.unknown)
  claim is_right_closest(first, second, result.closest)

  // Encounters stop at the outermost samples, and only the first and the last can be marked.
  claim every listed in result.encounters { listed.is_among_samples(first, second) }
  claim every i in 1..result.encounters.size {
    not result.encounters[i - 1].has_no_end and not result.encounters[i].has_no_start
  }

  claim nothing_is_closer(first, second, result.closest)

  // The only recursion is in the library that multiplies and divides big integers.
  claim never panics except ["deep recursion"]
  claim terminates

  times = line_up(first, second)
  found = solve_stretches(first, second, times.known)
  var encounters = rounded_encounters(found, first, second)
  mark_endless(edit encounters, first, second)
  Report { closest: rounded_closest(found, first, second), encounters, unknown: times.unknown }
}

// The tracks are only here for the claims.
fn rounded_closest(found: Findings, first: Track, second: Track) -> Approach? {
  proved require found.are_true(first, second), found.are_complete(first, second)
  claim is_right_closest(first, second, result)
  claim nothing_is_closer(first, second, result)

  proof findings_are_in_range(first, second, found)
  closest = found.closest.map(approach)
  proof if found.closest is some(exact) and closest is some(rounded) {
    (start, end) = (earliest_tick(first, second), latest_tick(first, second))
    rounding_keeps_least(first, second, exact, rounded, start, end)
  }

  closest
}

// None of these is marked yet. The tracks are only here for the claims.
fn rounded_encounters(found: Findings, first: Track, second: Track) -> List<Encounter> {
  proved require found.are_true(first, second), found.are_complete(first, second)
  claim are_the_encounters(first, second, result)
  claim every listed in result { not listed.has_no_start and not listed.has_no_end }
  claim every i, listed in result { listed.has_right_closest(first, second) } by {
    spell = found.spells[i]
    spell_has_its_least(first, second, found, i)
    rounding_keeps_least(first, second, spell.closest, listed.closest, spell.start, spell.end)
  }

  claim every listed in result { listed.is_among_samples(first, second) } by {
    stays_between_samples(first, second, listed)
  }

  proof findings_are_in_range(first, second, found)
  encounters = found.spells.map(encounter)
  prove every i, listed in encounters { listed.happens(first, second) } by {
    rounding_keeps_approach(first, second, found.spells[i].closest, listed.closest)
  }

  encounters
}

fn approach(minimum: Minimum) -> Approach {
  proved require minimum.squared.is_in_range()
  claim rounds(minimum, result)

  Approach { time: minimum.time * 1us, distance: Length.units(minimum.squared.root()) }
}

fn encounter(spell: Spell) -> Encounter {
  proved require spell.closest.squared.is_in_range()
  claim result.start.micros() == spell.start and result.end.micros() == spell.end
  claim rounds(spell.closest, result.closest)
  claim not result.has_no_start and not result.has_no_end

  Encounter { start: spell.start * 1us, end: spell.end * 1us, closest: approach(spell.closest) }
}

// If the two are parked too close at one end, they're too close at the outermost sample there, so
// that's part of the outermost encounter. Its times can't tell us, since they're rounded outward.
fn mark_endless(edit encounters: List<Encounter>, first: Track, second: Track) {
  proved require are_the_encounters(first, second, encounters)
  proved require every listed in encounters { not listed.has_no_start and not listed.has_no_end }
  claim encounters.size == (old encounters).size
  claim every i, listed in encounters {
    listed.start == (old encounters)[i].start
      and listed.end == (old encounters)[i].end
      and listed.closest == (old encounters)[i].closest
  }

  claim every i, listed in encounters { listed.has_right_marks(first, second) } by {
    only_first_has_no_start(first, second, old encounters, i)
    only_last_has_no_end(first, second, old encounters, i)
  }

  if edit encounters.first() is some(earliest) {
    earliest.has_no_start = start_parked_too_close(first, second)
  }

  if edit encounters.last() is some(latest) {
    latest.has_no_end = end_parked_too_close(first, second)
  }
}

// Returns true if the two are known to stay clear for all the time that they share. Touching isn't
// clear, and nor is a gap.
pub fn is_clear(first: Track, second: Track) -> Bool {
  claim result == stays_clear(first, second)
  claim never panics except ["deep recursion"]
  claim terminates

  times = line_up(first, second)
  times.unknown.is_empty() and not times.known.any(stretch => meets_in(first, second, stretch))
}

// Returns the earliest of the candidate delays, which may be in any order, at which `track` is
// known to be clear of all the others. Returns none if no candidate is. It fails only if a delay
// that it tries would move a sample outside the range of a Duration.
pub fn first_clear_delay(track: Track, others: [Track], candidates: [Duration]) -> Duration?
    fails TrackError {
  claim if succeeds and result is some(delay) {
    candidates.has(delay)
      and track.delayed(delay) returns delayed
      and every other in others { stays_clear(delayed, other) }
  }

  claim if succeeds {
    every candidate in candidates {
      (result is some(delay) and delay <= candidate) or is_blocked(track, others, candidate)
    }
  }

  // A candidate that's out of range never hides an earlier one that's clear.
  claim if fails {
    any refused in candidates {
      track.delayed(refused) fails _ and every candidate in candidates {
        refused <= candidate or is_blocked(track, others, candidate)
      }
    }
  }

  claim never panics except ["deep recursion"]
  claim terminates

  for delay in candidates.sorted() {
    track.check_delay(delay)
    if others.all(other => is_clear(delayed_beside(track, delay, other), other)) { return delay }
  }

  none
}

pub data BackwardRange { earliest: Duration, latest: Duration }

pub BackwardRange is Shown {
  fn text(self) -> Text {
    "the earliest delay, {@earliest}, is after the latest, {@latest}"
  }
}

// Charts every whole microsecond of delay from `earliest` to `latest`, both included: when `track`
// is known to be clear of all the others, and which of them rules out the rest. It fails only if
// the range is backward, or either end would move a sample outside the range of a Duration.
pub fn chart_delays(track: Track, others: [Track], earliest: Duration, latest: Duration) -> Chart
    fails BackwardRange | TrackError {
  spec from = earliest.micros()
  spec to = latest.micros()
  claim succeeds == (earliest <= latest and track.allows(earliest) and track.allows(latest))

  // The windows hold just the clear delays in the range, in order, and are as long as they can be.
  claim if succeeds {
    every delay: Int {
      (any window in result.windows { window.has(delay) })
        == (from <= delay <= to and every other in others { would_be_clear(track, delay, other) })
    }
  }

  claim if succeeds {
    (every window in result.windows { window.first <= window.last })
      and every i in 1..result.windows.size {
        result.windows[i - 1].last.micros() + 1 < result.windows[i].first.micros()
      }
  }

  // No block is invented, split, wrongly marked, missed, repeated or out of order.
  claim if succeeds {
    every block in result.blocks {
      block.other < others.size and block.is_right(track, others[block.other], from, to)
    }
  }

  claim if succeeds {
    every index, other in others {
      every reason: Reason {
        lists_all(result.blocks, track, other, index, reason, from, to)
      }
    }
  }

  claim if succeeds { are_in_order(result.blocks) }
  claim never panics except ["deep recursion"]
  claim terminates

  if earliest > latest { fail BackwardRange { earliest, latest } }
  track.check_delay(earliest)
  track.check_delay(latest)

  range = Run { first: earliest.micros(), last: latest.micros() }
  found = find_blocks(track, others, range)
  Chart { windows: windows_between(found, range), blocks: found }
}

// The claims above are written in terms of meaning.stet and these definitions.

internal spec fn are_right_encounters(
  first: Track,
  second: Track,
  encounters: [Encounter],
) -> Bool {
  are_the_encounters(first, second, encounters)
    and every listed in encounters { is_right_encounter(first, second, listed) }
}

// No encounter is missed, invented or split.
spec fn are_the_encounters(first: Track, second: Track, encounters: [Encounter]) -> Bool {
  (every time: Instant {
    if is_too_close(first, second, time) {
      any listed in encounters { time.is_in(listed.start.micros(), listed.end.micros()) }
    }
  })
    and (every listed in encounters { listed.happens(first, second) })
    and every later in 0..encounters.size {
      every earlier in 0..later { encounters[earlier].end < encounters[later].start }
    }
}

internal spec fn is_right_encounter(first: Track, second: Track, listed: Encounter) -> Bool {
  listed.happens(first, second)
    and listed.has_right_marks(first, second)
    and listed.has_right_closest(first, second)
}

// The unknown spans hold the gaps and nothing else, in order, with none repeated or split.
internal spec fn are_right_gaps(first: Track, second: Track, spans: [Span]) -> Bool {
  (every time: Instant {
    if is_unknown(first, second, time) { has_span(spans, time) }
  })
    and (every span in spans { span.is_gap(first, second) })
    and are_separate(first, second, spans)
}

// The closest approach is the least before it's rounded, and a tie goes to the earliest.
internal spec fn is_right_closest(first: Track, second: Track, closest: Approach?) -> Bool {
  if closest is some(least) {
    least.is_closest_in(first, second, earliest_tick(first, second), latest_tick(first, second))
  } else {
    every time: Instant { not is_known(first, second, time) }
  }
}

// Nothing that's known is closer by a whole millionth.
spec fn nothing_is_closer(first: Track, second: Track, closest: Approach?) -> Bool {
  every time: Instant {
    if is_known(first, second, time) {
      closest is some(least) and not is_within(first, second, time, least.distance.units - 1)
    }
  }
}

spec fn is_blocked(track: Track, others: [Track], delay: Duration) -> Bool {
  track.delayed(delay) returns delayed and any other in others { not stays_clear(delayed, other) }
}

// In the microsecond that's given, the two are known to be that far apart, once it's rounded up.
internal spec fn Approach.happens(self, first: Track, second: Track) -> Bool {
  any time: Instant { @is_at(first, second, time) }
}

internal spec fn Approach.is_closest_in(
  self,
  first: Track,
  second: Track,
  start: Int,
  end: Int,
) -> Bool {
  any time: Instant {
    @is_at(first, second, time) and is_closest(first, second, time, start, end)
  }
}

internal spec fn Approach.is_at(self, first: Track, second: Track, time: Instant) -> Bool {
  time.tick == @time.micros()
    and is_known(first, second, time)
    and is_within(first, second, time, @distance.units)
    and not is_within(first, second, time, @distance.units - 1)
}

// The two are too close at its closest approach, and strictly inside every microsecond from its
// start to its end. So an end that falls exactly on a microsecond isn't widened.
internal spec fn Encounter.happens(self, first: Track, second: Track) -> Bool {
  @start <= @closest.time <= @end
    and @closest.happens(first, second)
    and @closest.distance.units <= first.radius.units + second.radius.units
    and every tick in @start.micros()..@end.micros() { is_close_during(first, second, tick) }
}

spec fn Encounter.is_among_samples(self, first: Track, second: Track) -> Bool {
  earliest_tick(first, second) <= @start.micros() and @end.micros() <= latest_tick(first, second)
}

spec fn Encounter.has_right_closest(self, first: Track, second: Track) -> Bool {
  @closest.is_closest_in(first, second, @start.micros(), @end.micros())
}

// It's marked exactly when it has no start or no end.
internal spec fn Encounter.has_right_marks(self, first: Track, second: Track) -> Bool {
  @has_no_start == is_always_close_until(first, second, @start.micros())
    and @has_no_end == is_always_close_from(first, second, @end.micros())
}
