// Finds when things that move along timed paths come too close.

pub module

import ./meaning { Instant, is_known, is_too_close, squared_distance, stays_clear }
import ./proofs/stretches { describes, legs_give_distance, minimum_decides, stretch_is_known }
import ./separation { Minimum, Separation }
import ./timeline { Stretch, Tick, line_up }
import ./tracks

pub type Length = tracks.Length
pub type Coordinate = tracks.Coordinate
pub type Radius = tracks.Radius
pub type Sample = tracks.Sample
pub type Presence = tracks.Presence
pub type Track = tracks.Track
pub type TrackError = tracks.TrackError
pub type Span = timeline.Span

// When two things are closest, and the distance between their centres then. The time is rounded
// down to a microsecond, and is the earliest if there's a tie. The distance is rounded up to a
// millionth, so it's at most the two radii added together exactly when the two are too close.
pub data Approach { time: Duration, distance: Length }

// An unbroken time in which the distance is at most the two radii added together. Its start is
// rounded down to a microsecond and its end is rounded up, so it covers the whole encounter.
pub data Encounter { start: Duration, end: Duration, closest: Approach }

pub data Report {
  // This only covers the times when both positions are known, and is none if there aren't any.
  closest: Approach?,
  // These are in order, and no two of them overlap or touch.
  encounters: List<Encounter>,
  // The times, in order, when both things are present and either one is in a gap.
  unknown: List<Span>,
}

// An encounter that's still being put together, whose closest approach isn't rounded yet.
data Spell { start: Tick, end: Tick, closest: Minimum }

// Compares two tracks over all the time that they share. Their order makes no difference.
pub fn compare(first: Track, second: Track) -> Report {
  times = line_up(first, second)
  var spells = List<Spell>()
  var closest: Minimum? = none
  for stretch in times.known {
    apart = separation_in(first, second, stretch)
    minimum = apart.minimum(stretch.start, stretch.end)
    if minimum.squared.compare_with(reach(first, second)) <= 0 {
      (start, end) = apart.time_within(reach(first, second), stretch.start, stretch.end)
      add_or_extend(edit spells, Spell { start, end, closest: minimum })
    }

    if is_new_closest(minimum, closest) { closest = minimum }
  }

  Report {
    closest: closest.map(approach),
    encounters: spells.map(encounter),
    unknown: times.unknown,
  }
}

// An encounter that spans samples is found a stretch at a time, and each part touches the last.
fn add_or_extend(edit spells: List<Spell>, take part: Spell) {
  if edit spells.last() is some(latest) and latest.end == part.start {
    latest.end = part.end
    if part.closest.squared.is_less_than(latest.closest.squared) { latest.closest = part.closest }
  } else {
    spells.push(part)
  }
}

fn is_new_closest(minimum: Minimum, so_far: Minimum?) -> Bool {
  if so_far is some(closest) { minimum.squared.is_less_than(closest.squared) } else { true }
}

fn approach(minimum: Minimum) -> Approach {
  Approach { time: minimum.time * 1us, distance: Length.units(minimum.squared.root()) }
}

fn encounter(spell: Spell) -> Encounter {
  Encounter { start: spell.start * 1us, end: spell.end * 1us, closest: approach(spell.closest) }
}

// Returns true if the two are known to stay clear for all the time that they share. Touching isn't
// clear, and nor is a gap.
pub fn is_clear(first: Track, second: Track) -> Bool {
  claim result == stays_clear(first, second)

  times = line_up(first, second)
  prove if not times.unknown.is_empty() {
    times.unknown[0].is_gap(first, second) and not stays_clear(first, second)
  }

  times.unknown.is_empty() and not times.known.any(stretch => meets_in(first, second, stretch))
}

// Returns the earliest of the candidate delays, which may be in any order, at which `track` is
// known to be clear of all the others. Returns none if no candidate is. It fails only if a delay
// that it tries would move a sample outside the range of a Duration.
pub fn first_clear_delay(track: Track, others: [Track], candidates: [Duration]) -> Duration?
    fails TrackError {
  claim if succeeds and result is some(delay) {
    candidates.has(delay)
      and track.delayed(delay) returns delayed
      and every other in others { stays_clear(delayed, other) }
  }

  claim if succeeds {
    every candidate in candidates {
      (result is some(delay) and delay <= candidate) or is_blocked(track, others, candidate)
    }
  }

  claim if fails {
    any candidate in candidates { track.delayed(candidate) fails _ }
  }

  in_order = candidates.sorted()
  for index, delay in in_order {
    invariant every earlier in in_order[..index] { is_blocked(track, others, earlier) }

    delayed = track.delayed(delay)
    if others.all(other => is_clear(delayed, other)) { return delay }
  }

  none
}

fn meets_in(first: Track, second: Track, stretch: Stretch) -> Bool {
  proved require stretch.fits(first, second)
  claim result == any time: Instant {
    time.is_in(stretch.start, stretch.end) and is_too_close(first, second, time)
  }

  apart = separation_in(first, second, stretch)
  minimum = apart.minimum(stretch.start, stretch.end)
  proof minimum_decides(
    first,
    second,
    stretch,
    apart,
    minimum,
    first.radius.units + second.radius.units,
  )
  minimum.squared.compare_with(reach(first, second)) <= 0
}

fn separation_in(first: Track, second: Track, stretch: Stretch) -> Separation {
  proved require stretch.fits(first, second)
  claim describes(result, first, second, stretch)

  apart = Separation(first.leg(stretch.first_leg), second.leg(stretch.second_leg))
  prove every time: Instant {
    if time.is_in(stretch.start, stretch.end) {
      is_known(first, second, time)
        and apart.value(time).equals(squared_distance(first, second, time))
    }
  } by {
    legs_give_distance(first, second, stretch, apart.value(time), time)
    stretch_is_known(first, second, stretch, time)
  }

  apart
}

// The distance at which the two touch, in a Length's units.
fn reach(first: Track, second: Track) -> Int { first.radius.units + second.radius.units }

spec fn is_blocked(track: Track, others: [Track], delay: Duration) -> Bool {
  track.delayed(delay) returns delayed and any other in others { not stays_clear(delayed, other) }
}
