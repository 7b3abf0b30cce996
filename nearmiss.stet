// Finds when things that move along timed paths come too close.

pub module

import ./findings { Findings, Spell, meets_in }
import ./meaning { stays_clear }
import ./separation { Minimum }
import ./timeline { line_up }
import ./tracks

pub type Length = tracks.Length
pub type Coordinate = tracks.Coordinate
pub type Radius = tracks.Radius
pub type Sample = tracks.Sample
pub type Presence = tracks.Presence
pub type Track = tracks.Track
pub type TrackError = tracks.TrackError
pub type Span = timeline.Span

// When two things are closest, and the distance between their centres then. The time is rounded
// down to a microsecond, and is the earliest if there's a tie. The distance is rounded up to a
// millionth, so it's at most the two radii added together exactly when the two are too close.
pub data Approach { time: Duration, distance: Length }

// An unbroken time in which the distance is at most the two radii added together. Its start is
// rounded down to a microsecond and its end is rounded up, so it covers the whole encounter.
pub data Encounter { start: Duration, end: Duration, closest: Approach }

pub data Report {
  // This only covers the times when both positions are known, and is none if there aren't any.
  closest: Approach?,
  // These are in order, and no two of them overlap or touch.
  encounters: List<Encounter>,
  // The times, in order, when both things are present and either one is in a gap.
  unknown: List<Span>,
}

// Compares two tracks over all the time that they share. Their order makes no difference.
pub fn compare(first: Track, second: Track) -> Report {
  times = line_up(first, second)
  var found = Findings { spells: [], closest: none }
  for stretch in times.known { found.add(first, second, stretch) }

  Report {
    closest: found.closest.map(approach),
    encounters: found.spells.map(encounter),
    unknown: times.unknown,
  }
}

fn approach(minimum: Minimum) -> Approach {
  Approach { time: minimum.time * 1us, distance: Length.units(minimum.squared.root()) }
}

fn encounter(spell: Spell) -> Encounter {
  Encounter { start: spell.start * 1us, end: spell.end * 1us, closest: approach(spell.closest) }
}

// Returns true if the two are known to stay clear for all the time that they share. Touching isn't
// clear, and nor is a gap.
pub fn is_clear(first: Track, second: Track) -> Bool {
  claim result == stays_clear(first, second)

  times = line_up(first, second)
  prove if not times.unknown.is_empty() {
    times.unknown[0].is_gap(first, second) and not stays_clear(first, second)
  }

  times.unknown.is_empty() and not times.known.any(stretch => meets_in(first, second, stretch))
}

// Returns the earliest of the candidate delays, which may be in any order, at which `track` is
// known to be clear of all the others. Returns none if no candidate is. It fails only if a delay
// that it tries would move a sample outside the range of a Duration.
pub fn first_clear_delay(track: Track, others: [Track], candidates: [Duration]) -> Duration?
    fails TrackError {
  claim if succeeds and result is some(delay) {
    candidates.has(delay)
      and track.delayed(delay) returns delayed
      and every other in others { stays_clear(delayed, other) }
  }

  claim if succeeds {
    every candidate in candidates {
      (result is some(delay) and delay <= candidate) or is_blocked(track, others, candidate)
    }
  }

  claim if fails {
    any candidate in candidates { track.delayed(candidate) fails _ }
  }

  in_order = candidates.sorted()
  for index, delay in in_order {
    invariant every earlier in in_order[..index] { is_blocked(track, others, earlier) }

    delayed = track.delayed(delay)
    if others.all(other => is_clear(delayed, other)) { return delay }
  }

  none
}

spec fn is_blocked(track: Track, others: [Track], delay: Duration) -> Bool {
  track.delayed(delay) returns delayed and any other in others { not stays_clear(delayed, other) }
}
