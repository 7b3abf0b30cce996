// Finds when things that move along timed paths come too close.

pub module

import ./separation { Separation }
import ./timeline { Stretch, line_up }
import ./tracks

pub type Length = tracks.Length
pub type Coordinate = tracks.Coordinate
pub type Radius = tracks.Radius
pub type Sample = tracks.Sample
pub type Presence = tracks.Presence
pub type Track = tracks.Track
pub type TrackError = tracks.TrackError
pub type Span = timeline.Span

// An unbroken time in which the distance is at most the two radii added together. Its start is
// rounded down to a microsecond and its end is rounded up, so it covers the whole encounter.
pub data Encounter { start: Duration, end: Duration }

pub data Report {
  // These are in order, and no two of them overlap or touch.
  encounters: List<Encounter>,
  // The times, in order, when both things are present and either one is in a gap.
  unknown: List<Span>,
}

// Compares two tracks over all the time that they share. Their order makes no difference.
pub fn compare(first: Track, second: Track) -> Report {
  times = line_up(first, second)
  var encounters = List<Encounter>()
  for stretch in times.known {
    apart = Separation(first.leg(stretch.first_leg), second.leg(stretch.second_leg))
    if apart.least(stretch.start, stretch.end).compare_with(reach(first, second)) <= 0 {
      (entry, exit) = apart.time_within(reach(first, second), stretch.start, stretch.end)
      add_or_extend(edit encounters, Encounter { start: entry * 1us, end: exit * 1us })
    }
  }

  Report { encounters, unknown: times.unknown }
}

// An encounter that spans samples is found a stretch at a time, and each part touches the last.
fn add_or_extend(edit encounters: List<Encounter>, part: Encounter) {
  if edit encounters.last() is some(latest) and latest.end == part.start {
    latest.end = part.end
  } else {
    encounters.push(part)
  }
}

// Returns true if the two are known to stay clear for all the time that they share. Touching isn't
// clear, and nor is a gap.
pub fn is_clear(first: Track, second: Track) -> Bool {
  times = line_up(first, second)
  times.unknown.is_empty() and not times.known.any(stretch => meets_in(first, second, stretch))
}

fn meets_in(first: Track, second: Track, stretch: Stretch) -> Bool {
  apart = Separation(first.leg(stretch.first_leg), second.leg(stretch.second_leg))
  apart.least(stretch.start, stretch.end).compare_with(reach(first, second)) <= 0
}

// The distance at which the two touch, in a Length's units.
fn reach(first: Track, second: Track) -> Int { first.radius.units + second.radius.units }
