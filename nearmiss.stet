// Finds when things that move along timed paths come too close.

pub module

import ./separation { Separation }
import ./timeline { Stretch, line_up }
import ./tracks

pub type Length = tracks.Length
pub type Coordinate = tracks.Coordinate
pub type Radius = tracks.Radius
pub type Sample = tracks.Sample
pub type Presence = tracks.Presence
pub type Track = tracks.Track
pub type TrackError = tracks.TrackError

// Returns true if the two are known to stay clear for all the time that they share. Touching isn't
// clear, and nor is a gap.
pub fn is_clear(first: Track, second: Track) -> Bool {
  times = line_up(first, second)
  times.unknown.is_empty() and not times.known.any(stretch => meets_in(first, second, stretch))
}

fn meets_in(first: Track, second: Track, stretch: Stretch) -> Bool {
  apart = Separation(first.leg(stretch.first_leg), second.leg(stretch.second_leg))
  apart.least(stretch.start, stretch.end).compare_with(reach(first, second)) <= 0
}

// The distance at which the two touch, in a Length's units.
fn reach(first: Track, second: Track) -> Int { first.radius.units + second.radius.units }
