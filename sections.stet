// The sections that a chart's search halves a track into, and a test for two that can't meet.

import ./apart { shown_apart_by_direction, stay_apart }
import ./budget { Budget, Work }
import ./routes { Route, shown_apart_by_place }
import ./tracks { Sample, Track, reach }

// Some of a track's legs, by number. Both ends are included.
internal data Section { first: Size, last: Size } where first <= last

internal fn all_legs(track: Track) -> Section { Section { first: 0, last: track.samples.size } }

fn Section.size(self) -> Int { @last - @first + 1 }

internal fn Section.halves(self) -> (Section, Section) {
  require @first < @last

  middle = @first + (@last - @first) / 2
  (Section { first: @first, last: middle }, Section { first: middle + 1, last: @last })
}

fn samples_in(track: Track, section: Section) -> [Sample] {
  require section.last <= track.samples.size

  track.samples[max(section.first - 1, 0)..min(section.last + 1, track.samples.size)]
}

// If this returns true, the sections never meet, at any delay. False only means that this wasn't
// shown. It looks for one direction that separates them. Halving by time won't find one for routes
// that keep coming back to the same places, so if the budget allows, it groups their legs by place.
internal fn shown_apart(
  track: Track,
  ours: Section,
  other: Track,
  theirs: Section,
  edit budget: Budget,
  expected: Work,
) -> Bool {
  require ours.last <= track.samples.size, theirs.last <= other.samples.size
  claim if result { sections_stay_apart(track, ours, other, theirs) }

  (legs, limit) = (ours.size() + theirs.size(), reach(track, other))
  budget.count_halving(legs)
  if shown_apart_by_direction(samples_in(track, ours), samples_in(other, theirs), limit) {
    return true
  }

  var allowance = budget.allowance_for(legs, expected) else return false
  our_route = Route(track, ours.first, ours.last)
  their_route = Route(other, theirs.first, theirs.last)
  is_shown = shown_apart_by_place(our_route, their_route, limit, edit allowance)
  if is_shown { budget.count_success(legs, expected) } else { budget.count_failure(allowance) }
  is_shown
}

// The claim above is written in terms of this definition.

internal spec fn sections_stay_apart(
  track: Track,
  ours: Section,
  other: Track,
  theirs: Section,
) -> Bool {
  require ours.last <= track.samples.size, theirs.last <= other.samples.size

  every i in ours.first..=ours.last {
    every j in theirs.first..=theirs.last {
      stay_apart(track.known_leg(i), other.known_leg(j), reach(track, other))
    }
  }
}
