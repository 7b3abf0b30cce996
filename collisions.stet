// Finds the delays at which one track comes too close to another.
//
// Any leg of one might meet any leg of the other. So the search keeps halving the tracks, and drops
// two sections that are far apart, or could only meet at delays that don't need looking at.
//
// Halving by time doesn't separate routes that keep coming back to the same places. So if the first
// half of a section was slow, some of that time again goes on `never_come_near` for the second.

part proofs/collisions

import ./apart { are_far_apart, is_among, is_on_leg, stay_apart }
import ./budget { Budget, Work, no_work }
import ./meaning {
  Instant, is_in_gap, is_present, place_at, reached, square, squared_between, tick_of,
  would_be_too_close, would_be_too_close_at,
}
import ./passing { Passing, piece }
import ./proofs/stretches { is_same_place, leg_gives_place, same_distance }
import ./proofs/waiting { among_samples }
import ./routes { Route, never_come_near }
import ./runs { Delay, Run, Runs }
import ./separation { is_transitive, place_on }
import ./tracks { Leg, Sample, Track, reach }

// Some of a track's legs, by number. Both ends are included.
data Section { first: Size, last: Size } where first <= last

// Returns the delays in the range at which `track` would be too close to `other`.
internal fn too_close_delays(track: Track, other: Track, range: Run) -> Runs {
  claim every delay: Int {
    result.has(delay) == (range.has(delay) and would_be_too_close(track, delay, other))
  } by {
    if range.has(delay) and would_be_too_close(track, delay, other) {
      too_close_is_meeting(track, other, delay)
    }
  }

  var found = Runs(), budget = Budget()

  // A thing that's hit while it waits, or once it has finished, may rule out all later delays.
  // Finding that first saves looking at the legs that meet at those.
  waiting = Section { first: 0, last: 0 }
  finished = Section { first: other.samples.size, last: other.samples.size }
  search(edit found, track, waiting, other, all_legs(other), range, edit budget)
  search(edit found, track, all_legs(track), other, finished, range, edit budget)

  search(edit found, track, all_legs(track), other, all_legs(other), range, edit budget)
  found
}

fn all_legs(track: Track) -> Section { Section { first: 0, last: track.samples.size } }

// Adds the delays in the range at which one of our legs meets one of theirs. The last two
// parameters only affect speed. If this is a second half, `expected` is the work of the first.
// allow(deep-input): each level halves a section.
fn search(
  edit found: Runs,
  track: Track,
  ours: Section,
  other: Track,
  theirs: Section,
  range: Run,
  edit budget: Budget,
  expected: Work = no_work,
) {
  proved require ours.last <= track.samples.size, theirs.last <= other.samples.size
  claim every delay: Int {
    if (old found).has(delay)
        or (range.has(delay) and sections_meet(track, ours, other, theirs, delay)) {
      found.has(delay)
    }
  }

  claim every delay: Int {
    if found.has(delay) {
      (old found).has(delay) or (range.has(delay) and would_be_too_close(track, delay, other))
    }
  }

  decreases ours.last - ours.first + theirs.last - theirs.first

  prove every delay: Int {
    if sections_meet(track, ours, other, theirs, delay) {
      is_possible(track, ours, other, theirs, delay)
    }
  } by {
    meeting_is_possible(track, ours, other, theirs, delay)
  }

  overlapping = range.within(
    piece(other, theirs.first).start - piece(track, ours.last).end,
    piece(other, theirs.last).end - piece(track, ours.first).start,
  ) else return

  delays = found.trim(overlapping) else return
  if are_found_apart(track, ours, other, theirs, edit budget, expected) { return }

  // The half with the earlier delays goes first, since that's the quicker order to add them in.
  start = budget.work_so_far()
  if ours.last - ours.first > theirs.last - theirs.first {
    (early, late) = ours.halves()
    search(edit found, track, late, other, theirs, range, edit budget)
    search(edit found, track, early, other, theirs, range, edit budget, budget.work_since(start))
  } else if theirs.first < theirs.last {
    (early, late) = theirs.halves()
    search(edit found, track, ours, other, early, range, edit budget)
    search(edit found, track, ours, other, late, range, edit budget, budget.work_since(start))
  } else {
    passing = passing_of(track, ours.first, other, theirs.first)
    prove every delay: Int {
      if passing.meets(delay) { would_be_too_close(track, delay, other) }
    } by {
      meeting_is_too_close(track, ours.first, other, theirs.first, delay)
    }

    if passing.meetings(delays) is some(run) { found.add(run) }
  }
}

// If this returns true, the sections never meet, at any delay. False only means that this wasn't
// shown. It looks for one direction that separates them, and then, if the budget allows, groups
// their legs by place.
fn are_found_apart(
  track: Track,
  ours: Section,
  other: Track,
  theirs: Section,
  edit budget: Budget,
  expected: Work,
) -> Bool {
  require ours.last <= track.samples.size, theirs.last <= other.samples.size
  claim if result { sections_stay_apart(track, ours, other, theirs) }

  (legs, limit) = (ours.size() + theirs.size(), reach(track, other))
  budget.count_halving(legs)
  if are_far_apart(samples_in(track, ours), samples_in(other, theirs), limit) {
    prove sections_stay_apart(track, ours, other, theirs) by {
      legs_are_among_samples(track, ours)
      legs_are_among_samples(other, theirs)
    }

    return true
  }

  var allowance = budget.allowance_for(legs, expected) else return false
  our_route = Route(track, ours.first, ours.last)
  their_route = Route(other, theirs.first, theirs.last)
  is_shown = never_come_near(our_route, their_route, limit, edit allowance)
  if is_shown { budget.count_success(legs, expected) } else { budget.count_failure(allowance) }
  is_shown
}

fn passing_of(track: Track, ours: Size, other: Track, theirs: Size) -> Passing {
  require ours <= track.samples.size, theirs <= other.samples.size

  Passing { first: piece(track, ours), second: piece(other, theirs), reach: reach(track, other) }
}

fn Section.size(self) -> Int { @last - @first + 1 }

fn Section.halves(self) -> (Section, Section) {
  require @first < @last

  middle = @first + (@last - @first) / 2
  (Section { first: @first, last: middle }, Section { first: middle + 1, last: @last })
}

fn samples_in(track: Track, section: Section) -> [Sample] {
  require section.last <= track.samples.size

  track.samples[max(section.first - 1, 0)..min(section.last + 1, track.samples.size)]
}

// The claims above are written in terms of these definitions.

spec fn legs_meet(track: Track, ours: Size, other: Track, theirs: Size, delay: Int) -> Bool {
  opaque

  ours <= track.samples.size
    and theirs <= other.samples.size
    and passing_of(track, ours, other, theirs).meets(delay)
}

spec fn sections_meet(
  track: Track,
  ours: Section,
  other: Track,
  theirs: Section,
  delay: Int,
) -> Bool {
  any i in ours.first..=ours.last {
    any j in theirs.first..=theirs.last { legs_meet(track, i, other, j, delay) }
  }
}

spec fn sections_stay_apart(track: Track, ours: Section, other: Track, theirs: Section) -> Bool {
  require ours.last <= track.samples.size, theirs.last <= other.samples.size

  every i in ours.first..=ours.last {
    every j in theirs.first..=theirs.last {
      stay_apart(track.known_leg(i), other.known_leg(j), reach(track, other))
    }
  }
}
