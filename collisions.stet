// Finds the delays at which one track comes too close to another.
//
// Any leg of one might meet any leg of the other. So the search keeps halving the tracks, and drops
// two sections that are far apart, or could only meet at delays that don't need looking at.
//
// Halving by time doesn't separate routes that keep coming back to the same places. So if the first
// half of a section was slow, some of that time again goes on `never_come_near` for the second.

part proofs/collisions

import ./apart { are_far_apart, is_among, is_on_leg, stay_apart }
import ./meaning {
  Instant, is_in_gap, is_present, place_at, reached, square, squared_between, tick_of,
  would_be_too_close, would_be_too_close_at,
}
import ./passing { Passing, piece }
import ./proofs/stretches { is_same_place, leg_gives_place, same_distance }
import ./proofs/waiting { among_samples }
import ./routes { Route, never_come_near }
import ./runs { Delay, Run, Runs }
import ./separation { is_transitive, place_on }
import ./tracks { Leg, Sample, Track, reach }

// The search measures its work in samples that `are_far_apart` looks at. These only affect speed.
const step_work = 50.0       // Each step takes about this much more.
const route_leg_work = 16.0  // Each leg that `never_come_near` looks at takes a little less.

// Some of a track's legs, by number. Both ends are included.
data Section { first: Size, last: Size } where first <= last

// Returns the delays in the range at which `track` would be too close to `other`.
internal fn too_close_delays(track: Track, other: Track, range: Run) -> Runs {
  claim every delay: Int {
    result.has(delay) == (range.has(delay) and would_be_too_close(track, delay, other))
  } by {
    if range.has(delay) and would_be_too_close(track, delay, other) {
      too_close_is_meeting(track, other, delay)
    }
  }

  var found = Runs(), wasted = 0.0

  // A thing that's hit while it waits, or once it has finished, may rule out all later delays.
  // Finding that first saves looking at the legs that meet at those.
  waiting = Section { first: 0, last: 0 }
  finished = Section { first: other.samples.size, last: other.samples.size }
  _ = search(edit found, edit wasted, track, waiting, other, all_legs(other), range)
  _ = search(edit found, edit wasted, track, all_legs(track), other, finished, range)

  _ = search(edit found, edit wasted, track, all_legs(track), other, all_legs(other), range)
  found
}

fn all_legs(track: Track) -> Section { Section { first: 0, last: track.samples.size } }

// Adds the delays in the range at which one of our legs meets one of theirs. Returns about how much
// work that takes by halving alone. `expected` is what the other half took, if this is the second.
// allow(deep-input): each level halves a section.
fn search(
  edit found: Runs,
  edit wasted: F64,
  track: Track,
  ours: Section,
  other: Track,
  theirs: Section,
  range: Run,
  expected: F64 = 0.0,
) -> F64 {
  proved require ours.last <= track.samples.size, theirs.last <= other.samples.size
  claim every delay: Int {
    if (old found).has(delay)
        or (range.has(delay) and sections_meet(track, ours, other, theirs, delay)) {
      found.has(delay)
    }
  }

  claim every delay: Int {
    if found.has(delay) {
      (old found).has(delay) or (range.has(delay) and would_be_too_close(track, delay, other))
    }
  }

  decreases ours.last - ours.first + theirs.last - theirs.first

  prove every delay: Int {
    if sections_meet(track, ours, other, theirs, delay) {
      is_possible(track, ours, other, theirs, delay)
    }
  } by {
    meeting_is_possible(track, ours, other, theirs, delay)
  }

  overlapping = range.within(
    piece(other, theirs.first).start - piece(track, ours.last).end,
    piece(other, theirs.last).end - piece(track, ours.first).start,
  ) else return 0.0

  delays = found.trim(overlapping) else return 0.0
  work = F64(ours.size() + theirs.size()) + step_work
  if are_far_apart(samples_in(track, ours), samples_in(other, theirs), reach(track, other)) {
    return work
  }

  if are_found_apart(edit wasted, track, ours, other, theirs, expected) { return expected }

  // The half with the earlier delays goes first, since that's the quicker order to add them in.
  if ours.last - ours.first > theirs.last - theirs.first {
    (early, late) = ours.halves()
    half = search(edit found, edit wasted, track, late, other, theirs, range)
    work + half + search(edit found, edit wasted, track, early, other, theirs, range, half)
  } else if theirs.first < theirs.last {
    (early, late) = theirs.halves()
    half = search(edit found, edit wasted, track, ours, other, early, range)
    work + half + search(edit found, edit wasted, track, ours, other, late, range, half)
  } else {
    passing = passing_of(track, ours.first, other, theirs.first)
    prove every delay: Int {
      if passing.meets(delay) { would_be_too_close(track, delay, other) }
    } by {
      meeting_is_too_close(track, ours.first, other, theirs.first, delay)
    }

    if passing.meetings(delays) is some(run) { found.add(run) }
    work
  }
}

// Tries `never_come_near`, for no longer than halving is expected to take. `wasted` adds up the
// tries that failed, and a try has to be allowed more than that, so they never slow a search much.
fn are_found_apart(
  edit wasted: F64,
  track: Track,
  ours: Section,
  other: Track,
  theirs: Section,
  expected: F64,
) -> Bool {
  require ours.last <= track.samples.size, theirs.last <= other.samples.size
  claim if result { sections_stay_apart(track, ours, other, theirs) }

  // It seldom succeeds without looking at each leg twice.
  allowance = expected / route_leg_work
  if allowance <= wasted + 2.0 * (F64(ours.size() + theirs.size()) + step_work) { return false }

  var left = allowance
  our_route = Route(track, ours.first, ours.last)
  their_route = Route(other, theirs.first, theirs.last)
  if never_come_near(our_route, their_route, reach(track, other), edit left) { return true }

  wasted += allowance - left
  false
}

fn passing_of(track: Track, ours: Size, other: Track, theirs: Size) -> Passing {
  require ours <= track.samples.size, theirs <= other.samples.size

  Passing { first: piece(track, ours), second: piece(other, theirs), reach: reach(track, other) }
}

fn Section.size(self) -> Int { @last - @first + 1 }

fn Section.halves(self) -> (Section, Section) {
  require @first < @last

  middle = @first + (@last - @first) / 2
  (Section { first: @first, last: middle }, Section { first: middle + 1, last: @last })
}

fn samples_in(track: Track, section: Section) -> [Sample] {
  require section.last <= track.samples.size

  track.samples[max(section.first - 1, 0)..min(section.last + 1, track.samples.size)]
}

// The claims above are written in terms of these definitions.

spec fn legs_meet(track: Track, ours: Size, other: Track, theirs: Size, delay: Int) -> Bool {
  opaque

  ours <= track.samples.size
    and theirs <= other.samples.size
    and passing_of(track, ours, other, theirs).meets(delay)
}

spec fn sections_meet(
  track: Track,
  ours: Section,
  other: Track,
  theirs: Section,
  delay: Int,
) -> Bool {
  any i in ours.first..=ours.last {
    any j in theirs.first..=theirs.last { legs_meet(track, i, other, j, delay) }
  }
}

spec fn sections_stay_apart(track: Track, ours: Section, other: Track, theirs: Section) -> Bool {
  require ours.last <= track.samples.size, theirs.last <= other.samples.size

  every i in ours.first..=ours.last {
    every j in theirs.first..=theirs.last {
      stay_apart(track.known_leg(i), other.known_leg(j), reach(track, other))
    }
  }
}
