// Finds the delays at which one track comes too close to another.
//
// Any leg of one might meet any leg of the other. So the search keeps halving the tracks, down to
// single legs, which passing.stet solves exactly. That alone decides the answer. To save time, it
// drops two sections that could only meet at delays that don't need looking at, or that
// sections.stet shows to be apart.

part proofs/collisions

import ./apart { is_on_leg, stay_apart }
import ./budget { Budget, Work, no_work }
import ./meaning {
  Instant, is_in_gap, is_present, place_at, reached, square, squared_between, tick_of,
  would_be_too_close, would_be_too_close_at,
}
import ./passing { Passing, piece }
import ./proofs/arithmetic { is_transitive }
import ./proofs/places { is_same_place, same_distance }
import ./proofs/stretches { leg_gives_place }
import ./proofs/delays { among_samples }
import ./runs { Delay, Run, Runs }
import ./sections { Section, all_legs, sections_stay_apart, shown_apart }
import ./separation { place_on }
import ./tracks { Track, reach }

// Returns the delays in the range at which `track` would be too close to `other`.
internal fn too_close_delays(track: Track, other: Track, range: Run) -> Runs {
  claim every delay: Int {
    result.has(delay) == (range.has(delay) and would_be_too_close(track, delay, other))
  } by {
    if range.has(delay) and would_be_too_close(track, delay, other) {
      too_close_is_meeting(track, other, delay)
    }
  }

  var found = Runs(), budget = Budget()

  // A thing that's hit while it waits, or once it has finished, may rule out all later delays.
  // Finding that first saves looking at the legs that meet at those.
  waiting = Section { first: 0, last: 0 }
  finished = Section { first: other.samples.size, last: other.samples.size }
  search(edit found, track, waiting, other, all_legs(other), range, edit budget)
  search(edit found, track, all_legs(track), other, finished, range, edit budget)

  search(edit found, track, all_legs(track), other, all_legs(other), range, edit budget)
  found
}

// Adds the delays in the range at which one of our legs meets one of theirs. The last two
// parameters only affect speed. If this is a second half, `expected` is the work of the first.
// allow(deep-input): each level halves a section.
fn search(
  edit found: Runs,
  track: Track,
  ours: Section,
  other: Track,
  theirs: Section,
  range: Run,
  edit budget: Budget,
  expected: Work = no_work,
) {
  proved require ours.last <= track.samples.size, theirs.last <= other.samples.size
  claim every delay: Int {
    if (old found).has(delay)
        or (range.has(delay) and sections_meet(track, ours, other, theirs, delay)) {
      found.has(delay)
    }
  }

  claim every delay: Int {
    if found.has(delay) {
      (old found).has(delay) or (range.has(delay) and would_be_too_close(track, delay, other))
    }
  }

  decreases ours.last - ours.first + theirs.last - theirs.first

  prove every delay: Int {
    if sections_meet(track, ours, other, theirs, delay) {
      is_possible(track, ours, other, theirs, delay)
    }
  } by {
    meeting_is_possible(track, ours, other, theirs, delay)
  }

  overlapping = range.within(
    piece(other, theirs.first).start - piece(track, ours.last).end,
    piece(other, theirs.last).end - piece(track, ours.first).start,
  ) else return

  delays = found.trim(overlapping) else return
  if shown_apart(track, ours, other, theirs, edit budget, expected) { return }

  // The half with the earlier delays goes first, since that's the quicker order to add them in.
  start = budget.work_so_far()
  if ours.last - ours.first > theirs.last - theirs.first {
    (early, late) = ours.halves()
    search(edit found, track, late, other, theirs, range, edit budget)
    search(edit found, track, early, other, theirs, range, edit budget, budget.work_since(start))
  } else if theirs.first < theirs.last {
    (early, late) = theirs.halves()
    search(edit found, track, ours, other, early, range, edit budget)
    search(edit found, track, ours, other, late, range, edit budget, budget.work_since(start))
  } else {
    passing = passing_of(track, ours.first, other, theirs.first)
    prove every delay: Int {
      if passing.meets(delay) { would_be_too_close(track, delay, other) }
    } by {
      meeting_is_too_close(track, ours.first, other, theirs.first, delay)
    }

    if passing.meetings(delays) is some(run) { found.add(run) }
  }
}

fn passing_of(track: Track, ours: Size, other: Track, theirs: Size) -> Passing {
  require ours <= track.samples.size, theirs <= other.samples.size

  Passing { first: piece(track, ours), second: piece(other, theirs), reach: reach(track, other) }
}

// The claims above are written in terms of these definitions.

spec fn legs_meet(track: Track, ours: Size, other: Track, theirs: Size, delay: Int) -> Bool {
  opaque

  ours <= track.samples.size
    and theirs <= other.samples.size
    and passing_of(track, ours, other, theirs).meets(delay)
}

spec fn sections_meet(
  track: Track,
  ours: Section,
  other: Track,
  theirs: Section,
  delay: Int,
) -> Bool {
  any i in ours.first..=ours.last {
    any j in theirs.first..=theirs.last { legs_meet(track, i, other, j, delay) }
  }
}
