// Finds the delays at which one track comes too close to another.
//
// Any leg of one might meet any leg of the other. So the search keeps halving the tracks, and drops
// two sections that are far apart, or could only meet at delays that don't need looking at.

import ./apart { are_far_apart }
import ./findings { reach }
import ./passing { Passing, piece }
import ./runs { Run, Runs }
import ./tracks { Sample, Track }

// Some of a track's legs, by number. Both ends are included.
data Section { first: Size, last: Size } where first <= last

// Returns the delays in the range at which `track` would be too close to `other`.
internal fn too_close_delays(track: Track, other: Track, range: Run) -> Runs {
  var found = Runs()

  // A thing that's hit while it waits, or once it has finished, may rule out all later delays.
  // Finding that first saves looking at the legs that meet at those.
  finished = Section { first: other.samples.size, last: other.samples.size }
  search(edit found, track, Section { first: 0, last: 0 }, other, all_legs(other), range)
  search(edit found, track, all_legs(track), other, finished, range)

  search(edit found, track, all_legs(track), other, all_legs(other), range)
  found
}

fn all_legs(track: Track) -> Section { Section { first: 0, last: track.samples.size } }

// Adds the delays in the range at which one of our legs meets one of theirs.
// allow(deep-input): each level halves a section.
fn search(
  edit found: Runs,
  track: Track,
  ours: Section,
  other: Track,
  theirs: Section,
  range: Run,
) {
  decreases ours.last - ours.first + theirs.last - theirs.first

  overlapping = range.within(
    piece(other, theirs.first).start - piece(track, ours.last).end,
    piece(other, theirs.last).end - piece(track, ours.first).start,
  ) else return

  delays = found.trim(overlapping) else return
  if are_far_apart(samples_in(track, ours), samples_in(other, theirs), reach(track, other)) {
    return
  }

  // The half with the earlier delays goes first, since that's the quicker order to add them in.
  if ours.last - ours.first > theirs.last - theirs.first {
    (early, late) = ours.halves()
    search(edit found, track, late, other, theirs, range)
    search(edit found, track, early, other, theirs, range)
  } else if theirs.first < theirs.last {
    (early, late) = theirs.halves()
    search(edit found, track, ours, other, early, range)
    search(edit found, track, ours, other, late, range)
  } else {
    (first, second) = (piece(track, ours.first), piece(other, theirs.first))
    passing = Passing { first, second, reach: reach(track, other) }
    if passing.meetings(delays) is some(run) { found.add(run) }
  }
}

fn Section.halves(self) -> (Section, Section) {
  require @first < @last

  middle = @first + (@last - @first) / 2
  (Section { first: @first, last: middle }, Section { first: middle + 1, last: @last })
}

fn samples_in(track: Track, section: Section) -> [Sample] {
  track.samples[max(section.first - 1, 0)..min(section.last + 1, track.samples.size)]
}
