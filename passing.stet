// Finds the delays at which two things meet while each stays on one leg.
//
// The offset between them is linear in both the time and the delay, so their least squared distance
// is a convex function of the delay. The delays at which they meet are therefore one unbroken run.

import ./runs { Delay, Run }
import ./separation { Separation, Squared }
import ./tracks { Leg, Track }

// No delay moves a sample this far from 0, so it can stand for the end of a parked thing's wait.
const far = 7 << 59

type FarTick = Int where -far <= it <= far

// A leg, and the time in which it gives a known position. That includes both ends.
internal data Piece { leg: Leg, start: FarTick, end: FarTick } where start <= end

// Of a gap, only the first instant is known, since its last belongs to the next piece.
internal fn piece(track: Track, number: Size) -> Piece {
  require number <= track.samples.size

  leg = track.leg(number)
  start = if number == 0 and track.before == :parked { -far } else { leg.from.time.micros() }
  end = if number == track.samples.size and track.after == :parked {
    far
  } else if track.is_gap(leg) {
    leg.from.time.micros()
  } else {
    leg.to.time.micros()
  }

  Piece { leg, start, end }
}

// The first piece is the one that's delayed. They meet if they come within `reach`.
internal data Passing { first: Piece, second: Piece, reach: Int }

// Returns those of the delays at which they meet. At each one, the pieces have to share some time.
internal fn Passing.meetings(self, delays: Run) -> Run? {
  first = try @nearest_meeting(delays.first, delays.last)
  last = @nearest_meeting(delays.last, first) else panic("they meet at the first")
  Run { first, last }
}

// Goes from one delay to the other, up or down, and returns the first at which they meet.
//
// This is the secant method. Beyond any two of its points, a convex function stays on or above the
// line through them, so it's safe to jump to where that line comes within reach.
fn Passing.nearest_meeting(self, from: Delay, to: Delay) -> Delay? {
  var delay = from, squared = @least(from), step = 1
  if squared.compare_with(@reach) <= 0 { return delay }

  while step <= (to - delay).abs() {
    delay += if from < to { step } else { -step }
    next = @least(delay)
    if next.compare_with(@reach) <= 0 { return delay }
    step = try next.steps_to(@reach, squared, step)
    squared = next
  }

  none
}

// Returns the least squared distance in the time that the pieces share.
fn Passing.least(self, delay: Delay) -> Squared {
  start = max(@first.start + delay, @second.start)
  end = min(@first.end + delay, @second.end)
  Separation(@first.leg, @second.leg, delay).least(start, end)
}
