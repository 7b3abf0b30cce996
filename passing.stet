// Finds the delays at which two things meet while each stays on one leg.
//
// The offset between them is linear in both the time and the delay, so their least squared distance
// is a convex function of the delay. The delays at which they meet are therefore one unbroken run.

part proofs/passing

import ./meaning { Fraction, Instant, square }
import ./proofs/arithmetic { is_transitive }
import ./proofs/convex { blend, blend_is_between, blend_is_below_line, lower_line_reaches }
import ./runs { Delay, Run }
import ./separation { Separation, Squared, line_reaches, squared_on }
import ./tracks { Leg, Track }

// No delay moves a sample this far from 0, so it can stand for the end of a parked thing's wait.
const far = 7 << 59

type FarTick = Int where -far <= it <= far

// A leg, and the time in which it gives a known position. That includes both ends.
internal data Piece { leg: Leg, start: FarTick, end: FarTick } where start <= end

internal fn piece(track: Track, number: Size) -> Piece {
  require number <= track.samples.size

  leg = track.known_leg(number)
  is_waiting = number == 0 and track.before == :parked
  is_finished = number == track.samples.size and track.after == :parked
  Piece {
    leg,
    start: if is_waiting { -far } else { leg.from.time.micros() },
    end: if is_finished { far } else { leg.to.time.micros() },
  }
}

// The first piece is the one that's delayed. They meet if they come within `reach`.
internal data Passing { first: Piece, second: Piece, reach: Int }

// Returns those of the delays at which they meet. At each one, the pieces have to share some time.
internal fn Passing.meetings(self, delays: Run) -> Run? {
  proved require @overlaps(delays.first), @overlaps(delays.last)
  claim if result is some(run) { delays.has(run.first) and delays.has(run.last) }
  claim every delay in delays.first..=delays.last {
    @meets(delay) == (result is some(run) and run.has(delay))
  } by {
    if result is some(run) and run.first < delay < run.last {
      meets_between(self, run.first, delay, run.last)
    }
  }

  first = try @nearest_meeting(delays.first, delays.last)
  last = @nearest_meeting(delays.last, first) else panic("they meet at the first")
  Run { first, last }
}

// Goes from one delay to the other, up or down, and returns the first at which they meet.
//
// This is the secant method. Beyond any two of its points, a convex function stays on or above the
// line through them, so it's safe to jump to where that line comes within reach.
fn Passing.nearest_meeting(self, from: Delay, to: Delay) -> Delay? {
  proved require @overlaps(from), @overlaps(to)
  claim if result is some(found) { is_between(from, found, to) and @meets(found) }
  claim every other: Int {
    if is_between(from, other, to) and @meets(other) {
      result is some(found) and is_between(from, found, other)
    }
  }

  var delay = from, squared = @least(from), step = 1
  if squared.compare_with(@reach) <= 0 { return delay }

  while step <= (to - delay).abs() {
    invariant step > 0 and is_between(from, delay, to) and @is_least(delay, squared.value())
    invariant every other: Int {
      if is_between(from, other, to) and @meets(other) {
        (other - from).abs() >= (delay - from).abs() + step
      }
    }

    decreases (to - delay).abs()

    spec previous = delay
    delay += if from < to { step } else { -step }
    next = @least(delay)
    if next.compare_with(@reach) <= 0 { return delay }
    prove every other: Int {
      if is_between(from, other, to) and @meets(other) {
        is_between(delay, other, to)
          and line_reaches(squared.value(), next.value(), step, (other - delay).abs(), @reach)
      }
    } by {
      meeting_is_past_line(self, previous, squared.value(), delay, next.value(), other)
    }

    step = try next.steps_to(@reach, squared, step)
    squared = next
  }

  none
}

// Returns the least squared distance in the time that the pieces share.
fn Passing.least(self, delay: Delay) -> Squared {
  proved require @overlaps(delay)
  claim @is_least(delay, result.value())
  claim @meets(delay) == result.value().is_at_most(square(@reach)) by {
    least_decides(self, delay, result.value())
  }

  start = max(@first.start + delay, @second.start)
  end = min(@first.end + delay, @second.end)
  apart = Separation(@first.leg, @second.leg, delay)
  least = apart.least(start, end).squared
  proof {
    prove every time: Instant {
      if @shares(delay, time) { least.value().is_at_most(@squared(delay, time)) }
    } by {
      is_transitive(least.value(), apart.value(time), @squared(delay, time))
    }

    time = apart.least_at(start, end)
    is_transitive(@squared(delay, time), apart.value(time), least.value())
  }

  least
}

// The claims above are written in terms of these definitions.

internal spec fn Passing.overlaps(self, delay: Int) -> Bool {
  @second.start - @first.end <= delay <= @second.end - @first.start
}

internal spec fn Passing.shares(self, delay: Int, time: Instant) -> Bool {
  time.minus(delay).is_in(@first.start, @first.end) and time.is_in(@second.start, @second.end)
}

internal spec fn Passing.squared(self, delay: Int, time: Instant) -> Fraction {
  opaque

  squared_on(@first.leg, @second.leg, delay, time)
}

internal spec fn Passing.meets_at(self, delay: Int, time: Instant) -> Bool {
  @shares(delay, time) and @squared(delay, time).is_at_most(square(@reach))
}

internal spec fn Passing.meets(self, delay: Int) -> Bool {
  any time: Instant { @meets_at(delay, time) }
}

spec fn Passing.is_least(self, delay: Int, least: Fraction) -> Bool {
  (any time: Instant { @shares(delay, time) and least.equals(@squared(delay, time)) })
    and every time: Instant {
      if @shares(delay, time) { least.is_at_most(@squared(delay, time)) }
    }
}

spec fn is_between(from: Int, delay: Int, to: Int) -> Bool {
  from <= delay <= to or to <= delay <= from
}
