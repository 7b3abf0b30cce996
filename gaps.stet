// Finds the delays at which one thing is in a gap while the other is present.

part proofs/gaps

import ./meaning {
  Instant, first_tick, is_in_gap, is_present, last_tick, reached, tick_of, would_be_unknown,
  would_be_unknown_at,
}
import ./passing { piece }
import ./runs { Delay, Run, Runs }
import ./tracks { Track }

// Returns the delays in the range at which comparing `track` with `other` would leave time unknown.
internal fn unknown_delays(track: Track, other: Track, range: Run) -> Runs {
  claim every delay: Int {
    result.has(delay) == (range.has(delay) and would_be_unknown(track, delay, other))
  } by {
    if range.has(delay) { gaps_decide(track, delay, other) }
  }

  var found = Runs()

  // A gap doesn't include its two samples, so a delay that only reaches one of them is left out.
  for number in 1..other.samples.size {
    invariant every delay: Int {
      found.has(delay)
        == (range.has(delay) and any done in 1..number { overlaps_gap(other, done, track, -delay) })
    }

    leg = other.leg(number)
    first = leg.from.time.micros() - present_until(track) + 1
    last = leg.to.time.micros() - present_from(track) - 1
    if other.is_gap(leg) and range.within(first, last) is some(run) { found.add(run) }
  }

  // The track's later gaps give the earlier delays, which it's quicker to add first.
  for number in reverse 1..track.samples.size {
    invariant every delay: Int {
      found.has(delay)
        == (range.has(delay)
          and (overlaps_a_gap(other, track, -delay)
            or any done in number..track.samples.size { overlaps_gap(track, done, other, delay) }))
    }

    leg = track.leg(number)
    first = present_from(other) - leg.to.time.micros() + 1
    last = present_until(other) - leg.from.time.micros() - 1
    if track.is_gap(leg) and range.within(first, last) is some(run) { found.add(run) }
  }

  found
}

fn present_from(track: Track) -> Int { piece(track, 0).start }
fn present_until(track: Track) -> Int { piece(track, track.samples.size).end }
