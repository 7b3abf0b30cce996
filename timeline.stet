// Lines up two tracks, by cutting the time that they share at every sample of either one.

import ./tracks { Track }

// A time in microseconds, with the range of a Duration.
internal type Tick = Int where -(1 << 60) <= it <= 1 << 60

pub data Span { start: Duration, end: Duration }

// A time in which both positions are known, and each thing stays on one leg. It includes its ends,
// and may be a single instant.
internal data Stretch { start: Tick, end: Tick, first_leg: Size, second_leg: Size }

// Both lists are in order of time, and together they cover all the time that the tracks share.
internal data Timeline { known: List<Stretch>, unknown: List<Span> }

internal fn line_up(first: Track, second: Track) -> Timeline {
  var timeline = Timeline { known: [], unknown: [] }
  shared = shared_time(first, second) else return timeline
  last: Tick = shared.end.micros()

  var start: Tick = shared.start.micros()
  var first_leg = leg_number_at(first, start), second_leg = leg_number_at(second, start)
  loop {
    end = min(leg_end(first, first_leg, last), leg_end(second, second_leg, last))
    stretch = Stretch { start, end, first_leg, second_leg }

    if not first.is_gap(first.leg(first_leg)) and not second.is_gap(second.leg(second_leg)) {
      timeline.known.push(stretch)
    } else if is_known_at(first, first_leg, start) and is_known_at(second, second_leg, start) {
      // A sample is still a known position when a gap follows it.
      timeline.known.push(Stretch { ..stretch, end: start })
      if start < end {
        timeline.unknown.push(Span { start: start * 1us, end: end * 1us })
      }
    } else if edit timeline.unknown.last() is some(open) {
      // The gap that this starts in was already open in the previous stretch.
      open.end = end * 1us
    } else {
      timeline.unknown.push(Span { start: start * 1us, end: end * 1us })
    }

    // The last instant gets a stretch of its own, since it may be the sample that ends a gap.
    if start == last { return timeline }

    start = end
    if is_leg_over(first, first_leg, start) { first_leg += 1 }
    if is_leg_over(second, second_leg, start) { second_leg += 1 }
  }
}

// Returns the time in which both things are present, or none if there isn't any. If both are parked
// at an end, it stops at their outermost sample, since nothing changes beyond that.
fn shared_time(first: Track, second: Track) -> Span? {
  earliest = min(first.samples[0].time, second.samples[0].time)
  latest = max(last_time(first), last_time(second))
  start = max(arrival(first, earliest), arrival(second, earliest))
  end = min(departure(first, latest), departure(second, latest))
  if start <= end { Span { start, end } } else { none }
}

fn last_time(track: Track) -> Duration { track.samples[track.samples.size - 1].time }

fn arrival(track: Track, earliest: Duration) -> Duration {
  match track.before {
    :absent => track.samples[0].time
    :parked => earliest
  }
}

fn departure(track: Track, latest: Duration) -> Duration {
  match track.after {
    :absent => last_time(track)
    :parked => latest
  }
}

fn leg_number_at(track: Track, time: Tick) -> Size {
  track.samples.partition_point(sample => sample.time.micros() <= time)
}

// Returns when the leg ends, or `last` if that comes sooner.
fn leg_end(track: Track, number: Size, last: Tick) -> Tick {
  if track.samples.get(number) is some(next) { min(next.time.micros(), last) } else { last }
}

fn is_leg_over(track: Track, number: Size, time: Tick) -> Bool {
  track.samples.get(number) is some(next) and next.time.micros() <= time
}

fn is_known_at(track: Track, number: Size, time: Tick) -> Bool {
  require number <= track.samples.size

  leg = track.leg(number)
  not track.is_gap(leg) or leg.from.time.micros() == time
}
