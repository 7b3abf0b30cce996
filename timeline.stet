// Lines up two tracks, by dividing the time that they share at every sample of either one.

part proofs/timeline

import ./meaning { Instant, instant, is_in_gap, is_known, is_shared, is_unknown, reached, tick_of }
import ./tracks { Track }

// A time in microseconds, with the range of a Duration.
internal type Tick = Int where -(1 << 60) <= it <= 1 << 60

// The time between two moments. An end that falls on a sample may itself be known.
pub data Span { start: Duration, end: Duration }

// A time in which each thing stays on one leg. It includes its ends, and may be a single instant.
internal data Stretch { start: Tick, end: Tick, first_leg: Size, second_leg: Size }

// Both lists are in order of time, and together they cover all the time that the tracks share.
internal data Timeline { known: List<Stretch>, unknown: List<Span> }

internal fn line_up(first: Track, second: Track) -> Timeline {
  claim every stretch in result.known { stretch.fits(first, second) }
  claim are_in_order(result.known)
  claim every time: Instant { result.covers(first, second, time) }
  claim every span in result.unknown { span.is_gap(first, second) }
  claim are_separate(first, second, result.unknown)
  claim terminates

  var timeline = Timeline { known: [], unknown: [] }
  shared = shared_time(first, second) else return timeline
  last: Tick = shared.end.micros()

  var start: Tick = shared.start.micros()
  var first_leg = first.reached_by(start), second_leg = second.reached_by(start)
  loop {
    invariant first_leg == reached(first, start) and second_leg == reached(second, start)

    // All the shared time before `start` has been filed.
    invariant timeline.is_right_before(first, second, start)
    decreases last - start

    end = min(leg_end(first, first_leg, last), leg_end(second, second_leg, last))
    timeline.add(first, second, Stretch { start, end, first_leg, second_leg })

    // The last instant gets a stretch of its own, since it may be the sample that ends a gap.
    if start == last { return timeline }

    start = end
    if is_leg_over(first, first_leg, start) { first_leg += 1 }
    if is_leg_over(second, second_leg, start) { second_leg += 1 }
  }
}

// Files the next stretch of shared time as known or unknown.
fn Timeline.add(edit self, first: Track, second: Track, stretch: Stretch) {
  proved require stretch.is_unbroken(first, second), @is_right_before(first, second, stretch.start)
  claim @is_right_before(first, second, stretch.end)
  claim if stretch.start == stretch.end { @covers(first, second, instant(stretch.end)) }

  proof stretch_is_uniform(first, second, stretch)
  Stretch { start, end, first_leg, second_leg } = stretch
  gap = Span { start: start * 1us, end: end * 1us }
  if not first.is_gap(first.leg(first_leg)) and not second.is_gap(second.leg(second_leg)) {
    @known.push(stretch)
  } else if is_known_at(first, first_leg, start) and is_known_at(second, second_leg, start) {
    // A sample is still a known position when a gap follows it.
    prove Stretch { ..stretch, end: start }.fits(first, second)
    @known.push(Stretch { ..stretch, end: start })
    if start < end { @unknown.push(gap) }
  } else if edit @unknown.last() is some(open) {
    // The gap that this starts in was already open in the previous stretch.
    prove gap.is_gap(first, second)
    open.end = gap.end
  } else {
    @unknown.push(gap)
  }
}

// Returns the time in which both things are present, or none if there isn't any. If both are parked
// at an end, it stops at their outermost sample, since nothing changes beyond that.
fn shared_time(first: Track, second: Track) -> Span? {
  claim every time: Instant {
    is_shared(first, second, time)
      == (result is some(span) and time.is_in(span.start.micros(), span.end.micros()))
  }

  claim if result is some(span) { span.start <= span.end }

  earliest = min(first.samples[0].time, second.samples[0].time)
  latest = max(first.last_time(), second.last_time())
  start = max(arrival(first, earliest), arrival(second, earliest))
  end = min(departure(first, latest), departure(second, latest))
  if start <= end { Span { start, end } } else { none }
}

fn arrival(track: Track, earliest: Duration) -> Duration {
  match track.before {
    :absent => track.samples[0].time
    :parked => earliest
  }
}

fn departure(track: Track, latest: Duration) -> Duration {
  match track.after {
    :absent => track.last_time()
    :parked => latest
  }
}

// Returns when the leg ends, or `last` if that comes sooner.
fn leg_end(track: Track, number: Size, last: Tick) -> Tick {
  if track.samples.get(number) is some(next) { min(next.time.micros(), last) } else { last }
}

fn is_leg_over(track: Track, number: Size, time: Tick) -> Bool {
  track.samples.get(number) is some(next) and next.time.micros() <= time
}

fn is_known_at(track: Track, number: Size, time: Tick) -> Bool {
  require number <= track.samples.size

  leg = track.leg(number)
  not track.is_gap(leg) or leg.from.time.micros() == time
}

// The claims above are written in terms of these definitions.

// The stretch is also a time in which both positions are known.
internal spec fn Stretch.fits(self, first: Track, second: Track) -> Bool {
  @is_unbroken(first, second)
    and is_known(first, second, instant(@start))
    and (@start == @end or is_known(first, second, just_after(@start)))
}

internal spec fn stays_on_leg(track: Track, leg: Int, start: Int, end: Int) -> Bool {
  leg == reached(track, start) and (leg == track.samples.size or end <= tick_of(track, leg))
}

internal spec fn just_after(tick: Int) -> Instant { Instant { tick, part: 1, parts: 2 } }

internal spec fn are_in_order(stretches: [Stretch]) -> Bool {
  every later in 0..stretches.size {
    every earlier in 0..later { stretches[earlier].end <= stretches[later].start }
  }
}

internal spec fn has_stretch(stretches: [Stretch], time: Instant) -> Bool {
  any stretch in stretches { time.is_in(stretch.start, stretch.end) }
}

internal spec fn has_span(spans: [Span], time: Instant) -> Bool {
  any span in spans { time.is_in(span.start.micros(), span.end.micros()) }
}

// All of the span is unknown, apart from an end that falls on a sample.
internal spec fn Span.is_gap(self, first: Track, second: Track) -> Bool {
  start = @start.micros()
  end = @end.micros()
  start <= end
    and is_unknown(first, second, if start == end { instant(start) } else { just_after(start) })
    and every time: Instant {
      if time.is_in(start, end) and not time.is_on(start) and not time.is_on(end) {
        is_unknown(first, second, time)
      }
    }
}

// The spans are in order, and two only touch at an instant when both positions are known.
internal spec fn are_separate(first: Track, second: Track, spans: [Span]) -> Bool {
  every later in 0..spans.size {
    every earlier in 0..later {
      spans[earlier].end < spans[later].start
        or (spans[earlier].end == spans[later].start
          and is_known(first, second, instant(spans[later].start.micros())))
    }
  }
}

internal spec fn Timeline.covers(self, first: Track, second: Track, time: Instant) -> Bool {
  (not is_known(first, second, time) or has_stretch(@known, time))
    and (not is_unknown(first, second, time) or has_span(@unknown, time))
}

spec fn Timeline.is_right_before(self, first: Track, second: Track, tick: Int) -> Bool {
  are_in_order(@known)
    and are_separate(first, second, @unknown)
    and (every stretch in @known { stretch.fits(first, second) and stretch.end <= tick })
    and (every span in @unknown { span.is_gap(first, second) and span.end.micros() <= tick })
    and (every time: Instant {
      if time.tick < tick { @covers(first, second, time) }
    })
    and (@unknown.is_empty()
      or not is_unknown(first, second, instant(tick))
      or @unknown[@unknown.size - 1].end.micros() == tick)
}

// The stretch is shared time, with no sample of either track strictly inside it.
spec fn Stretch.is_unbroken(self, first: Track, second: Track) -> Bool {
  @start <= @end
    and is_shared(first, second, instant(@start))
    and is_shared(first, second, instant(@end))
    and stays_on_leg(first, @first_leg, @start, @end)
    and stays_on_leg(second, @second_leg, @start, @end)
}
