// Cuts a track down to a span of time.

part of tracks

pub type CutError =
  | backward
  | absent
  // A cut is strictly between the samples at these times, which are more than `max_gap` apart.
  | in_gap(start: Duration, end: Duration)

pub CutError is Shown {
  fn text(self) -> Text {
    match self {
      :backward => "the span's start is after its end"
      :absent => "the thing is absent for the whole span"
      :in_gap(start, end) => "a track can't be cut inside its gap from {start} to {end}"
    }
  }
}

// Returns the part of the track from `start` to `end`, both included. A start after the first
// sample is a cut, and so is an end before the last. The part has a sample at a cut, rounded to the
// nearest millionth, and is absent beyond it. An end that isn't cut stays as it is. It fails if the
// span is backward, the thing is absent for all of it, or a cut is inside a gap. Rounding adds
// up if a part is cut again, so cut from the whole track each time.
//
// If it `waits`, the part is parked before a cut start instead, so it stands there at all earlier
// times. Say so for a robot that's to be delayed, or it may be told to wait where it will be hit.
// Keep the other tracks' ends then, since a clear answer says nothing about the time beyond a cut.
pub fn Track.between(self, start: Duration, end: Duration, waits: Bool = false) -> Track
    fails CutError {
  spec from = start.micros()
  spec to = end.micros()
  spec cuts_start = from > first_tick(self)
  spec cuts_end = to < last_tick(self)
  claim succeeds
    == ((any time: Instant { time.is_in(from, to) and is_present(self, time) })
      and not is_in_gap(self, instant(from))
      and not is_in_gap(self, instant(to)))

  claim if succeeds { result.radius == @radius and result.max_gap == @max_gap }

  // The part stops at each cut, or waits at its start, and keeps each end that isn't cut.
  claim if succeeds {
    result.before == (if not cuts_start { @before } else if waits { :parked } else { :absent })
      and result.after == (if cuts_end { :absent } else { @after })
      and (if cuts_start { first_tick(result) == from })
      and (if cuts_end { last_tick(result) == to })
  }

  // It has every sample in the span, and the only others are at the cuts.
  claim if succeeds {
    every sample in @samples {
      if start <= sample.time <= end { result.samples.has(sample) }
    }
  }

  claim if succeeds {
    every sample in result.samples {
      (start <= sample.time <= end and @samples.has(sample))
        or (cuts_start and sample.time == start)
        or (cuts_end and sample.time == end)
    }
  }

  claim if succeeds {
    every sample in result.samples { is_rounded_from(sample, self) }
  } by {
    samples_are_exact(self)
  }

  claim if not cuts_start and not cuts_end { succeeds and result == self }
  claim never panics
  claim terminates

  if start > end { fail :backward }

  (earliest, latest) = (@samples[0].time, @last_time())
  if end < earliest and @before == :absent { fail :absent }
  if start > latest and @after == :absent { fail :absent }

  // These are the same time if the span is one instant, or the thing is parked for all of it.
  (first, last) = (earliest.clamp(start, end), latest.clamp(start, end))
  var samples: List<Sample> = [@sample_at(first)]
  if first < last {
    samples.extend(@samples[@reached_by(first.micros())..@reached_by(last.micros() - 1)])
    samples.push(@sample_at(last))
  }

  Track {
    samples,
    radius: @radius,
    max_gap: @max_gap,
    before: if start <= earliest { @before } else if waits { :parked } else { :absent },
    after: if end < latest { :absent } else { @after },
  }
}

// The track's own sample at that time, or a new one where the thing is then.
fn Track.sample_at(self, time: Duration) -> Sample fails CutError {
  claim fails == is_in_gap(self, instant(time.micros()))
  claim if succeeds { result.time == time and is_rounded_from(result, self) }
  claim if succeeds {
    every sample in @samples {
      if sample.time == time { result == sample }
    }
  }

  leg = @leg(@reached_by(time.micros()))
  Leg { from, to } = leg
  if time == from.time or from == to { return Sample { ..from, time } }

  // A sample is a known position, so one here would be a guess. It could also leave too little of
  // the gap to be over the limit, and then unknown time would count as clear.
  if @is_gap(leg) { fail :in_gap(from.time, to.time) }

  (done, whole) = (time.micros() - from.time.micros(), leg.duration())
  Sample {
    time,
    x: interpolate(from.x, to.x, done, whole),
    y: interpolate(from.y, to.y, done, whole),
    z: interpolate(from.z, to.z, done, whole),
  }
}

// This rounds the coordinate itself. Rounding the distance moved would send a tie to the odd
// millionth whenever `from` is odd.
fn interpolate(from: Coordinate, to: Coordinate, done: Int, whole: Int) -> Coordinate {
  require 0 < done < whole <= 1 << 61
  claim is_nearest(result.units, from.units * (whole - done) + to.units * done, whole)
  claim never panics

  weighted = i128(from.units) * (whole - done) + i128(to.units) * done
  Length.units(Int(weighted.div_round(whole, :half_even) else never))
}
