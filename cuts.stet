// Cuts a track down to a span of time.

part of tracks

pub type CutError =
  | backward
  | absent
  // A cut is strictly between the samples at these times, which are more than `max_gap` apart.
  | in_gap(start: Duration, end: Duration)

pub CutError is Shown {
  fn text(self) -> Text {
    match self {
      :backward => "the span's start is after its end"
      :absent => "the thing is absent for the whole span"
      :in_gap(start, end) => "a track can't be cut inside its gap from {start} to {end}"
    }
  }
}

// Returns the part of the track from `start` to `end`, both included. A start after the first
// sample is a cut, and so is an end before the last. The part has a sample at a cut, rounded to the
// nearest millionth, and is absent beyond it. An end that isn't cut stays as it is. It fails if the
// span is backward, the thing is absent for all of it, or a cut is inside a gap.
pub fn Track.between(self, start: Duration, end: Duration) -> Track fails CutError {
  if start > end { fail :backward }

  (earliest, latest) = (@samples[0].time, @last_time())
  if end < earliest and @before == :absent { fail :absent }
  if start > latest and @after == :absent { fail :absent }

  // These are the same time if the span is one instant, or the thing is parked for all of it.
  (first, last) = (earliest.clamp(start, end), latest.clamp(start, end))
  var samples: List<Sample> = [@sample_at(first)]
  if first < last {
    samples.extend(@samples[@count_by(first)..@count_by(last - 1us)])
    samples.push(@sample_at(last))
  }

  Track {
    samples,
    radius: @radius,
    max_gap: @max_gap,
    before: if start > earliest { :absent } else { @before },
    after: if end < latest { :absent } else { @after },
  }
}

// How many samples are at or before `time`.
fn Track.count_by(self, time: Duration) -> Size {
  @samples.partition_point(sample => sample.time <= time)
}

// The track's own sample at that time, or a new one where the thing is then.
fn Track.sample_at(self, time: Duration) -> Sample fails CutError {
  leg = @leg(@count_by(time))
  Leg { from, to } = leg
  if time == from.time or from == to { return Sample { ..from, time } }

  // A sample is a known position, so one here would be a guess. It could also leave too little of
  // the gap to be over the limit, and then unknown time would count as clear.
  if @is_gap(leg) { fail :in_gap(from.time, to.time) }

  (done, whole) = (time.micros() - from.time.micros(), leg.duration())
  Sample {
    time,
    x: interpolate(from.x, to.x, done, whole),
    y: interpolate(from.y, to.y, done, whole),
    z: interpolate(from.z, to.z, done, whole),
  }
}

// This rounds the coordinate itself. Rounding the distance moved would send a tie to the odd
// millionth whenever `from` is odd.
fn interpolate(from: Coordinate, to: Coordinate, done: Int, whole: Int) -> Coordinate {
  require 0 < done < whole <= 1 << 61

  weighted = i128(from.units) * (whole - done) + i128(to.units) * done
  Length.units(Int(weighted.div_round(whole, :half_even) else never))
}
