// A track is a list of timed positions, joined by straight, steady motion.

part cuts, proofs/cuts

import ./meaning {
  Instant, first_tick, instant, is_in_gap, is_nearest, is_present, is_rounded_from, last_tick,
  reached,
}

// A distance in the caller's own unit, such as metres or pixels, exact to a millionth.
pub type Length = Decimal(6)

// With these limits, the distance between any two positions fits in a Length.
pub type Coordinate = Length where -1_000_000_000_000 <= it <= 1_000_000_000_000
pub type Radius = Length where 0 <= it <= 1_000_000_000_000

// Where a thing is at one time. Times count from any origin that all the tracks share.
pub data Sample { time: Duration, x: Coordinate, y: Coordinate, z: Coordinate }

pub fn Sample.new(time: Duration, x: Coordinate, y: Coordinate, z: Coordinate = 0) -> Sample {
  claim result.time == time and result.x == x and result.y == y and result.z == z
  claim never panics
  claim terminates

  Sample { time, x, y, z }
}

// Rounds to the nearest microsecond and millionth. Returns none if a number is NaN or out of range.
pub fn Sample.from_floats(seconds: F64, x: F64, y: F64, z: F64 = 0.0) -> Sample? {
  claim never panics
  claim terminates

  // Seconds have six places too, so the units here are microseconds.
  micros = (try Length.from_float(seconds, :half_even)).units

  Sample {
    time: try Duration.checked_from_micros(micros),
    x: try nearest_coordinate(x),
    y: try nearest_coordinate(y),
    z: try nearest_coordinate(z),
  }
}

fn nearest_coordinate(value: F64) -> Coordinate? {
  Coordinate.of(try Length.from_float(value, :half_even))
}

// Where a thing is before its first sample, or after its last. One that's `absent` can't be hit.
// One that's `parked` stands at that sample's position, for any length of time.
pub type Presence = absent | parked

pub type Track {
  pub readonly samples: List<Sample>,
  pub readonly radius: Radius,
  pub readonly max_gap: Duration?,
  pub readonly before: Presence,
  pub readonly after: Presence,
} where samples.size > 0
  claim (@max_gap else 0s) >= 0s
  claim every later in 0..@samples.size {
    every earlier in 0..later { @samples[earlier].time < @samples[later].time }
  }

// An index is the position of the offending sample, counted from 0.
pub type TrackError = no_samples | out_of_order(Int) | negative_max_gap | time_out_of_range(Int)

pub TrackError is Shown {
  fn text(self) -> Text {
    match self {
      :no_samples => "a track needs at least one sample"
      :out_of_order(index) => "the sample at index {index} isn't later than the one before it"
      :negative_max_gap => "max_gap can't be negative"
      :time_out_of_range(index) => "the delayed time at index {index} doesn't fit in a Duration"
    }
  }
}

// Makes a track from samples whose times strictly increase. Between two samples that are more than
// `max_gap` apart, the position is unknown. Pass none to trust the motion between all of them.
pub fn Track.new(
  take samples: List<Sample>,
  radius: Radius,
  max_gap: Duration?,
  before: Presence = :absent,
  after: Presence = :absent,
) -> Track fails TrackError {
  claim succeeds
    == (not (old samples).is_empty()
      and (max_gap else 0s) >= 0s
      and every i in 1..(old samples).size { (old samples)[i - 1].time < (old samples)[i].time })

  claim if succeeds {
    result.samples == old samples
      and result.radius == radius
      and result.max_gap == max_gap
      and result.before == before
      and result.after == after
  }

  claim never panics
  claim terminates

  if samples.is_empty() { fail :no_samples }
  if max_gap is some(limit) and limit < 0s { fail :negative_max_gap }

  // Sorting would hide a mistake, and two samples with one time would be a jump with no path.
  for index in 1..samples.size {
    if samples[index].time <= samples[index - 1].time { fail :out_of_order(index) }
  }

  Track { samples, radius, max_gap, before, after }
}

// Returns the same motion, started later. A negative delay starts it earlier.
pub fn Track.delayed(self, delay: Duration) -> Track fails TrackError {
  claim fails == @samples.any(sample => (sample.time.micros() + delay.micros()).abs() > 1 << 60)
  claim if succeeds {
    result.radius == @radius
      and result.max_gap == @max_gap
      and result.before == @before
      and result.after == @after
      and result.samples.size == @samples.size
      and every i, sample in result.samples { is_shifted(@samples[i], delay, sample) }
  }

  claim never panics
  claim terminates

  @check_delay(delay)
  @delayed_slice(delay, 0, @samples.size)
}

// Fails if the delay would move a sample out of range, and names the first such sample.
internal fn Track.check_delay(self, delay: Duration) fails TrackError {
  claim succeeds == @allows(delay)

  if not can_delay(@samples[0], delay) { fail :time_out_of_range(0) }

  // Times increase, so any others that don't fit are at the end.
  index = @samples.partition_point(sample => can_delay(sample, delay))
  if index < @samples.size { fail :time_out_of_range(index) }
}

// Adding a delay that doesn't fit would clamp the time, and change the motion.
fn can_delay(sample: Sample, delay: Duration) -> Bool {
  Duration.checked_from_micros(sample.time.micros() + delay.micros()) is not none
}

// Delays the samples in `start..end`, and leaves out the rest.
internal fn Track.delayed_slice(self, delay: Duration, start: Size, end: Size) -> Track {
  proved require start < end <= @samples.size, @allows(delay)
  claim result.is_slice_of(self, delay, start, end)

  samples = @samples[start..end].map(sample => Sample { ..sample, time: sample.time + delay })
  Track { samples, radius: @radius, max_gap: @max_gap, before: @before, after: @after }
}

internal spec fn Track.allows(self, delay: Duration) -> Bool {
  every sample in @samples { (sample.time.micros() + delay.micros()).abs() <= 1 << 60 }
}

internal spec fn Track.is_slice_of(
  self,
  whole: Track,
  delay: Duration,
  start: Int,
  end: Int,
) -> Bool {
  @radius == whole.radius
    and @max_gap == whole.max_gap
    and @before == whole.before
    and @after == whole.after
    and 0 <= start
    and end <= whole.samples.size
    and @samples.size == end - start
    and every i, sample in @samples { is_shifted(whole.samples[start + i], delay, sample) }
}

spec fn is_shifted(original: Sample, delay: Duration, shifted: Sample) -> Bool {
  shifted.time.micros() == original.time.micros() + delay.micros()
    and shifted.x == original.x
    and shifted.y == original.y
    and shifted.z == original.z
}

internal fn Track.last_sample(self) -> Sample { @samples[@samples.size - 1] }
internal fn Track.last_time(self) -> Duration { @last_sample().time }

// How many samples are at or before this time, in microseconds. That's also the number of its leg.
internal fn Track.reached_by(self, tick: Int) -> Size {
  claim result == reached(self, tick)

  @samples.partition_point(sample => sample.time.micros() <= tick)
}

// Straight, steady motion between two samples. For a parked thing, the two are the same sample.
internal data Leg { from: Sample, to: Sample }

// In microseconds. A parked thing doesn't move, so 1 serves for its leg, and can be divided by.
internal fn Leg.duration(self) -> Int { max(@to.time.micros() - @from.time.micros(), 1) }

// Legs are numbered by how many samples have been reached. So the first is the wait before the
// first sample, and the last is the wait after the last sample.
internal fn Track.leg(self, number: Int) -> Leg {
  require 0 <= number <= @samples.size

  Leg { from: @samples[max(number - 1, 0)], to: @samples[min(number, @samples.size - 1)] }
}

internal fn Track.is_gap(self, leg: Leg) -> Bool {
  @max_gap is some(limit) and leg.to.time.micros() - leg.from.time.micros() > limit.micros()
}

// Of a gap, only the first sample is known, since its last belongs to the next leg.
internal fn Track.known_leg(self, number: Size) -> Leg {
  require number <= @samples.size

  leg = @leg(number)
  if @is_gap(leg) { Leg { from: leg.from, to: leg.from } } else { leg }
}

// The distance at which the two touch, in a Length's units.
internal fn reach(first: Track, second: Track) -> Int { first.radius.units + second.radius.units }
