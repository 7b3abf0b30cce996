// Models of `compare` and `between` for tracks of any size, which share no code with the package.
//
// Between two sample times, the offset between the things traces a line segment. The model cuts
// that segment with a sphere by a closed formula, where the package searches along a parabola.

import big { Integer }
import nearmiss {
  Approach, Coordinate, CutError, Encounter, Length, Presence, Report, Sample, Span, Track,
}

data Vector { x: Integer, y: Integer, z: Integer }

fn Vector.times(self, n: Integer) -> Vector { Vector { x: @x.mul(n), y: @y.mul(n), z: @z.mul(n) } }

fn Vector.minus(self, other: Vector) -> Vector {
  Vector { x: @x.sub(other.x), y: @y.sub(other.y), z: @z.sub(other.z) }
}

fn dot(p: Vector, q: Vector) -> Integer { p.x.mul(q.x).add(p.y.mul(q.y)).add(p.z.mul(q.z)) }

fn cross(p: Vector, q: Vector) -> Vector {
  Vector {
    x: p.y.mul(q.z).sub(p.z.mul(q.y)),
    y: p.z.mul(q.x).sub(p.x.mul(q.z)),
    z: p.x.mul(q.y).sub(p.y.mul(q.x)),
  }
}

fn whole(n: Int) -> Integer { Integer.from_int(n) }
fn small(n: Integer) -> Int { n.to_int() else panic("it's a time or a length") }

fn divide(n: Integer, divisor: Integer, rounding: Round) -> Integer {
  n.div_rounded(divisor, rounding) else panic("the divisor is positive")
}

fn root_up(n: Integer) -> Integer {
  root = n.magnitude.sqrt().to_integer()
  if root.mul(root) == n { root } else { root.add_int(1) }
}

// Steady motion from one point to another. Both are divided by `parts`.
data Segment { from: Vector, to: Vector, parts: Integer }

fn vector(sample: Sample) -> Vector {
  Vector { x: whole(sample.x.units), y: whole(sample.y.units), z: whole(sample.z.units) }
}

// The samples on either side of a span that has none inside it. They're the same if the span is a
// sample's own instant, or the thing is parked. Returns none if it's absent.
fn samples_around(track: Track, span: Span) -> (Sample, Sample)? {
  before = track.samples.filter(sample => sample.time <= span.start)
  after = track.samples.filter(sample => sample.time >= span.end)
  if before.is_empty() and track.before == :absent { return none }
  if after.is_empty() and track.after == :absent { return none }
  from = before.last() else after[0]
  (from, after.first() else from)
}

fn motion(from: Sample, to: Sample, span: Span) -> Segment {
  if from == to {
    return Segment { from: vector(from), to: vector(to), parts: whole(1) }
  }

  Segment {
    from: blend(from, to, span.start),
    to: blend(from, to, span.end),
    parts: whole(micros_between(from.time, to.time)),
  }
}

fn blend(from: Sample, to: Sample, time: Duration) -> Vector {
  vector(from)
    .times(whole(micros_between(time, to.time)))
    .minus(vector(to).times(whole(micros_between(time, from.time))))
}

// Subtracting the Durations themselves would clamp.
fn micros_between(start: Duration, end: Duration) -> Int { end.micros() - start.micros() }

fn is_gap(track: Track, from: Sample, to: Sample) -> Bool {
  track.max_gap is some(limit) and micros_between(from.time, to.time) > limit.micros()
}

type Offset = absent | unknown | known(Segment)

fn offset_during(a: Track, b: Track, span: Span) -> Offset {
  (a_from, a_to) = samples_around(a, span) else return :absent
  (b_from, b_to) = samples_around(b, span) else return :absent
  if is_gap(a, a_from, a_to) or is_gap(b, b_from, b_to) { return :unknown }

  (p, q) = (motion(a_from, a_to, span), motion(b_from, b_to, span))
  :known(Segment {
    from: p.from.times(q.parts).minus(q.from.times(p.parts)),
    to: p.to.times(q.parts).minus(q.to.times(p.parts)),
    parts: p.parts.mul(q.parts),
  })
}

// A squared distance of numerator / denominator, reached in the microsecond that starts at `time`.
data Reading { time: Duration, numerator: Integer, denominator: Integer }

// Finds the segment's first point that's nearest the origin.
fn nearest(segment: Segment, span: Span) -> Reading {
  Segment { from, to, parts } = segment
  along = to.minus(from)
  denominator = parts.mul(parts)
  if dot(from, along).sign() >= 0 {
    Reading { time: span.start, numerator: dot(from, from), denominator }
  } else if dot(to, along).sign() <= 0 {
    Reading { time: span.end, numerator: dot(to, to), denominator }
  } else {
    area = cross(from, to)
    Reading {
      time: time_in(span, divide(foot(segment, span), dot(along, along), :floor)),
      numerator: dot(area, area),
      denominator: denominator.mul(dot(along, along)),
    }
  }
}

// The microseconds until the segment's line is nearest the origin, times its squared length.
fn foot(segment: Segment, span: Span) -> Integer {
  dot(segment.from, segment.from.minus(segment.to)).mul_int(micros_between(span.start, span.end))
}

// The time that's so many microseconds into the span, or its nearer end if that's outside it.
fn time_in(span: Span, micros: Integer) -> Duration {
  if micros.sign() < 0 { return span.start }
  if micros.compare(whole(micros_between(span.start, span.end))) > 0 { return span.end }
  (span.start.micros() + small(micros)) * 1us
}

// When a segment that meets the sphere of radius `reach` is in it, rounded outward.
fn chord(segment: Segment, span: Span, reach: Int) -> Span {
  if segment.from == segment.to { return span }

  along = segment.to.minus(segment.from)
  squared_length = dot(along, along)
  area = cross(segment.from, segment.to)
  radius = segment.parts.mul_int(reach)
  micros = micros_between(span.start, span.end)
  depth = radius.mul(radius).mul(squared_length).sub(dot(area, area))
  half = root_up(depth.mul_int(micros).mul_int(micros))
  Span {
    start: time_in(span, divide(foot(segment, span).sub(half), squared_length, :floor)),
    end: time_in(span, divide(foot(segment, span).add(half), squared_length, :ceiling)),
  }
}

fn Reading.is_within(self, reach: Int) -> Bool {
  @numerator.compare(@denominator.mul_int(reach).mul_int(reach)) <= 0
}

fn closest(readings: [Reading]) -> Approach? {
  var best = try readings.first()
  for next in readings {
    if next.numerator.mul(best.denominator).compare(best.numerator.mul(next.denominator)) < 0 {
      best = next
    }
  }

  distance = root_up(divide(best.numerator, best.denominator, :ceiling))
  Approach { time: best.time, distance: Length.units(small(distance)) }
}

// Each sample's own instant, and the time between it and the next, in order.
fn divided_time(a: Track, b: Track) -> List<Span> {
  var times = (a.samples + b.samples).map(sample => sample.time).sorted()
  times.dedup()

  var spans = List<Span>()
  for index, start in times {
    spans.push(Span { start, end: start })
    if times.get(index + 1) is some(end) { spans.push(Span { start, end }) }
  }

  spans
}

fn begin_together(a: Track, b: Track, reach: Int) -> Bool {
  a.before == :parked and b.before == :parked and are_near(a.samples[0], b.samples[0], reach)
}

fn finish_together(a: Track, b: Track, reach: Int) -> Bool {
  (p, q) = (a.samples[a.samples.size - 1], b.samples[b.samples.size - 1])
  a.after == :parked and b.after == :parked and are_near(p, q, reach)
}

fn are_near(p: Sample, q: Sample, reach: Int) -> Bool {
  offset = vector(p).minus(vector(q))
  small(root_up(dot(offset, offset))) <= reach
}

pub fn geometric_report(a: Track, b: Track) -> Report {
  reach = a.radius.units + b.radius.units
  var readings = List<Reading>(), near = List<Span>(), unknown = List<Span>()
  var was_unknown = false
  for span in divided_time(a, b) {
    offset = offset_during(a, b, span)
    match offset {
      :absent => {}
      :unknown => add_span(edit unknown, span, was_unknown)
      :known(segment) => {
        reading = nearest(segment, span)
        if reading.is_within(reach) { add_span(edit near, chord(segment, span, reach), true) }
        readings.push(reading)
      }
    }

    was_unknown = offset is :unknown
  }

  encounters = near.map(span => {
    inside = readings.filter(reading => span.start <= reading.time <= span.end)
    Encounter {
      start: span.start,
      end: span.end,
      closest: closest(inside) else panic("it's near"),
      has_no_start: span == near.first() and begin_together(a, b, reach),
      has_no_end: span == near.last() and finish_together(a, b, reach),
    }
  })

  Report { closest: closest(readings), encounters, unknown }
}

fn add_span(edit spans: List<Span>, span: Span, may_join: Bool) {
  if may_join and edit spans.last() is some(last) and last.end == span.start {
    last.end = span.end
  } else {
    spans.push(span)
  }
}

// Follows README.md's rules for a cut one by one, and looks at every sample.
pub fn geometric_part(track: Track, start: Duration, end: Duration, waits: Bool) -> Track {
  if start > end { fail CutError.backward }

  cuts_start = track.samples.any(sample => sample.time < start)
  cuts_end = track.samples.any(sample => sample.time > end)
  var samples = track.samples.filter(sample => start <= sample.time <= end)
  if cuts_start { add_cut(edit samples, track, start) }
  if cuts_end { add_cut(edit samples, track, end) }

  at_cut: Presence = if waits { :parked } else { :absent }
  Track.new(
    samples.sorted_by(sample => sample.time),
    track.radius,
    track.max_gap,
    before: if cuts_start { at_cut } else { track.before },
    after: if cuts_end { :absent } else { track.after },
  )
}

fn add_cut(edit samples: List<Sample>, track: Track, time: Duration) {
  if samples.any(sample => sample.time == time) { return }

  instant = Span { start: time, end: time }
  (from, to) = samples_around(track, instant) else fail CutError.absent
  if is_gap(track, from, to) { fail CutError.in_gap(from.time, to.time) }

  Segment { from: point, parts, .. } = motion(from, to, instant)
  samples.push(
    Sample(time, rounded(point.x, parts), rounded(point.y, parts), rounded(point.z, parts))
  )
}

fn rounded(n: Integer, parts: Integer) -> Coordinate {
  Length.units(small(divide(n, parts, :half_even)))
}
