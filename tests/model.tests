// Compares the package with a slow model, in a world small enough to visit every microsecond.
//
// The model shares no code or formula with the package. Within one microsecond, the offset between
// two things traces a line segment, and the model measures that segment's distance from the origin.

import nearmiss { Approach, Coordinate, Encounter, Length, Presence, Radius, Report, Sample, Span }
import nearmiss { Block, Chart, Reason, Track, Window, chart_delays, compare, first_clear_delay }
import nearmiss { is_clear }
import random
import ./geometry { geometric_report }
import ./helpers { check_cut, gives, moved }

// Samples are 1 to 6 microseconds apart, so every position on a tick is a whole number of 60ths.
const parts = 60

type Vector = [Int; 3]

// A squared distance of numerator / denominator, reached in the microsecond that starts at `tick`.
data Reading { tick: Int, numerator: i128, denominator: i128 }

fn random_track(edit rng: random.Rng) -> Track {
  spread = 1 + rng.below(6)
  height = rng.below(2)
  var samples = List<Sample>(), tick = rng.below(9) - 4
  for _ in 0..=rng.below(7) {
    x = random_coordinate(edit rng, spread)
    y = random_coordinate(edit rng, spread)
    samples.push(Sample(tick * 1us, x, y, random_coordinate(edit rng, height)))
    tick += 1 + rng.below(6)
  }

  radius: Radius = Length.units(rng.below(3))
  max_gap: Duration? = if rng.below(2) == 0 { none } else { rng.below(7) * 1us }
  before = Presence.all[rng.below(2)]
  Track.new(samples, radius, max_gap, before, Presence.all[rng.below(2)])
}

fn random_coordinate(edit rng: random.Rng, spread: Int) -> Coordinate {
  Length.units(rng.below(2 * spread + 1) - spread)
}

fn first_tick(track: Track) -> Int { track.samples[0].time.micros() }
fn last_tick(track: Track) -> Int { track.samples[track.samples.size - 1].time.micros() }

fn is_present(track: Track, tick: Int) -> Bool {
  (tick >= first_tick(track) or track.before == :parked)
    and (tick <= last_tick(track) or track.after == :parked)
}

// Whether one gap holds all of the time from `start` to `end`, apart from its own two samples.
fn is_in_gap(track: Track, start: Int, end: Int) -> Bool {
  limit = track.max_gap else return false
  any i in 1..track.samples.size {
    track.samples[i].time - track.samples[i - 1].time > limit
      and track.samples[i - 1].time.micros() < end
      and start < track.samples[i].time.micros()
  }
}

fn vector(sample: Sample) -> Vector { [sample.x.units, sample.y.units, sample.z.units] }
fn minus(p: Vector, q: Vector) -> Vector { [p[0] - q[0], p[1] - q[1], p[2] - q[2]] }
fn dot(p: Vector, q: Vector) -> Int { p[0] * q[0] + p[1] * q[1] + p[2] * q[2] }

fn cross(p: Vector, q: Vector) -> Vector {
  [p[1] * q[2] - p[2] * q[1], p[2] * q[0] - p[0] * q[2], p[0] * q[1] - p[1] * q[0]]
}

// Finds the position, in 60ths, by taking one step for each microsecond.
fn position(track: Track, tick: Int) -> Vector {
  origin = vector(track.samples[0])
  var here = [origin[0] * parts, origin[1] * parts, origin[2] * parts]
  for i in 1..track.samples.size {
    (from, to) = (track.samples[i - 1], track.samples[i])
    for _ in from.time.micros()..min(to.time.micros(), tick) {
      for axis in 0..3 {
        here[axis] += (vector(to)[axis] - vector(from)[axis]) * parts
          / (to.time - from.time).micros()
      }
    }
  }

  here
}

// Whether the point of the segment from p to q that's nearest the origin is between its ends.
fn dips(p: Vector, q: Vector) -> Bool { dot(p, minus(q, p)) < 0 and dot(q, minus(q, p)) > 0 }

// Measures from the origin to the segment. If q is nearest, the next tick's reading will have it.
fn reading(tick: Int, p: Vector, q: Vector) -> Reading {
  if dips(p, q) {
    along = minus(q, p)
    area = cross(p, q)
    Reading { tick, numerator: dot(area, area), denominator: dot(along, along) * parts * parts }
  } else {
    Reading { tick, numerator: dot(p, p), denominator: parts * parts }
  }
}

fn closest(readings: [Reading]) -> Approach? {
  var best = try readings.first()
  for next in readings {
    if next.numerator * best.denominator < best.numerator * next.denominator { best = next }
  }

  var distance = 0
  while best.denominator * distance * distance < best.numerator { distance += 1 }
  Approach { time: best.tick * 1us, distance: Length.units(distance) }
}

fn is_near_at(a: Track, b: Track, tick: Int) -> Bool {
  offset = minus(position(a, tick), position(b, tick))
  reach = (a.radius.units + b.radius.units) * parts
  is_present(a, tick) and is_present(b, tick) and dot(offset, offset) <= reach * reach
}

fn model_report(a: Track, b: Track) -> Report {
  reach = a.radius.units + b.radius.units
  var readings = List<Reading>(), near = List<Span>(), unknown = List<Span>()
  first = min(first_tick(a), first_tick(b))
  last = max(last_tick(a), last_tick(b))

  // Visits each tick, and then the time between it and the next.
  for tick in first..=last {
    for end in tick..=min(tick + 1, last) {
      if not [tick, end].all(time => is_present(a, time) and is_present(b, time)) { continue }
      span = Span { start: tick * 1us, end: end * 1us }
      if is_in_gap(a, tick, end) or is_in_gap(b, tick, end) {
        add_span(edit unknown, span, is_in_gap(a, tick, tick) or is_in_gap(b, tick, tick))
        continue
      }

      p = minus(position(a, tick), position(b, tick))
      q = minus(position(a, end), position(b, end))
      here = reading(tick, p, q)
      readings.push(here)

      // The time between two ticks doesn't count if they only touch on one of those ticks.
      limit = reach * reach * parts * parts
      is_near = dot(p, p) < limit
        or dot(q, q) < limit
        or (p == q and dot(p, p) == limit)
        or (dips(p, q) and here.numerator <= here.denominator * reach * reach)

      if is_near { add_span(edit near, span, true) }
    }
  }

  // Nothing moves beyond the outermost samples, so one tick there stands for all the rest.
  encounters = near.map(span => {
    inside = readings.filter(each_one => span.start <= each_one.tick * 1us <= span.end)
    Encounter {
      start: span.start,
      end: span.end,
      closest: closest(inside) else panic("it's near"),
      has_no_start: span.start == first * 1us and is_near_at(a, b, first - 1),
      has_no_end: span.end == last * 1us and is_near_at(a, b, last + 1),
    }
  })

  Report { closest: closest(readings), encounters, unknown }
}

fn add_span(edit spans: List<Span>, span: Span, may_join: Bool) {
  if may_join and edit spans.last() is some(last) and last.end == span.start {
    last.end = span.end
  } else {
    spans.push(span)
  }
}

fn model_is_clear(a: Track, b: Track) -> Bool {
  report = model_report(a, b)
  report.encounters.is_empty() and report.unknown.is_empty()
}

test "reports agree with the model, in either order" (seed: u64) {
  var rng = random.new(seed)
  for _ in 0..30 {
    a = random_track(edit rng)
    b = random_track(edit rng)
    expected = model_report(a, b)
    expect compare(a, b) == expected
    expect compare(b, a) == expected
    expect geometric_report(a, b) == expected
    expect is_clear(a, b) == model_is_clear(a, b)
    expect is_clear(b, a) == is_clear(a, b)
  }
}

test "suggested delays agree with the model" (seed: u64) {
  var rng = random.new(seed)
  for _ in 0..5 {
    track = random_track(edit rng)
    var others = List<Track>(), candidates = List<Duration>()
    for _ in 0..rng.below(3) { others.push(random_track(edit rng)) }
    for _ in 0..rng.below(6) { candidates.push((rng.below(30) - 5) * 1us) }

    clear =
      candidates.filter(delay => others.all(other => model_is_clear(moved(track, delay), other)))
    expect first_clear_delay(track, others, candidates) == clear.min()
  }
}

// Tries each delay in turn, and extends whatever run the one before it was in.
fn model_chart(track: Track, others: [Track], earliest: Int, latest: Int) -> Chart {
  var windows = List<Window>(), blocks = List<Block>()
  for tick in earliest..=latest {
    delay = tick * 1us
    for index, other in others {
      report = model_report(moved(track, delay), other)
      for reason in [Reason.too_close, :unknown].filter(reason => gives(report, reason)) {
        open = blocks.find_where(
          block => block.other == index and block.reason == reason and block.last == delay - 1us
        )
        match open {
          some(at) => blocks[at].last = delay
          none => blocks.push(Block { first: delay, last: delay, other: index, reason })
        }
      }
    }

    if blocks.any(block => block.last == delay) { continue }
    if edit windows.last() is some(open) and open.last == delay - 1us {
      open.last = delay
    } else {
      windows.push(Window { first: delay, last: delay })
    }
  }

  // By 60us, any track starts well after any other's last sample.
  for edit block in blocks {
    block.has_no_end = block.last == latest * 1us and every tick in latest..=60 {
      gives(model_report(moved(track, tick * 1us), others[block.other]), block.reason)
    }
  }

  Chart { windows, blocks }
}

test "charts agree with the model, and with a search of every microsecond" (seed: u64) {
  var rng = random.new(seed)
  for _ in 0..3 {
    track = random_track(edit rng)
    var others = List<Track>()
    for _ in 0..rng.below(4) { others.push(random_track(edit rng)) }
    earliest = rng.below(50) - 35
    latest = earliest + rng.below(40)

    chart = chart_delays(track, others, earliest * 1us, latest * 1us)
    expect chart == model_chart(track, others, earliest, latest)

    candidates = List.filled_by(latest - earliest + 1, step => (earliest + step) * 1us)
    expect chart.windows.first()?.first == first_clear_delay(track, others, candidates)
  }
}

// Coordinates here are a few millionths, so most new samples are rounded, and many are ties.
test "a part is where its track is at every microsecond, with the same gaps" (seed: u64) {
  var rng = random.new(seed)
  track = random_track(edit rng)
  for _ in 0..30 {
    start = first_tick(track) - 4 + rng.below(last_tick(track) - first_tick(track) + 8)
    end = start + rng.below(20)
    if check_cut(track, start * 1us, end * 1us) is not none { continue }

    part = track.between(start * 1us, end * 1us)
    for tick in start..=end {
      expect is_present(part, tick) == is_present(track, tick)
      expect is_in_gap(part, tick, tick) == is_in_gap(track, tick, tick)
      expect minus(position(part, tick), position(track, tick)).all(off => 2 * off.abs() <= parts)
    }
  }
}
