// Lemmas to show that a part follows its track between samples too.

import ../meaning {
  Instant, Place, first_tick, instant, is_almost_at, is_in_gap, is_present, is_rounded_from,
  is_within_half, last_tick, place_at, place_between, place_of, reached, tick_of,
}
import ../tracks { Sample, Track }
import ./places { is_exactly, is_same_place }

// This follows from what `between` claims of its part.
pub spec fn is_cut_from(part: Track, track: Track, start: Int, end: Int) -> Bool {
  (cuts_start, cuts_end) = (start > first_tick(track), end < last_tick(track))
  start <= end
    and part.max_gap == track.max_gap
    and (cuts_start or part.before == track.before)
    and part.after == (if cuts_end { :absent } else { track.after })
    and first_tick(part) == min(max(first_tick(track), start), end)
    and last_tick(part) == min(max(last_tick(track), start), end)
    and (end >= first_tick(track) or track.before == :parked)
    and (start <= last_tick(track) or track.after == :parked)
    and (every sample in track.samples {
      if start <= sample.time.micros() <= end { part.samples.has(sample) }
    })
    and every sample in part.samples {
      is_rounded_from(sample, track) and not is_in_gap(track, instant(sample.time.micros()))
    }
}

pub proof fn follows_track(part: Track, track: Track, start: Int, end: Int, time: Instant) {
  require is_cut_from(part, track, start, end), time.is_in(start, end)
  claim is_present(part, time) == is_present(track, time)
  claim is_in_gap(part, time) == is_in_gap(track, time)
  claim is_almost_at(place_at(part, time), place_at(track, time))

  next = reached(part, time.tick)
  if 0 < next < part.samples.size {
    (from, to) = (part.samples[next - 1], part.samples[next])
    leg = reached(track, from.time.micros())
    share_a_leg(part, track, start, end, next)
    near_leg(track, leg, from)
    near_leg(track, leg, to)
    stays_near(from, to, track.samples[leg - 1], track.samples[leg], time)
  } else {
    edge = part.samples[max(next - 1, 0)]
    near_edge(track, edge, time)
  }
}

// No sample of the track is strictly between two neighbouring samples of the part.
proof fn share_a_leg(part: Track, track: Track, start: Int, end: Int, next: Int) {
  require is_cut_from(part, track, start, end), 0 < next < part.samples.size

  spec leg = reached(track, tick_of(part, next - 1))
  claim 0 < leg < track.samples.size and tick_of(part, next) <= tick_of(track, leg)

  // If the leg ends in the span, the part has kept that sample, so it can't have skipped past it.
  if tick_of(track, leg) <= end { prove part.samples.has(track.samples[leg]) }
}

// This holds even at the leg's end, where the track's place comes from the next leg.
proof fn near_leg(track: Track, leg: Int, sample: Sample) {
  spec time = instant(sample.time.micros())

  require 0 < leg < track.samples.size, time.is_in(tick_of(track, leg - 1), tick_of(track, leg))
  require is_rounded_from(sample, track)

  claim is_almost_at(
    place_of(sample),
    place_between(track.samples[leg - 1], track.samples[leg], time),
  )
  claim if time.tick < tick_of(track, leg) { reached(track, time.tick) == leg }

  if time.tick == tick_of(track, leg) {
    prove reached(track, time.tick) == leg + 1
    prove is_exactly(place_at(track, time), track.samples[leg])
    prove place_of(sample) == place_of(track.samples[leg])
  }
}

// Beyond the part's outermost sample, the track stands still too.
proof fn near_edge(track: Track, edge: Sample, time: Instant) {
  spec tick = edge.time.micros()

  require is_rounded_from(edge, track)
  require time.is_on(tick)
    or time.tick < tick <= first_tick(track)
    or last_tick(track) <= tick <= time.tick

  claim is_almost_at(place_of(edge), place_at(track, time))

  prove is_same_place(place_at(track, instant(tick)), place_at(track, time))
  near_same_place(edge, place_at(track, instant(tick)), place_at(track, time))
}

proof fn near_same_place(sample: Sample, p: Place, q: Place) {
  require is_almost_at(place_of(sample), p), is_same_place(p, q)
  claim is_almost_at(place_of(sample), q)
}

// A line whose ends are both near a leg is near it all the way.
proof fn stays_near(from: Sample, to: Sample, first: Sample, last: Sample, time: Instant) {
  spec start = from.time.micros()
  spec end = to.time.micros()

  require first.time <= from.time < to.time <= last.time, time.is_in(start, end)
  require is_almost_at(place_of(from), place_between(first, last, instant(start)))
  require is_almost_at(place_of(to), place_between(first, last, instant(end)))

  claim is_almost_at(place_between(from, to, time), place_between(first, last, time))

  (p, q) = (place_between(from, to, time), place_between(first, last, time))
  (at_start, at_end) =
    (place_between(first, last, instant(start)), place_between(first, last, instant(end)))
  done = (time.tick - start) * time.parts + time.part
  whole = at_start.parts
  mean_is_near(
    p.x * q.parts - q.x * p.parts,
    from.x.units * whole - at_start.x,
    to.x.units * whole - at_end.x,
    whole,
    done,
    p.parts,
    time.parts,
  )
  mean_is_near(
    p.y * q.parts - q.y * p.parts,
    from.y.units * whole - at_start.y,
    to.y.units * whole - at_end.y,
    whole,
    done,
    p.parts,
    time.parts,
  )
  mean_is_near(
    p.z * q.parts - q.z * p.parts,
    from.z.units * whole - at_start.z,
    to.z.units * whole - at_end.z,
    whole,
    done,
    p.parts,
    time.parts,
  )
}

// On one axis, the offset along the way is a weighted mean of the offsets at the two ends.
proof fn mean_is_near(
  offset: Int,
  from: Int,
  to: Int,
  parts: Int,
  done: Int,
  whole: Int,
  scale: Int,
) {
  require is_within_half(from, parts), is_within_half(to, parts), 0 <= done <= whole, scale > 0
  require offset == (from * (whole - done) + to * done) * scale
  claim is_within_half(offset, whole * (parts * scale))
}
