// General lemmas about places, whose fractions can be written in many ways.

import ../meaning {
  Fraction, Instant, Place, first_tick, is_in_gap, last_tick, place_at, place_of, squared_between,
}
import ../tracks { Sample, Track }

pub spec fn is_same_place(p: Place, q: Place) -> Bool {
  p.x * q.parts == q.x * p.parts
    and p.y * q.parts == q.y * p.parts
    and p.z * q.parts == q.z * p.parts
}

pub spec fn is_exactly(place: Place, sample: Sample) -> Bool {
  place.x == sample.x.units * place.parts
    and place.y == sample.y.units * place.parts
    and place.z == sample.z.units * place.parts
}

pub proof fn same_sample(p: Place, q: Place, sample: Sample) {
  require is_exactly(p, sample), is_exactly(q, sample)
  claim is_same_place(p, q)
}

// The distance doesn't depend on how a place's fractions are written.
pub proof fn same_distance(p: Place, other_p: Place, q: Place, other_q: Place) {
  require is_same_place(p, other_p), is_same_place(q, other_q)
  claim squared_between(p, q).equals(squared_between(other_p, other_q))

  same_length(difference(p, q), difference(other_p, other_q))
}

spec fn difference(p: Place, q: Place) -> Place {
  Place {
    x: p.x * q.parts - q.x * p.parts,
    y: p.y * q.parts - q.y * p.parts,
    z: p.z * q.parts - q.z * p.parts,
    parts: p.parts * q.parts,
  }
}

pub spec fn squared_length(p: Place) -> Fraction {
  Fraction { numerator: p.x * p.x + p.y * p.y + p.z * p.z, denominator: p.parts * p.parts }
}

proof fn same_length(p: Place, q: Place) {
  require is_same_place(p, q)
  claim squared_length(p).equals(squared_length(q))
}

// The time is at or beyond one end of the track, and this is the sample at that end.
pub spec fn rests_at(track: Track, time: Instant, sample: Sample) -> Bool {
  (time.is_by(first_tick(track)) and sample == track.samples[0])
    or (time.is_from(last_tick(track)) and sample == track.samples[track.samples.size - 1])
}

pub proof fn sample_gives_place(track: Track, time: Instant, sample: Sample) {
  require rests_at(track, time, sample)
  claim is_same_place(place_at(track, time), place_of(sample)) and not is_in_gap(track, time)
}
