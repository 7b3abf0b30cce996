import nearmiss { Radius, Sample, Track }

// A track with no gap limit, which is absent outside its samples.
pub fn path(radius: Radius, take samples: List<Sample>) -> Track {
  Track.new(samples, radius, max_gap: none)
}

// A thing that always stands at the origin.
pub fn post(radius: Radius) -> Track {
  Track.new([Sample(0s, 0, 0)], radius, max_gap: none, before: :parked, after: :parked)
}
