// The tracks that the tests share, and short ways to write a chart's windows and blocks.

import nearmiss { Block, Presence, Radius, Sample, Track, Window }

// A track with no gap limit, which is absent outside its samples.
pub fn path(radius: Radius, take samples: List<Sample>) -> Track {
  Track.new(samples, radius, max_gap: none)
}

// A thing that always stands at the origin.
pub fn post(radius: Radius) -> Track {
  Track.new([Sample(0s, 0, 0)], radius, max_gap: none, before: :parked, after: :parked)
}

pub fn robot(
  take samples: List<Sample>,
  max_gap: Duration? = none,
  before: Presence = :parked,
  after: Presence = :parked,
) -> Track {
  Track.new(samples, radius: 0.5, max_gap, before, after)
}

// A robot that's absent at both ends.
pub fn visitor(take samples: List<Sample>, max_gap: Duration? = none) -> Track {
  robot(samples, max_gap, :absent, :absent)
}

// East and north reach the origin together, and are clear once they're over √2 seconds apart.
pub fn east(before: Presence = :parked, after: Presence = :parked) -> Track {
  robot([Sample(0s, -5, 0), Sample(10s, 5, 0)], none, before, after)
}

pub fn north(before: Presence = :parked, after: Presence = :parked) -> Track {
  robot([Sample(0s, 0, -5), Sample(10s, 0, 5)], none, before, after)
}

// A robot that stands far from the others. Samples that are over 5s apart have a gap between them.
pub fn distant(times: [Duration]) -> Track {
  robot(times.map(time => Sample(time, 100, 0)), max_gap: 5s)
}

pub fn window(first: Duration, last: Duration) -> Window { Window { first, last } }

pub fn too_close(other: Size, first: Duration, last: Duration) -> Block {
  Block { first, last, other, reason: :too_close }
}

pub fn unknown(other: Size, first: Duration, last: Duration) -> Block {
  Block { first, last, other, reason: :unknown }
}

pub fn endless(block: Block) -> Block { Block { ..block, has_no_end: true } }
