// Finds whether two things are parked too close, before all their samples or after them.

import ./findings { reach }
import ./tracks { Sample, Track }

internal fn start_parked_too_close(first: Track, second: Track) -> Bool {
  first.before == :parked
    and second.before == :parked
    and are_within(first.samples[0], second.samples[0], reach(first, second))
}

internal fn end_parked_too_close(first: Track, second: Track) -> Bool {
  first.after == :parked
    and second.after == :parked
    and are_within(first.last_sample(), second.last_sample(), reach(first, second))
}

// Compares the positions exactly, and ignores the times. The distance is in a Length's units.
fn are_within(one: Sample, other: Sample, distance: Int) -> Bool {
  x = i128(one.x.units - other.x.units)
  y = i128(one.y.units - other.y.units)
  z = i128(one.z.units - other.z.units)
  x * x + y * y + z * z <= i128(distance) * distance
}
