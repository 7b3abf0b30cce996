// Places in floats, from which the scripts draw their routes. This isn't a script itself.

import math { tau }
import nearmiss { Sample }

pub type Place = (F64, F64, F64)

// The place after so many laps of a circle round the z axis.
pub fn circle(radius: F64, laps: F64, z: F64 = 0.0) -> Place {
  (radius * (tau * laps).cos(), radius * (tau * laps).sin(), z)
}

pub fn sample_at(seconds: F64, place: Place) -> Sample {
  (x, y, z) = place
  Sample.from_floats(seconds, x, y, z) else panic("it's in range")
}
