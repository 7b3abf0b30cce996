part of tracks

// Rounding changes nothing at a track's own samples.
proof fn samples_are_exact(track: Track) {
  claim every sample in track.samples { is_rounded_from(sample, track) }

  prove every i, sample in track.samples { is_rounded_from(sample, track) } by {
    sample_is_exact(track, i)
  }
}

proof fn sample_is_exact(track: Track, index: Int) {
  require 0 <= index < track.samples.size
  claim is_rounded_from(track.samples[index], track)

  prove reached(track, track.samples[index].time.micros()) == index + 1
}
