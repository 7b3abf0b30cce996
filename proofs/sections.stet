part of sections

proof fn legs_are_among_samples(track: Track, section: Section) {
  require section.last <= track.samples.size
  claim every number in section.first..=section.last {
    is_among(track.known_leg(number), samples_in(track, section))
  }
}
