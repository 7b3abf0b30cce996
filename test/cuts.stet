// Times cuts of a long track. It exits with 1 if a part is wrong, or if the samples outside a span
// slow the cut.

import nearmiss { Length, Sample, Track }

const sample_count = 1_000_001
const repeats = 10_000

// The thing moves along the x axis at one unit a second.
fn sample_at(time: Duration) -> Sample { Sample(time, Length.units(time.micros()), 0) }

fn straight(samples: Size) -> Track {
  Track.new(List.filled_by(samples, step => sample_at(step * 1s)), 1, max_gap: 1s)
}

// Cuts out the whole seconds from `first` to `last`, with half a second more on each side.
fn cuts_right(track: Track, first: Size, last: Size) -> Bool {
  (start, end) = (first * 1s - 500ms, last * 1s + 500ms)
  track.between(start, end).samples
    == [sample_at(start)] + track.samples[first..=last] + [sample_at(end)]
}

// Returns none if a part is wrong.
fn time_short_cuts(track: Track) -> Duration? {
  start = Clock.monotonic()
  for step in 0..repeats {
    first = 1 + step * (track.samples.size - 12) / repeats
    if not cuts_right(track, first, first + 10) { return none }
  }

  Clock.monotonic() - start
}

fn main() -> u8 {
  track = straight(sample_count)
  start = Clock.monotonic()
  keeps_most = cuts_right(track, 1, sample_count - 2)
  Console.print("keeping a million samples: {(Clock.monotonic() - start).ms()} ms")

  (true, some(short), some(long)) = (
    keeps_most,
    time_short_cuts(straight(100)),
    time_short_cuts(track),
  ) else {
    Console.print("WRONG")
    return 1
  }

  Console.print("{repeats} short cuts: {short.ms()} ms of 100 samples, {long.ms()} ms of a million")

  // This leaves room for a busy machine. Just reading every sample each time takes several seconds.
  if long <= short * 10 + 1s { 0 } else { 1 }
}
