// Times the package on long tracks, and exits with 1 if an answer is wrong.

import nearmiss { Coordinate, Length, Radius, Sample, Track, compare, first_clear_delay }

const sample_count = 1_000_001

// Goes from x = 0 to x = 100 and back every 20 s, with a sample every 100 ms.
fn shuttle(samples: Size, y: Coordinate, radius: Radius) -> Track {
  zigzag = List.filled_by(samples, step => {
    Sample(step * 100ms, Length.units((100 - (step % 200 - 100).abs()) * 1_000_000), y)
  })

  Track.new(zigzag, radius, max_gap: 1s)
}

fn timed<E>(title: Str, is_right: fn() -> Bool fails E) -> Bool fails E {
  start = Clock.monotonic()
  passed = is_right()
  Console.print(
    "{title}: {(Clock.monotonic() - start).ms()} ms{if passed { "" } else { ", WRONG" }}"
  )
  passed
}

fn main() -> u8 {
  robot = shuttle(sample_count, 0, 1)
  oncoming = shuttle(sample_count, 1, 1).delayed(10.03s)
  beside = shuttle(sample_count, 1, 1).delayed(30ms)
  newcomer = shuttle(1001, 1, 1)
  delays = List.filled_by(10_001, step => step * 10s + 1s)

  // This keeps to a lane of its own until its last second, so every delay is checked to the end.
  late_merger = Track.new(shuttle(1000, 5, 1).samples + [Sample(100s, 0, 0)], 1, max_gap: 1s)
  laps = List.filled_by(1001, lap => lap * 20s)

  results = [
    timed("passing every 10 s", () => compare(robot, oncoming).encounters.size == 9999),
    timed("near all the time", () => compare(robot, beside).encounters.size == 1),
    timed("10,001 delays", () => first_clear_delay(newcomer, [robot], delays) == 100_001s),
    timed("1,001 late conflicts", () => first_clear_delay(late_merger, [robot], laps) is none),
  ]

  if results.has(false) { 1 } else { 0 }
}
