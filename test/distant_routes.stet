// Charts a day of delays for routes that never come near each other. It exits with 1 if a chart is
// slow, or isn't one window.

import nearmiss { Chart, Track, Window, chart_delays }
import ./places { Place, circle, sample_at }

fn track(samples: Size, step: Duration, place: fn(Int) -> Place) -> Track {
  timed = List.filled_by(samples, i => sample_at((i * step).float_seconds(), place(i)))
  Track.new(timed, 0.5, max_gap: none)
}

// Goes from (0, 0) to (10, 0), on to (10, 10), and back the same way.
fn corner(i: Int) -> Place {
  along = F64(200 - (i % 400 - 200).abs()) / 10.0
  (min(along, 10.0), max(along - 10.0, 0.0), 0.0)
}

fn drone(k: Int) -> Track {
  track(1440, 1m, i => {
    x = 10 * ((37 * i * i + 11 * k * i) % 101)
    y = 10 * ((53 * i * i + 29 * k * i) % 103)
    (F64(x), F64(y), F64(50 + 5 * k))
  })
}

fn passes(title: Str, ours: Track, others: [Track]) -> Bool {
  start = Clock.monotonic()
  chart = chart_delays(ours, others, 0s, 24h)
  taken = Clock.monotonic() - start
  is_right = chart == Chart { windows: [Window { first: 0s, last: 24h }], blocks: [] }
  Console.print("{title}: {taken.ms()} ms{if is_right { "" } else { ", WRONG" }}")

  // This leaves room for a busy machine.
  is_right and taken <= 5s
}

fn main() -> u8 {
  results = [
    passes("a machine inside a corner", track(864_000, 100ms, corner), [
      track(864_000, 100ms, _ => (7.0, 3.0, 0.0)),
    ]),
    passes("a machine inside a circle", track(864_000, 100ms, i => circle(10.0, F64(i) / 400.0)), [
      track(864_000, 100ms, _ => (0.0, 0.0, 0.0)),
    ]),
    passes("drones at different heights", drone(0), List.filled_by(40, k => drone(k + 1))),
    passes("one loop inside another", track(86_400, 1s, i => circle(10.0, F64(i) / 40.0)), [
      track(86_400, 1s, i => circle(7.0, F64(i) / 30.0)),
    ]),
  ]

  if results.has(false) { 1 } else { 0 }
}
