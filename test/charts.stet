// Charts a trip of 1,000 samples against 40 like it, over 15 minutes of delays, on several kinds of
// floor. It exits with 1 if a chart is slow, or if `is_clear` disagrees at the edge of a block.

import nearmiss { Chart, Sample, Track, chart_delays, is_clear }
import random

// In metres and seconds. Every robot has a radius of 0.5.
type Floor =
  | warehouse  // They turn at random on a grid of aisles.
  | convoy     // They follow each other along one aisle.
  | head_on    // The others come the opposite way.
  | grazing    // They come the opposite way in the next lane, and just touch.
  | near_miss  // That lane is slanted, and a hair farther away.
  | circuit    // They all go five times around one circle.
  | queue      // They all dither on one spot.

// The route of the robot with this number, where 0 is the one that's charted.
fn route(floor: Floor, number: Int) -> List<(F64, F64)> {
  var rng = random.new(u64(number))
  offset = rng.float()
  if floor is :warehouse { return wander(edit rng) }

  List.filled_by(1000, step => {
    along = F64(step) / 10.0 + offset
    back = if number == 0 { along } else { 100.0 - along }
    lane = if number == 0 { 0.0 } else { 1.0 }
    match floor {
      :warehouse | :convoy => (along, 0.0)
      :head_on => (back, 0.0)
      :grazing => (back, lane)
      :near_miss => (0.6 * back + 0.8001 * lane, 0.8 * back - 0.6001 * lane)
      :circuit => (3.2 * (along / 3.2).cos(), 3.2 * (along / 3.2).sin())
      :queue => (rng.float(), rng.float())
    }
  })
}

// The aisles are 5 m apart, on a floor that's 20 m square.
fn wander(edit rng: random.Rng) -> List<(F64, F64)> {
  var x = 50 * rng.below(5), y = 50 * rng.below(5), places = List<(F64, F64)>()
  while places.size < 1000 {
    (east, north) = [(1, 0), (-1, 0), (0, 1), (0, -1)][rng.below(4)]
    if not (0 <= x + east <= 200 and 0 <= y + north <= 200) { continue }
    for _ in 0..50 {
      places.push((F64(x) / 10.0, F64(y) / 10.0))
      x += east
      y += north
    }
  }

  places
}

fn robot(floor: Floor, number: Int) -> Track {
  places = route(floor, number)

  // The others start after the charted trip has ended, so that any two legs overlap at some delay.
  start = if number == 0 { 0.0 } else { 100.0 + F64(number) * 17.03 }
  samples = List.filled_by(places.size, step => {
    seconds = start + F64(step) / 10.0
    Sample.from_floats(seconds, places[step].0, places[step].1) else panic("it's on the floor")
  })

  Track.new(samples, 0.5, max_gap: 1s)
}

fn has_right_edges(chart: Chart, trip: Track, others: [Track]) -> Bool {
  for block in chart.blocks {
    for delay in [block.first - 1us, block.first, block.last, block.last + 1us] {
      is_blocked = not is_clear(trip.delayed(delay), others[block.other])
      if delay >= 0s and is_blocked != (block.first <= delay <= block.last) { return false }
    }
  }

  chart.windows.all(window => others.all(other => is_clear(trip.delayed(window.first), other)))
}

fn passes(floor: Floor, latest: Duration) -> Bool {
  trip = robot(floor, 0)
  others = List.filled_by(40, index => robot(floor, index + 1))
  start = Clock.monotonic()
  chart = chart_delays(trip, others, 0s, latest)
  taken = Clock.monotonic() - start
  is_right = has_right_edges(chart, trip, others)
  Console.print(
    "{floor}, to {latest}: {chart.blocks.size} blocks in {taken.ms()} ms{if is_right { "" } else { ", WRONG" }}"
  )

  // This leaves room for a busy machine.
  is_right and taken <= 30s
}

fn main() -> u8 {
  var failures = 0
  for floor in Floor.all {
    if not passes(floor, 15m) { failures += 1 }
  }

  if not passes(:warehouse, 365 * 24h) { failures += 1 }

  if failures > 0 { 1 } else { 0 }
}
