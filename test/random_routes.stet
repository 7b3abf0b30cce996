// Draws pairs of routes that never come near each other, in many shapes and at any slant, and
// charts every delay at which they overlap. It exits with 1 if a chart finds an encounter, or if
// its time grows much faster than the routes do.

import math { tau }
import nearmiss { Track, chart_delays }
import random
import ./places { Place, circle, sample_at }

// Every radius is 0.5, and the two routes always stay at least 1.5 apart.
type Shape =
  | loops    // Each laps a circle, and one is inside the other.
  | room     // One darts about a round room, and the other laps it.
  | machine  // One trembles on the spot, and the other shuttles round most of it.
  | heights  // Each darts about one field, at its own height.
  | floors   // They take turns down a stack of floors, and each has its own lift.
  | hills    // Each sweeps the same hills, one above the other.
  | aisles   // They take turns along a row of aisles, and enter from opposite ends.
  | ramps    // They go up and down the two ramps of a double helix.
  | dropout  // One laps the other, and is out of touch for the far half of each lap.

// Goes from 0 to 1 and back, over and over.
fn to_and_fro(along: F64) -> F64 { (2.0 * (along - along.round())).abs() }

// The place of sample i on the route whose `side` is 0 or 1.
fn Shape.place(self, side: F64, size: F64, pace: F64, i: Int, edit rng: random.Rng) -> Place {
  along = F64(i) * pace
  (a, b) = (rng.float(), rng.float())
  match self {
    :loops => circle(size + 2.0 * side, along)
    :room => if side == 0.0 { circle(size * a, b) } else { circle(size + 2.0, along) }
    :machine => if side == 0.0 { circle(0.2 * a, b) } else { circle(size, 0.9 * to_and_fro(along)) }
    :heights => (10.0 * size * a, 10.0 * size * b, 2.5 * side + rng.float())
    :floors => {
      z = F64(i / 8 % 10 * 4) + 2.0 * side
      if i % 8 is 0 | 7 { (side * (size + 4.0) - 2.0, 0.0, z) } else { (size * a, size * b, z) }
    }
    :hills => {
      (x, y) = (size * to_and_fro(along), size * to_and_fro(along * 0.618))
      (x, y, 2.5 * side + 3.0 * (x / 9.0).sin() * (y / 7.0).cos())
    }
    :aisles => {
      depth = if i % 3 == 1 { size * a } else { side * (size + 4.0) - 2.0 }
      (F64(i / 3 % 20 * 4) + 2.0 * side, depth, 0.0)
    }
    :ramps => {
      turns = 5.0 * to_and_fro(along / 10.0)
      circle(size, turns + side / 2.0, 4.0 * turns)
    }
    :dropout => if side == 0.0 { circle(0.2 * a, b) } else { circle(size, F64(i % 50) / 98.0) }
  }
}

// Turns a place about each axis in turn, by these angles.
fn slanted(place: Place, angles: [F64]) -> Place {
  var (x, y, z) = place
  for angle in angles {
    (x, y, z) = (z, x * angle.cos() - y * angle.sin(), x * angle.sin() + y * angle.cos())
  }

  (x, y, z)
}

fn draw(shape: Shape, samples: Size, edit rng: random.Rng) -> List<Track> {
  size = 5.0 + 45.0 * rng.float()
  angles = List.filled_by(rng.below(4), _ => tau * rng.float())
  [0.0, 1.0].map(side => {
    pace = 1.0 / (100.0 + 400.0 * rng.float())
    timed = List.filled_by(samples, i => {
      seconds = if shape == :dropout and side == 1.0 { i + i / 50 * 48 } else { i }
      sample_at(F64(seconds), slanted(shape.place(side, size, pace, i, edit rng), angles))
    })

    Track.new(timed, 0.5, max_gap: 1s)
  })
}

// Longer and longer routes are tried, so that quadratic time shows before it takes hours.
fn passes(shape: Shape, seed: u64) -> Bool {
  for samples in [1000, 4000, 16_000, 64_000, 256_000] {
    var rng = random.new(seed)
    pair = draw(shape, samples, edit rng)
    first = rng.below(2)
    start = Clock.monotonic()
    chart = chart_delays(pair[first], [pair[1 - first]], -2 * samples * 1s, 2 * samples * 1s)
    taken = Clock.monotonic() - start
    is_right = chart.blocks.all(block => shape == :dropout and block.reason == :unknown)

    // This leaves room for a busy machine.
    if not is_right or taken > 2s + samples * 20us {
      verdict = if is_right { "SLOW" } else { "WRONG" }
      Console.print("{shape}, seed {seed}: {samples} samples took {taken.ms()} ms, {verdict}")
      return false
    }
  }

  true
}

fn main() -> u8 {
  var failures = 0
  for shape in Shape.all {
    if not [1, 2, 3].all(seed => passes(shape, u64(10 * Int(shape) + seed))) { failures += 1 }
  }

  if failures > 0 { 1 } else { 0 }
}
