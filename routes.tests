import random
import ./collisions { too_close_delays }
import ./runs { Run }
import ./tracks { Length, Sample }

// Goes through these places, in millionths, one each second.
fn through(places: [(Int, Int, Int)], radius: Size = 0) -> Track {
  samples = List.filled_by(places.size, i => {
    (x, y, z) = places[i]
    Sample(i * 1s, Length.units(x), Length.units(y), Length.units(z))
  })

  Track.new(samples, Length.units(radius), max_gap: 1s)
}

fn whole(track: Track) -> Route { Route(track, 0, track.samples.size) }

fn are_apart(track: Track, other: Track, reach: Int, allowance: F64 = 16e9) -> Bool {
  var left = Allowance(allowance)
  shown_apart_by_place(whole(track), whole(other), reach, edit left)
}

fn square(size: Int) -> Track {
  through([(size, 0, 0), (0, size, 0), (-size, 0, 0), (0, -size, 0), (size, 0, 0)])
}

test "a route is apart from a thing inside its corner, unless they touch" {
  corner = through([(0, 0, 0), (100, 0, 0), (100, 100, 0)])
  machine = through([(70, 40, 0)])
  expect are_apart(corner, machine, 29) and are_apart(machine, corner, 29)
  expect not are_apart(corner, machine, 30) and not are_apart(machine, corner, 30)
}

test "one loop inside another is apart from it" {
  expect are_apart(square(1000), square(900), 70)
  expect not are_apart(square(1000), square(900), 71)
}

test "it gives up when its allowance runs out" {
  expect not are_apart(square(1000), square(900), 70, allowance: 3200.0)
}

test "the line across a gap isn't part of a route" {
  lost = Track.new([Sample(0s, -1, 0), Sample(2s, 1, 0)], 0, max_gap: 1s)
  expect are_apart(lost, through([(0, 0, 0)]), 999_999)
  expect not are_apart(lost, through([(1_000_000, 0, 0)]), 0)
}

fn scribble(edit rng: random.Rng, radius: Size) -> Track {
  places = List.filled_by(1 + rng.below(6), _ => (rng.below(40), rng.below(40), rng.below(40)))
  through(places, radius)
}

// These tracks are too short for the search to try `shown_apart_by_place` itself.
test "routes that are apart never meet at any delay, and those well apart are found" (seed: u64) {
  var rng = random.new(seed)
  all = Run { first: -10_000_000, last: 10_000_000 }
  for _ in 0..20 {
    radius = 1 + rng.below(8)
    (track, other) = (scribble(edit rng, radius), scribble(edit rng, 0))
    if too_close_delays(track, other, all).list.is_empty() {
      expect are_apart(track, other, radius - 1)
    } else {
      expect not are_apart(track, other, radius)
    }
  }
}
