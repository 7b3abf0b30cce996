import nearmiss { Coordinate }
import system { FakeLog, FakeStdout }

test "the cart waits for the forklift, and then for the cleaner's gap to end" {
  var stdout = FakeStdout.new()
  code = with Console = edit stdout, Log = FakeLog.new() { main() }
  expect code == 0
  expect stdout.out.utf8_lossy().lines() == [
    "Cart and forklift",
    "  closest known approach: 0.000000 m at 6s",
    "  too close from 4.661483s to 7.5s",
    "Cart and cleaner",
    "  closest known approach: 3.605552 m at 16s",
    "  unknown from 4s to 12s",
    "Start the cart 12s later.",
    "The cart's delays",
    "  clear from 12s to 60s",
    "  too close to the forklift from 0s to 3.67705s",
    "  not known to be clear of the cleaner from 0s to 11.999999s",
  ]
}

fn crate_at(x: Coordinate) -> Track {
  Track.new([Sample(0s, x, 0)], radius: 1, max_gap: none, before: :parked, after: :parked)
}

test "an encounter isn't given a start or an end that it doesn't have" {
  (first, second, expected) = each(
    (forklift(), crate_at(10), "too close for ever from 12s"),
    (forklift(), crate_at(-10), "too close at all times until 1s"),
    (crate_at(0), crate_at(1), "too close at all times"),
  )

  expect compare(first, second).encounters.map(describe) == [expected]
}

test "a block isn't given an end that it doesn't have" {
  blocks = chart_delays(cart(), [crate_at(0)], 0s, 1m).blocks
  expect blocks.map(block => describe_block(block, "crate"))
    == ["too close to the crate from 0s on, so waiting won't help"]
}
