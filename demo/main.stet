// Plans a cart's trip across a warehouse, past a forklift and a cleaning robot. Distances are in
// metres.

import nearmiss { Block, Encounter, Sample, Track, chart_delays, compare, first_clear_delay }

// Drives east along the main aisle, and stops for a while at the crossing.
fn forklift() -> Track {
  samples: List<Sample> = [
    Sample(0s, -10, 0),
    Sample(5s, 0, 0),
    Sample(8s, 0, 0),
    Sample(13s, 10, 0),
  ]

  Track.new(samples, radius: 1, max_gap: none, before: :parked, after: :parked)
}

// Reports its position every few seconds, but was out of touch from 4s to 12s.
fn cleaner() -> Track {
  samples: List<Sample> = [Sample(0s, 8, 6), Sample(4s, 6, 6), Sample(12s, 4, 6), Sample(16s, 3, 6)]

  Track.new(samples, radius: 0.3, max_gap: 5s, after: :parked)
}

// Drives north through the crossing. It isn't on the floor until it starts.
fn cart() -> Track {
  Track.new([Sample(0s, 0, -6), Sample(14s, 0, 8)], radius: 0.5, max_gap: none, after: :parked)
}

fn describe(encounter: Encounter) -> Text {
  match (encounter.has_no_start, encounter.has_no_end) {
    (false, false) => "too close from {encounter.start} to {encounter.end}"
    (false, true) => "too close for ever from {encounter.start}"
    (true, false) => "too close at all times until {encounter.end}"
    (true, true) => "too close at all times"
  }
}

fn print_report(title: Str, first: Track, second: Track) {
  report = compare(first, second)
  Console.print(title)
  if report.closest is some(closest) {
    Console.print("  closest known approach: {closest.distance} m at {closest.time}")
  }

  for encounter in report.encounters { Console.print("  {describe(encounter)}") }
  for gap in report.unknown { Console.print("  unknown from {gap.start} to {gap.end}") }
}

fn describe_block(block: Block, name: Str) -> Text {
  problem = match block.reason {
    :too_close => "too close to the {name}"
    :unknown => "not known to be clear of the {name}"
  }

  if block.has_no_end {
    "{problem} from {block.first} on, so waiting won't help"
  } else {
    "{problem} from {block.first} to {block.last}"
  }
}

fn print_chart(title: Str, track: Track, others: [Track], names: [Str]) {
  chart = chart_delays(track, others, 0s, 1m)
  Console.print(title)
  for window in chart.windows {
    Console.print("  clear from {window.first} to {window.last}")
  }

  for block in chart.blocks {
    Console.print("  {describe_block(block, names[block.other])}")
  }
}

fn main() {
  print_report("Cart and forklift", cart(), forklift())
  print_report("Cart and cleaner", cart(), cleaner())

  match first_clear_delay(cart(), [forklift(), cleaner()], [0s, 4s, 8s, 12s, 16s]) {
    some(delay) => Console.print("Start the cart {delay} later.")
    none => Console.print("None of those delays is known to be clear.")
  }

  print_chart("The cart's delays", cart(), [forklift(), cleaner()], ["forklift", "cleaner"])
}
