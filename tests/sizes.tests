// Compares the package with the geometric model, at the sizes that people use and at the largest.

import nearmiss { Coordinate, Length, Presence, Radius, Report, Sample, Track }
import nearmiss { Block, CutError, Reason, chart_delays, compare, first_clear_delay, is_clear }
import random
import ./geometry { geometric_report }
import ./helpers { check_chart, check_cut, moved }

// A track's times are a few beats apart, counted in microseconds from the origin, and its positions
// are a few paces apart, in millionths. Whole beats and paces make ties and exact touches common.
table Scale  | origin: Int           | beat: Int | pace: Int               | is_whole: Bool {
  schedule   | 0                     | 1_000_000 | 1_000_000               | true
  robot_log  | 1_800_000_000_000_000 | 1_000_000 | 1_000_000               | false
  animation  | 0                     | 16_667    | 100_000_000             | true
  shipping   | -86_400_000_000       | 1 << 32   | 1_852_000_000           | false
  vast_whole | -(1 << 60)            | 1 << 55   | 200_000_000_000_000_000 | true
  vast       | -(1 << 60)            | 1 << 55   | 200_000_000_000_000_000 | false
}

// From `low` to `high` steps, and part of one more unless the scale is whole.
fn Scale.random_steps(self, edit rng: random.Rng, step: Int, low: Int, high: Int) -> Int {
  (low + rng.below(high - low + 1)) * step + if @is_whole { 0 } else { rng.below(step) }
}

fn Scale.random_beats(self, edit rng: random.Rng, low: Int, high: Int) -> Duration {
  @random_steps(edit rng, @beat, low, high) * 1us
}

fn Scale.random_paces(self, edit rng: random.Rng, low: Int, high: Int) -> Coordinate {
  Length.units(@random_steps(edit rng, @pace, low, high))
}

fn Scale.random_track(self, edit rng: random.Rng) -> Track {
  spread = 1 + rng.below(4)
  height = rng.below(2)
  var samples = List<Sample>(), time = @origin * 1us + @random_beats(edit rng, 2, 5)
  for _ in 0..=rng.below(10) {
    x = @random_paces(edit rng, -spread, spread)
    y = @random_paces(edit rng, -spread, spread)
    samples.push(Sample(time, x, y, @random_paces(edit rng, 0, height)))
    time += @random_beats(edit rng, 1, 4)
  }

  radius: Radius = @random_paces(edit rng, 0, 1)
  max_gap: Duration? = if rng.below(2) == 0 { none } else { @random_beats(edit rng, 1, 3) }
  before = Presence.all[rng.below(2)]
  Track.new(samples, radius, max_gap, before, Presence.all[rng.below(2)])
}

fn says_clear(report: Report) -> Bool { report.encounters.is_empty() and report.unknown.is_empty() }

test "reports agree with the geometric model at every scale, in either order" (seed: u64) {
  var rng = random.new(seed)
  for scale in Scale.all {
    for _ in 0..3 {
      a = scale.random_track(edit rng)
      b = scale.random_track(edit rng)
      expected = geometric_report(a, b)
      expect compare(a, b) == expected
      expect compare(b, a) == expected
      expect is_clear(a, b) == says_clear(expected)
    }
  }
}

test "suggested delays agree with the geometric model at every scale" (seed: u64) {
  var rng = random.new(seed)
  for scale in Scale.all {
    track = scale.random_track(edit rng)
    var others = List<Track>(), candidates = List<Duration>()
    for _ in 0..=rng.below(2) { others.push(scale.random_track(edit rng)) }
    for _ in 0..=rng.below(4) { candidates.push(scale.random_beats(edit rng, -2, 12)) }

    clear = candidates.filter(delay => {
      others.all(other => says_clear(geometric_report(moved(track, delay), other)))
    })

    expect first_clear_delay(track, others, candidates) == clear.min()
  }
}

test "charts agree with the geometric model at every scale" (seed: u64) {
  var rng = random.new(seed)
  for scale in Scale.all {
    track = scale.random_track(edit rng)
    other = scale.random_track(edit rng)
    var probes = List<Duration>()
    for _ in 0..4 { probes.push(scale.random_beats(edit rng, -2, 12)) }
    check_chart(track, other, probes)
  }
}

// Cuts a random track at random times, which may be beyond either end.
fn Scale.check_random_cut(self, edit rng: random.Rng) -> CutError? {
  track = @random_track(edit rng)
  start = @origin * 1us + @random_beats(edit rng, 0, 20)
  check_cut(track, start, start + @random_beats(edit rng, -1, 15))
}

test "cuts agree with the geometric model at every scale" (seed: u64) {
  var rng = random.new(seed)
  for scale in Scale.all {
    for _ in 0..10 { _ = scale.check_random_cut(edit rng) }
  }
}

// Without this, the tests above could pass on tracks that never meet.
test "each scale's random tracks give every kind of report" {
  scale = each(Scale.all)
  var rng = random.new(1), reports = List<Report>()
  for _ in 0..100 {
    a = scale.random_track(edit rng)
    reports.push(compare(a, scale.random_track(edit rng)))
  }

  expect reports.count(says_clear) >= 5
  expect reports.count(report => report.encounters.size > 1) >= 5
  expect reports.count(report => report.unknown.size > 1) >= 5
  expect reports.count(report => report.encounters.size > 0 and report.unknown.size > 0) >= 5
  expect reports.any(report => report.encounters.any(encounter => encounter.has_no_start))
  expect reports.any(report => report.encounters.any(encounter => encounter.has_no_end))
}

test "each scale's random tracks give every kind of block" {
  scale = each(Scale.all)
  var rng = random.new(1), blocks = List<Block>()
  latest = 12 * scale.beat * 1us
  for _ in 0..100 {
    track = scale.random_track(edit rng)
    blocks += chart_delays(track, [scale.random_track(edit rng)], 0s, latest).blocks
  }

  for reason in Reason.all {
    alike = blocks.filter(block => block.reason == reason)
    expect alike.count(block => 0s < block.first and block.last < latest) >= 1
    expect alike.count(block => block.last == latest and not block.has_no_end) >= 1
    expect alike.count(block => block.has_no_end) >= 1
  }
}

test "each scale's random cuts give parts, and every kind of failure" {
  scale = each(Scale.all)
  var rng = random.new(1), refusals = List<CutError?>()
  for _ in 0..200 { refusals.push(scale.check_random_cut(edit rng)) }

  expect refusals.count(refusal => refusal is none) >= 50
  expect refusals.count(refusal => refusal is some(:backward)) >= 5
  expect refusals.count(refusal => refusal is some(:absent)) >= 5
  expect refusals.count(refusal => refusal is some(:in_gap(_, _))) >= 5
}

// Generated values lean toward the ends of their ranges, which the scales above seldom reach.
data Plan { samples: List<Sample>, radius: Radius, before: Presence, after: Presence }

fn planned_track(plan: Plan, max_gap: Duration? = none) -> Track {
  var samples = (plan.samples + [Sample(0s, 0, 0)]).sorted_by(sample => sample.time)
  samples.dedup_by(sample => sample.time)
  Track.new(samples, plan.radius, max_gap.map(limit => limit.abs()), plan.before, plan.after)
}

test "answers of any size are symmetric, and agree with each other" (first: Plan, second: Plan) {
  (a, b) = (planned_track(first), planned_track(second))
  report = compare(a, b)
  expect compare(b, a) == report
  expect is_clear(a, b) == report.encounters.is_empty()

  approach = report.closest else panic("both have a sample at 0s")
  expect (approach.distance > a.radius + b.radius) == is_clear(a, b)
  for encounter in report.encounters {
    expect encounter.start <= encounter.closest.time <= encounter.end
    expect approach.distance <= encounter.closest.distance <= a.radius + b.radius
  }
}

test "reports of any size, with gaps, agree with the geometric model" (
  first: Plan,
  first_gap: Duration?,
  second: Plan,
  second_gap: Duration?,
) {
  a = planned_track(first, first_gap)
  for b in [planned_track(second), planned_track(second, second_gap)] {
    expected = geometric_report(a, b)
    expect compare(a, b) == expected
    expect compare(b, a) == expected
    expect is_clear(a, b) == (expected.encounters.is_empty() and expected.unknown.is_empty())
  }
}

test "charts of any size agree with the geometric model" (
  first: Plan,
  first_gap: Duration?,
  second: Plan,
  second_gap: Duration?,
  probes: [Duration; 4],
) {
  check_chart(planned_track(first), planned_track(second), probes)
  check_chart(planned_track(first, first_gap), planned_track(second, second_gap), probes)
}
