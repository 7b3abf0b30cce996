// Helpers for comparing the package with the slow models.

import nearmiss { Block, CutError, Reason, Report, Sample, Track, chart_delays }
import ./geometry { geometric_part, geometric_report }

// Delays a track without calling `delayed`.
pub fn moved(track: Track, delay: Duration) -> Track {
  samples = track.samples.map(sample => Sample { ..sample, time: sample.time + delay })
  Track.new(samples, track.radius, track.max_gap, track.before, track.after)
}

pub fn gives(report: Report, reason: Reason) -> Bool {
  match reason {
    :too_close => not report.encounters.is_empty()
    :unknown => not report.unknown.is_empty()
  }
}

// Charts every delay that's allowed, and checks it against the geometric model at the probes, in
// the middle of each block, and on both sides of each block's ends.
pub fn check_chart(track: Track, other: Track, probes: [Duration]) {
  most = (1 << 60) * 1us
  earliest = max(-most - track.samples[0].time, -most)
  latest = min(most - track.samples[track.samples.size - 1].time, most)
  chart = chart_delays(track, [other], earliest, latest)

  var delays = [earliest, latest] + probes
  for Block { first, last, .. } in chart.blocks {
    delays.extend([first - 1us, first, first / 2 + last / 2, last, last + 1us])
  }

  for delay in delays.filter(delay => earliest <= delay <= latest) {
    report = geometric_report(moved(track, delay), other)
    holding = chart.blocks.filter(block => block.first <= delay <= block.last)
    for reason in Reason.all {
      expect holding.count(block => block.reason == reason)
        == if gives(report, reason) { 1 } else { 0 }
    }

    expect chart.windows.any(window => window.first <= delay <= window.last) == holding.is_empty()

    // A chart of just this delay has to look beyond its range to give the same marks.
    alone = holding.map(block => Block { ..block, first: delay, last: delay })
    expect chart_delays(track, [other], delay, delay).blocks
      == alone.sorted_by(block => Int(block.reason))
  }

  // Nothing changes once the track starts after the other one's last sample.
  if track.samples[0].time + latest > other.samples[other.samples.size - 1].time {
    expect chart.blocks.all(block => block.has_no_end == (block.last == latest))
  }
}

// Checks a cut against the geometric model, waiting and not, and returns its failure if it has one.
pub fn check_cut(track: Track, start: Duration, end: Duration) -> CutError? {
  expected = geometric_part(track, start, end, waits: false) catch CutError(refusal) {
    expect track.between(start, end) fails CutError(actual) and actual == refusal
    expect track.between(start, end, waits: true) fails CutError(waiting) and waiting == refusal
    return refusal
  }

  expect track.between(start, end) == expected
  expect track.between(start, end, waits: true) == geometric_part(track, start, end, waits: true)
  none
}
