// Lists the delays that each other track rules out, and the windows that are left.

import ./collisions { too_close_delays }
import ./gaps { unknown_delays }
import ./runs { Delay, Run, Runs }
import ./timeline { Tick }
import ./tracks { Track }

// How far past the range to look at first for a block's end, in microseconds. It only affects
// speed.
const first_look = 1_000_000

// Whether comparing the two tracks would report an encounter, or an unknown span.
pub type Reason = too_close | unknown

// An unbroken run of delays that one track rules out for one reason. Both ends are included.
pub data Block {
  first: Duration,
  last: Duration,
  // The track's place in the list of others, counted from 0.
  other: Size,
  reason: Reason,
  // Waiting won't help. The block reaches the end of the range, which is all that `last` says, and
  // this track rules out every later delay too, for the same reason.
  has_no_end: Bool = false,
}

// An unbroken run of delays that are known to be clear. Both ends are included.
pub data Window { first: Duration, last: Duration }

internal fn find_blocks(track: Track, others: [Track], range: Run) -> List<Block> {
  var blocks = List<Block>()
  for index, other in others {
    for reason in Reason.all {
      for run in blocked_delays(track, other, reason, range).list {
        has_no_end = run.last == range.last and blocks_all_after(track, other, reason, run.last)
        (first, last) = (run.first * 1us, run.last * 1us)
        blocks.push(Block { first, last, other: index, reason, has_no_end })
      }
    }
  }

  blocks.sort_by(block => (block.first, block.other, Int(block.reason)))
  blocks
}

fn blocked_delays(track: Track, other: Track, reason: Reason, range: Run) -> Runs {
  match reason {
    :too_close => too_close_delays(track, other, range)
    :unknown => unknown_delays(track, other, range)
  }
}

// Returns true if `other` rules out every delay after `latest`, however large.
fn blocks_all_after(track: Track, other: Track, reason: Reason, latest: Tick) -> Bool {
  // From here on, the track starts after the other one's last sample, so all delays are alike.
  horizon = max(other.last_time().micros() - track.samples[0].time.micros(), latest) + 1
  if not blocks_all(track, other, reason, Run { first: horizon, last: horizon }) { return false }

  // Looking twice as far each time finds a nearby opening without charting all that's beyond it.
  var checked: Delay = latest
  while checked < horizon {
    next = Run { first: checked + 1, last: min(checked + (checked - latest) + first_look, horizon) }
    if not blocks_all(track, other, reason, next) { return false }
    checked = next.last
  }

  true
}

fn blocks_all(track: Track, other: Track, reason: Reason, delays: Run) -> Bool {
  blocked_delays(track, other, reason, delays).trim(delays) is none
}

internal fn windows_between(blocks: [Block], range: Run) -> List<Window> {
  var blocked = Runs()
  for block in blocks {
    blocked.add(Run { first: block.first.micros(), last: block.last.micros() })
  }

  blocked.missing_from(range).list
    .map(run => Window { first: run.first * 1us, last: run.last * 1us })
}
