// Lists the delays that each other track rules out, and the windows that are left.

import ./collisions { too_close_delays }
import ./gaps { unknown_delays }
import ./runs { Run, Runs }
import ./tracks { Track }

// Whether comparing the two tracks would report an encounter, or an unknown span.
pub type Reason = too_close | unknown

// An unbroken run of delays that one track rules out for one reason. Both ends are included.
pub data Block {
  first: Duration,
  last: Duration,
  // The track's place in the list of others, counted from 0.
  other: Size,
  reason: Reason,
}

// An unbroken run of delays that are known to be clear. Both ends are included.
pub data Window { first: Duration, last: Duration }

internal fn find_blocks(track: Track, others: [Track], range: Run) -> List<Block> {
  var blocks = List<Block>()
  for index, other in others {
    for reason in Reason.all {
      for run in blocked_delays(track, other, reason, range).list {
        blocks.push(Block { first: run.first * 1us, last: run.last * 1us, other: index, reason })
      }
    }
  }

  blocks.sort_by(block => (block.first, block.other, Int(block.reason)))
  blocks
}

fn blocked_delays(track: Track, other: Track, reason: Reason, range: Run) -> Runs {
  match reason {
    :too_close => too_close_delays(track, other, range)
    :unknown => unknown_delays(track, other, range)
  }
}

internal fn windows_between(blocks: [Block], range: Run) -> List<Window> {
  var blocked = Runs()
  for block in blocks {
    blocked.add(Run { first: block.first.micros(), last: block.last.micros() })
  }

  blocked.missing_from(range).list
    .map(run => Window { first: run.first * 1us, last: run.last * 1us })
}
