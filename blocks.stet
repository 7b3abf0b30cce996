// Lists the delays that each other track rules out, and the windows that are left.

import ./collisions { too_close_delays }
import ./gaps { unknown_delays }
import ./meaning { would_be_too_close, would_be_unknown }
import ./proofs/delays { late_delays_agree }
import ./runs { Delay, Run, Runs, run_is_whole }
import ./timeline { Tick }
import ./tracks { Track }

// How far past the range to look at first for a block's end, in microseconds. It only affects
// speed.
const first_look = 1_000_000

// Every delay in a range is either in one window, or in at least one block.
pub data Chart {
  // These are in order, and no two of them are adjacent.
  windows: List<Window>,
  // These may overlap. They're ordered by first delay, then by track, then too close before
  // unknown.
  blocks: List<Block>,
}

// Whether comparing the two tracks would report an encounter, or an unknown span.
pub type Reason = too_close | unknown

// An unbroken run of delays that one track rules out for one reason. Both ends are included.
pub data Block {
  first: Duration,
  last: Duration,
  // The track's place in the list of others, counted from 0.
  other: Size,
  reason: Reason,
  // Waiting won't help. The block reaches the end of the range, which is all that `last` says, and
  // this track rules out every later delay too, for the same reason. If that's `unknown`, another
  // route won't help either, but cutting the other track after an old gap does.
  has_no_end: Bool = false,
}

// An unbroken run of delays that are known to be clear. Both ends are included.
pub data Window { first: Duration, last: Duration }

internal fn find_blocks(track: Track, others: [Track], range: Run) -> List<Block> {
  proved require fits_durations(range)
  claim every block in result {
    block.other < others.size
      and block.is_right(track, others[block.other], range.first, range.last)
  }

  claim every index, other in others {
    every reason: Reason {
      lists_all(result, track, other, index, reason, range.first, range.last)
    }
  }

  claim are_in_order(result)

  var blocks = List<Block>()
  for index, other in others {
    invariant every block in blocks {
      block.other < index and block.is_right(track, others[block.other], range.first, range.last)
    }

    invariant every done in 0..index {
      every reason: Reason {
        lists_all(blocks, track, others[done], done, reason, range.first, range.last)
      }
    }

    invariant are_distinct(blocks)

    blocks += blocks_by(track, other, index, :too_close, range)
    blocks += blocks_by(track, other, index, :unknown, range)
  }

  blocks.sort_by(block => (block.first, block.other, Int(block.reason)))
  blocks
}

fn blocks_by(track: Track, other: Track, index: Size, reason: Reason, range: Run) -> List<Block> {
  proved require fits_durations(range)
  claim every block in result {
    block.other == index
      and block.reason == reason
      and block.is_right(track, other, range.first, range.last)
  }

  claim lists_all(result, track, other, index, reason, range.first, range.last)
  claim are_distinct(result)

  runs = blocked_delays(track, other, reason, range)
  prove every i, run in runs.list { runs.is_whole(run) } by { run_is_whole(runs, i) }
  runs.list.map(run => {
    has_no_end = run.last == range.last and blocks_all_after(track, other, reason, run.last)
    Block { first: run.first * 1us, last: run.last * 1us, other: index, reason, has_no_end }
  })
}

fn blocked_delays(track: Track, other: Track, reason: Reason, range: Run) -> Runs {
  claim every delay: Int {
    result.has(delay) == (range.has(delay) and is_ruled_out(track, other, delay, reason))
  }

  match reason {
    :too_close => too_close_delays(track, other, range)
    :unknown => unknown_delays(track, other, range)
  }
}

// Returns true if `other` rules out every delay after `latest`, however large.
fn blocks_all_after(track: Track, other: Track, reason: Reason, latest: Tick) -> Bool {
  claim result == is_ruled_out_after(track, other, latest, reason)

  // From here on, the track starts after the other one's last sample, so all delays are alike.
  horizon = max(other.last_time().micros() - track.samples[0].time.micros(), latest) + 1
  prove every later: Ticks {
    if later.count >= horizon and is_ruled_out(track, other, horizon, reason) {
      is_ruled_out(track, other, later.count, reason)
    }
  } by {
    late_delays_agree(track, other, horizon, later.count)
  }

  if not blocks_all(track, other, reason, Run { first: horizon, last: horizon }) { return false }

  // Looking twice as far each time finds a nearby opening without charting all that's beyond it.
  var checked: Delay = latest
  while checked < horizon {
    invariant every delay in latest + 1..=checked { is_ruled_out(track, other, delay, reason) }
    decreases horizon - checked

    next = Run { first: checked + 1, last: min(checked + (checked - latest) + first_look, horizon) }
    if not blocks_all(track, other, reason, next) { return false }
    checked = next.last
  }

  true
}

fn blocks_all(track: Track, other: Track, reason: Reason, delays: Run) -> Bool {
  claim result
    == every delay in delays.first..=delays.last { is_ruled_out(track, other, delay, reason) }
  claim if not result {
    not is_ruled_out_after(track, other, delays.first - 1, reason)
  }

  blocked_delays(track, other, reason, delays).trim(delays) is none
}

internal fn windows_between(blocks: [Block], range: Run) -> List<Window> {
  proved require fits_durations(range), every block in blocks { block.first <= block.last }
  claim every delay: Int {
    (any window in result { window.has(delay) })
      == (range.has(delay) and not any block in blocks { block.has(delay) })
  }

  claim every window in result { window.first <= window.last }
  claim every i in 1..result.size { result[i - 1].last.micros() + 1 < result[i].first.micros() }

  var blocked = Runs()
  for index, block in blocks {
    invariant every delay: Int {
      blocked.has(delay) == any done in blocks[..index] { done.has(delay) }
    }

    blocked.add(Run { first: block.first.micros(), last: block.last.micros() })
  }

  clear = blocked.missing_from(range)
  prove every i, run in clear.list { clear.is_whole(run) } by { run_is_whole(clear, i) }
  clear.list.map(run => Window { first: run.first * 1us, last: run.last * 1us })
}

// The claims above are written in terms of meaning.stet and these definitions.

spec fn fits_durations(range: Run) -> Bool { -(1 << 60) <= range.first and range.last <= 1 << 60 }

internal spec fn Window.has(self, delay: Int) -> Bool { @first.micros() <= delay <= @last.micros() }
internal spec fn Block.has(self, delay: Int) -> Bool { @first.micros() <= delay <= @last.micros() }

internal spec fn is_ruled_out(track: Track, other: Track, delay: Int, reason: Reason) -> Bool {
  match reason {
    :too_close => would_be_too_close(track, delay, other)
    :unknown => would_be_unknown(track, delay, other)
  }
}

// Unlike an Int in a claim, this isn't limited to 64 bits.
internal spec data Ticks { count: Int }

internal spec fn is_ruled_out_after(
  track: Track,
  other: Track,
  latest: Int,
  reason: Reason,
) -> Bool {
  every later: Ticks {
    if later.count > latest { is_ruled_out(track, other, later.count, reason) }
  }
}

// The block is in the range, is all ruled out, can't be longer, and is marked exactly if it should
// be.
internal spec fn Block.is_right(
  self,
  track: Track,
  other: Track,
  earliest: Int,
  latest: Int,
) -> Bool {
  (first, last) = (@first.micros(), @last.micros())
  earliest <= first <= last <= latest
    and (every delay in first..=last { is_ruled_out(track, other, delay, @reason) })
    and (first == earliest or not is_ruled_out(track, other, first - 1, @reason))
    and (last == latest or not is_ruled_out(track, other, last + 1, @reason))
    and @has_no_end == (last == latest and is_ruled_out_after(track, other, latest, @reason))
}

// Each delay in the range that the track at `index` rules out for this reason has such a block.
internal spec fn lists_all(
  blocks: [Block],
  track: Track,
  other: Track,
  index: Int,
  reason: Reason,
  earliest: Int,
  latest: Int,
) -> Bool {
  every delay in earliest..=latest {
    if is_ruled_out(track, other, delay, reason) {
      any block in blocks {
        block.other == index and block.reason == reason and block.has(delay)
      }
    }
  }
}

spec fn Block.is_before(self, next: Block) -> Bool {
  if @first != next.first { return @first < next.first }
  if @other != next.other { return @other < next.other }
  @reason == :too_close and next.reason == :unknown
}

internal spec fn are_in_order(blocks: [Block]) -> Bool {
  every later in 0..blocks.size {
    every earlier in 0..later { blocks[earlier].is_before(blocks[later]) }
  }
}

spec fn are_distinct(blocks: [Block]) -> Bool {
  every later in 0..blocks.size {
    every earlier in 0..later {
      blocks[earlier].is_before(blocks[later]) or blocks[later].is_before(blocks[earlier])
    }
  }
}
