// Checks that a call's time depends on the samples that overlap, and not on how far either track
// runs on by itself. It exits with 1 if samples that overlap nothing slow a call or change its
// answer.

import nearmiss { Presence, Sample, Track, compare, first_clear_delay, is_clear }

// Which track runs on by itself at one end. If neither does, both are parked there.
type Overhang = neither | first | second
type Call = compare | is_clear | first_clear_delay

const repeats = 1000

// Stands at the origin from 0s to 20s, with a sample each second, and `extra` more samples at each
// end where the overhang is its own.
fn track(own: Overhang, before: Overhang, after: Overhang, extra: Size) -> Track {
  start = if before == own { -extra } else { 0 }
  end = if after == own { 20 + extra } else { 20 }
  samples = List.filled_by(end - start + 1, step => Sample((start + step) * 1s, 0, 0))
  Track.new(samples, 1, max_gap: 1s, before: presence(own, before), after: presence(own, after))
}

// A thing has to be absent for the other one's overhang to overlap nothing.
fn presence(own: Overhang, overhang: Overhang) -> Presence {
  if overhang == own or overhang == :neither { :parked } else { :absent }
}

// The two always collide, so the search has to try every candidate.
fn finds_collision(call: Call, first: Track, second: Track) -> Bool {
  delays = List.filled_by(repeats, step => step * 1ms)
  match call {
    :compare => delays.all(_ => compare(first, second).encounters.size == 1)
    :is_clear => delays.all(_ => not is_clear(first, second))
    :first_clear_delay => first_clear_delay(first, [second], delays) is none
  }
}

// Returns none if the answer is wrong.
fn time_taken(call: Call, before: Overhang, after: Overhang, extra: Size) -> Duration? {
  first = track(:first, before, after, extra)
  second = track(:second, before, after, extra)
  start = Clock.monotonic()
  if finds_collision(call, first, second) { Clock.monotonic() - start } else { none }
}

fn ignores_overhang(call: Call, before: Overhang, after: Overhang) -> Bool {
  title = "{call}, with the overhang of {before} before and {after} after"
  (some(short), some(long)) = (
    time_taken(call, before, after, 10),
    time_taken(call, before, after, 1_000_000),
  ) else {
    Console.print("{title}: WRONG")
    return false
  }

  // This leaves room for a busy machine. Just copying the overhang each time takes several seconds.
  is_quick = long <= short * 10 + 1s
  if not is_quick {
    Console.print("{title}: {long.ms()} ms, up from {short.ms()} ms")
  }

  is_quick
}

fn main() -> u8 {
  var failures = 0
  for call in Call.all {
    for before in Overhang.all {
      for after in Overhang.all {
        if not ignores_overhang(call, before, after) { failures += 1 }
      }
    }
  }

  if failures > 0 { 1 } else { 0 }
}
