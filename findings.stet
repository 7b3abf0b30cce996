// Solves each known stretch, and joins the answers into encounters and a closest approach.

part proofs/findings

import ./meaning { Instant, is_known, is_too_close, square, squared_distance }
import ./proofs/arithmetic { is_transitive }
import ./proofs/stretches { describes, legs_give_distance, minimum_decides, stretch_is_known }
import ./separation { Minimum, Separation }
import ./timeline { Stretch, Tick, are_in_order, has_stretch }
import ./tracks { Track, reach }

// An encounter whose closest approach isn't rounded yet.
internal data Spell { start: Tick, end: Tick, closest: Minimum }

internal data Findings { spells: List<Spell>, closest: Minimum? }

internal fn solve_stretches(first: Track, second: Track, stretches: [Stretch]) -> Findings {
  proved require are_in_order(stretches), every stretch in stretches { stretch.fits(first, second) }
  proved require every time: Instant {
    if is_known(first, second, time) { has_stretch(stretches, time) }
  }

  claim result.are_true(first, second) and result.are_complete(first, second)

  var found = Findings { spells: [], closest: none }
  for index, stretch in stretches {
    // What's been found is true, and nothing in the stretches so far has been left out.
    invariant found.are_true(first, second)
    invariant every time: Instant {
      if has_stretch(stretches[..index], time) { found.account_for(first, second, time) }
    }

    found.add(first, second, stretch)
  }

  found
}

// Stretches have to be added in order of time.
fn Findings.add(edit self, first: Track, second: Track, stretch: Stretch) {
  proved require stretch.fits(first, second), @are_true(first, second), @end_by(stretch.start)
  claim @are_true(first, second) and @end_by(stretch.end)
  claim every time: Instant {
    if (old self).account_for(first, second, time) or time.is_in(stretch.start, stretch.end) {
      @account_for(first, second, time)
    }
  }

  apart = separation_in(first, second, stretch)
  minimum = apart.minimum(stretch.start, stretch.end)
  proof minimum_decides(first, second, stretch, apart, minimum, reach(first, second))
  proof minimum_is_true(first, second, stretch, apart, minimum)
  if minimum.squared.compare_with(reach(first, second)) <= 0 {
    (start, end) = apart.time_within(reach(first, second), stretch.start, stretch.end)
    spell = Spell { start, end, closest: minimum }
    proof {
      least = apart.value(apart.least_at(stretch.start, stretch.end))
      is_transitive(least, minimum.squared.value(), square(reach(first, second)))
      near_is_too_close(first, second, stretch, apart)
      prove every tick in start..end { is_close_during(first, second, tick) }
      joining_keeps_truth(first, second, @spells, spell)
    }

    add_or_extend(edit @spells, spell)
  }

  if is_new_closest(minimum, @closest) { @closest = minimum }
}

// An encounter that spans samples is found a stretch at a time, and each spell touches the last.
fn add_or_extend(edit spells: List<Spell>, take next: Spell) {
  claim spells == joined(old spells, old next)

  if edit spells.last() is some(latest) and latest.end == next.start {
    latest.end = next.end
    if next.closest.squared.is_less_than(latest.closest.squared) { latest.closest = next.closest }
  } else {
    spells.push(next)
  }
}

fn is_new_closest(minimum: Minimum, so_far: Minimum?) -> Bool {
  if so_far is some(closest) { minimum.squared.is_less_than(closest.squared) } else { true }
}

internal fn meets_in(first: Track, second: Track, stretch: Stretch) -> Bool {
  proved require stretch.fits(first, second)
  claim result == any time: Instant {
    time.is_in(stretch.start, stretch.end) and is_too_close(first, second, time)
  }

  apart = separation_in(first, second, stretch)
  minimum = apart.minimum(stretch.start, stretch.end)
  proof minimum_decides(first, second, stretch, apart, minimum, reach(first, second))
  minimum.squared.compare_with(reach(first, second)) <= 0
}

fn separation_in(first: Track, second: Track, stretch: Stretch) -> Separation {
  proved require stretch.fits(first, second)
  claim describes(result, first, second, stretch)

  apart = Separation(first.leg(stretch.first_leg), second.leg(stretch.second_leg))
  prove every time: Instant {
    if time.is_in(stretch.start, stretch.end) {
      is_known(first, second, time)
        and apart.value(time).equals(squared_distance(first, second, time))
    }
  } by {
    legs_give_distance(first, second, stretch, apart.value(time), time)
    stretch_is_known(first, second, stretch, time)  // No gap begins inside a stretch.
  }

  apart
}

// The claims above are written in terms of these definitions.

internal spec fn Findings.are_true(self, first: Track, second: Track) -> Bool {
  are_true_spells(first, second, @spells)
    and if @closest is some(minimum) { is_reached(first, second, minimum) } else { true }
}

internal spec fn Findings.are_complete(self, first: Track, second: Track) -> Bool {
  every time: Instant {
    if is_known(first, second, time) { @account_for(first, second, time) }
  }
}

spec fn Findings.end_by(self, tick: Int) -> Bool {
  (@spells.is_empty() or @spells[@spells.size - 1].end <= tick)
    and if @closest is some(minimum) { minimum.time <= tick } else { true }
}

internal spec fn Findings.account_for(self, first: Track, second: Track, time: Instant) -> Bool {
  (not is_too_close(first, second, time) or has_spell(first, second, @spells, time))
    and @closest is some(minimum)
    and is_below(first, second, minimum, time)
}

spec fn are_true_spells(first: Track, second: Track, spells: [Spell]) -> Bool {
  (every spell in spells { spell.is_true(first, second) }) and every later in 0..spells.size {
    every earlier in 0..later { spells[earlier].end < spells[later].start }
  }
}

spec fn Spell.is_true(self, first: Track, second: Track) -> Bool {
  @start <= @closest.time <= @end
    and is_reached(first, second, @closest)
    and @closest.squared.value().is_at_most(square(first.radius.units + second.radius.units))
    and every tick in @start..@end { is_close_during(first, second, tick) }
}

spec fn has_spell(first: Track, second: Track, spells: [Spell], time: Instant) -> Bool {
  any spell in spells {
    time.is_in(spell.start, spell.end) and is_below(first, second, spell.closest, time)
  }
}

// The minimum is at most the distance at that time, and less if that's in an earlier microsecond.
internal spec fn is_below(first: Track, second: Track, minimum: Minimum, time: Instant) -> Bool {
  (least, there) = (minimum.squared.value(), squared_distance(first, second, time))
  least.is_at_most(there) and (time.is_from(minimum.time) or not there.is_at_most(least))
}

internal spec fn is_reached(first: Track, second: Track, minimum: Minimum) -> Bool {
  any time: Instant { is_reached_at(first, second, minimum, time) }
}

internal spec fn is_reached_at(first: Track, second: Track, least: Minimum, time: Instant) -> Bool {
  time.tick == least.time
    and is_known(first, second, time)
    and least.squared.value().equals(squared_distance(first, second, time))
}

// The minimum is reached from `start` to `end`, and is below every known distance there.
internal spec fn is_least(
  first: Track,
  second: Track,
  least: Minimum,
  start: Int,
  end: Int,
) -> Bool {
  (any time: Instant {
    time.is_in(start, end) and is_reached_at(first, second, least, time)
  })
    and every time: Instant {
      if time.is_in(start, end) and is_known(first, second, time) {
        is_below(first, second, least, time)
      }
    }
}

internal spec fn is_close_during(first: Track, second: Track, tick: Int) -> Bool {
  any time: Instant { time.is_during(tick) and is_too_close(first, second, time) }
}
