part of findings

spec fn closer(earlier: Minimum, later: Minimum) -> Minimum {
  if earlier.squared.value().is_at_most(later.squared.value()) { earlier } else { later }
}

spec fn joined(spells: [Spell], next: Spell) -> [Spell] {
  latest = spells.last() else return [next]
  if latest.end != next.start { return spells + [next] }
  closest = closer(latest.closest, next.closest)
  spells.with_item_at(spells.size - 1, Spell { start: latest.start, end: next.end, closest })
}

proof fn joining_keeps_truth(first: Track, second: Track, spells: [Spell], next: Spell) {
  require are_true_spells(first, second, spells), next.is_true(first, second)
  require spells.is_empty() or spells[spells.size - 1].end <= next.start

  spec after = joined(spells, next)
  claim are_true_spells(first, second, after)
  claim after.size > 0 and after[after.size - 1].end == next.end
  claim every time: Instant {
    if has_spell(first, second, spells, time)
        or (time.is_in(next.start, next.end) and is_below(first, second, next.closest, time)) {
      has_spell(first, second, after, time)
    }
  }

  if spells.last() is some(latest) { closer_is_below(first, second, latest.closest, next.closest) }
}

proof fn minimum_is_true(
  first: Track,
  second: Track,
  stretch: Stretch,
  apart: Separation,
  minimum: Minimum,
) {
  spec least = apart.least_at(stretch.start, stretch.end)
  spec value = minimum.squared.value()

  require describes(apart, first, second, stretch)
  require least.is_in(stretch.start, stretch.end),
    least.tick == minimum.time,
    value.equals(apart.value(least))
  require every time: Instant {
    if time.is_in(stretch.start, stretch.end) { value.is_at_most(apart.value(time)) }
  }

  require every time: Instant {
    if stretch.start <= time.tick < minimum.time { not apart.value(time).is_at_most(value) }
  }

  claim is_reached(first, second, minimum)
  claim every time: Instant {
    if time.is_in(stretch.start, stretch.end) { is_below(first, second, minimum, time) }
  } by {
    is_transitive(value, apart.value(time), squared_distance(first, second, time))
  }
}

proof fn near_is_too_close(first: Track, second: Track, stretch: Stretch, apart: Separation) {
  spec limit = square(first.radius.units + second.radius.units)

  require describes(apart, first, second, stretch)

  claim every time: Instant {
    if time.is_in(stretch.start, stretch.end) {
      apart.value(time).is_at_most(limit) == is_too_close(first, second, time)
    }
  } by {
    is_transitive(apart.value(time), squared_distance(first, second, time), limit)
    is_transitive(squared_distance(first, second, time), apart.value(time), limit)
  }
}

// The closer of two minimums is below every distance that either one is below.
proof fn closer_is_below(first: Track, second: Track, earlier: Minimum, later: Minimum) {
  require earlier.time <= later.time
  claim every time: Instant {
    if is_below(first, second, earlier, time) or is_below(first, second, later, time) {
      is_below(first, second, closer(earlier, later), time)
    }
  }
}

// A spell's minimum is below its instants that are too close, and the rest are farther still.
internal proof fn spell_has_its_least(first: Track, second: Track, found: Findings, index: Int) {
  require found.are_true(first, second), 0 <= index < found.spells.size
  require found.are_complete(first, second)

  spec spell = found.spells[index]
  spec least = spell.closest.squared.value()
  spec limit = square(first.radius.units + second.radius.units)
  claim is_least(first, second, spell.closest, spell.start, spell.end)

  prove every time: Instant {
    if time.is_in(spell.start, spell.end) and is_known(first, second, time) {
      is_below(first, second, spell.closest, time)
    }
  } by {
    is_transitive(squared_distance(first, second, time), least, limit)
  }

  prove every time: Instant {
    if is_reached_at(first, second, spell.closest, time) { time.is_in(spell.start, spell.end) }
  } by {
    is_transitive(squared_distance(first, second, time), least, limit)
  }
}
