part of findings

spec fn joined(spells: [Spell], next: Spell) -> [Spell] {
  latest = spells.last() else return [next]
  if latest.end != next.start { return spells + [next] }
  is_closer = not latest.closest.squared.value().is_at_most(next.closest.squared.value())
  closest = if is_closer { next.closest } else { latest.closest }
  spells.with_item_at(spells.size - 1, Spell { start: latest.start, end: next.end, closest })
}

proof fn joining_keeps_truth(first: Track, second: Track, spells: [Spell], next: Spell) {
  require are_true_spells(first, second, spells), next.is_true(first, second)
  require spells.is_empty() or spells[spells.size - 1].end <= next.start

  spec after = joined(spells, next)
  claim are_true_spells(first, second, after)
  claim after.size > 0 and after[after.size - 1].end == next.end
  claim every time: Instant {
    if has_spell(spells, time) or time.is_in(next.start, next.end) { has_spell(after, time) }
  }
}

proof fn minimum_is_true(
  first: Track,
  second: Track,
  stretch: Stretch,
  apart: Separation,
  minimum: Minimum,
) {
  spec least = apart.least_at(stretch.start, stretch.end)
  spec value = minimum.squared.value()

  require describes(apart, first, second, stretch)
  require least.is_in(stretch.start, stretch.end),
    least.tick == minimum.time,
    value.equals(apart.value(least))
  require every time: Instant {
    if time.is_in(stretch.start, stretch.end) { value.is_at_most(apart.value(time)) }
  }

  claim is_reached(first, second, minimum)
  claim every time: Instant {
    if time.is_in(stretch.start, stretch.end) { is_below(first, second, minimum, time) }
  } by {
    is_transitive(value, apart.value(time), squared_distance(first, second, time))
  }
}

proof fn near_is_too_close(first: Track, second: Track, stretch: Stretch, apart: Separation) {
  spec limit = square(first.radius.units + second.radius.units)

  require describes(apart, first, second, stretch)

  claim every time: Instant {
    if time.is_in(stretch.start, stretch.end) {
      apart.value(time).is_at_most(limit) == is_too_close(first, second, time)
    }
  } by {
    is_transitive(apart.value(time), squared_distance(first, second, time), limit)
    is_transitive(squared_distance(first, second, time), apart.value(time), limit)
  }
}

// The closer of two minimums is below every distance that either one is below.
proof fn closer_is_below(first: Track, second: Track, one: Minimum, other: Minimum) {
  spec closer = if other.squared.value().is_at_most(one.squared.value()) { other } else { one }
  claim every time: Instant {
    if is_below(first, second, one, time) or is_below(first, second, other, time) {
      is_below(first, second, closer, time)
    }
  }
}
