// Solves each known stretch, and joins the answers into encounters and a closest approach.

import ./meaning { Instant, is_known, is_too_close, squared_distance }
import ./proofs/stretches { describes, legs_give_distance, minimum_decides, stretch_is_known }
import ./separation { Minimum, Separation }
import ./timeline { Stretch, Tick }
import ./tracks { Track }

// An encounter whose closest approach isn't rounded yet.
internal data Spell { start: Tick, end: Tick, closest: Minimum }

internal data Findings { spells: List<Spell>, closest: Minimum? }

// Stretches have to be added in order of time.
internal fn Findings.add(edit self, first: Track, second: Track, stretch: Stretch) {
  proved require stretch.fits(first, second)

  apart = separation_in(first, second, stretch)
  minimum = apart.minimum(stretch.start, stretch.end)
  if minimum.squared.compare_with(reach(first, second)) <= 0 {
    (start, end) = apart.time_within(reach(first, second), stretch.start, stretch.end)
    add_or_extend(edit @spells, Spell { start, end, closest: minimum })
  }

  if is_new_closest(minimum, @closest) { @closest = minimum }
}

// An encounter that spans samples is found a stretch at a time, and each part touches the last.
fn add_or_extend(edit spells: List<Spell>, take part: Spell) {
  if edit spells.last() is some(latest) and latest.end == part.start {
    latest.end = part.end
    if part.closest.squared.is_less_than(latest.closest.squared) { latest.closest = part.closest }
  } else {
    spells.push(part)
  }
}

fn is_new_closest(minimum: Minimum, so_far: Minimum?) -> Bool {
  if so_far is some(closest) { minimum.squared.is_less_than(closest.squared) } else { true }
}

internal fn meets_in(first: Track, second: Track, stretch: Stretch) -> Bool {
  proved require stretch.fits(first, second)
  claim result == any time: Instant {
    time.is_in(stretch.start, stretch.end) and is_too_close(first, second, time)
  }

  apart = separation_in(first, second, stretch)
  minimum = apart.minimum(stretch.start, stretch.end)
  proof minimum_decides(
    first,
    second,
    stretch,
    apart,
    minimum,
    first.radius.units + second.radius.units,
  )
  minimum.squared.compare_with(reach(first, second)) <= 0
}

fn separation_in(first: Track, second: Track, stretch: Stretch) -> Separation {
  proved require stretch.fits(first, second)
  claim describes(result, first, second, stretch)

  apart = Separation(first.leg(stretch.first_leg), second.leg(stretch.second_leg))
  prove every time: Instant {
    if time.is_in(stretch.start, stretch.end) {
      is_known(first, second, time)
        and apart.value(time).equals(squared_distance(first, second, time))
    }
  } by {
    legs_give_distance(first, second, stretch, apart.value(time), time)
    stretch_is_known(first, second, stretch, time)
  }

  apart
}

// The distance at which the two touch, in a Length's units.
fn reach(first: Track, second: Track) -> Int { first.radius.units + second.radius.units }
