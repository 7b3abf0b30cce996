// A slower way to show that two paths never come near each other, for when no one direction
// separates them, as when one goes round the other.
//
// It groups legs by where they are, and not by when, so that a place is dealt with once, however
// often it's visited. As in apart.stet, a bad guess only costs time.

part proofs/routes

import ./apart { Direction, guess_direction, guess_distance, legs_keep_apart, stay_apart, unit }
import ./budget { Allowance }
import ./tracks { Leg, Track }

// A guess looks at this many legs, and one in 32 of the rest. It only affects speed.
const fewest_tries = 16

// Giving up at this depth keeps the stack small. The search then goes on halving by time.
const most_splits = 100

// Some of a track's legs, by number.
internal type Route { pub readonly track: read Track, pub readonly numbers: List<Size> }
  claim every number in @numbers { number <= @track.samples.size }

// Both ends are included.
internal fn Route.new(track: Track, first: Size, last: Size) -> Route {
  require first <= last <= track.samples.size
  claim result.track == track and every number in first..=last { result.numbers.has(number) }

  Route { track, numbers: List.filled_by(last - first + 1, index => first + index) }
}

// If this returns true, all of one route is more than `reach` from all of the other. False only
// means that this wasn't shown, as when the allowance runs out.
// allow(deep-input): `splits_left` limits the depth.
internal fn shown_apart_by_place(
  ours: Route,
  theirs: Route,
  reach: Int,
  edit allowance: Allowance,
  splits_left: Size = most_splits,
) -> Bool {
  require reach >= 0
  claim if result { routes_stay_apart(ours, theirs, reach) }
  decreases splits_left

  if ours.numbers.is_empty() or theirs.numbers.is_empty() { return true }
  if not allowance.spend_on(ours.numbers.size + theirs.numbers.size) { return false }
  if splits_left == 0 { return false }

  // The direction between two legs that are close is likely to separate their neighbours too.
  first = ours.nearest_to(theirs.nearest_to(ours.leg(ours.numbers.size / 2)))
  second = theirs.nearest_to(first)
  up = guess_direction(first, second)
  down = up.reversed()
  clearance = i128(reach) * unit
  if not up.is_short() or up.lowest(first) + down.lowest(second) <= clearance { return false }

  // Our route would be clear if it were raised by more than this.
  (our_lowest, their_lowest) = (ours.lowest(up), theirs.lowest(down))
  overlap = clearance - our_lowest - their_lowest
  proof heights_keep_routes_apart(ours, theirs, up, reach)
  if overlap < 0 { return true }

  // The two backs are far apart. At least one of those two legs isn't in a front, and a lowest leg
  // isn't in a back, so each of the other pairs is smaller than this one.
  (our_front, our_back) = ours.split(up, our_lowest + overlap / 2, our_lowest + overlap)
  (their_front, their_back) = theirs.split(down, their_lowest + overlap / 2, their_lowest + overlap)
  shown_apart_by_place(our_front, their_front, reach, edit allowance, splits_left - 1)
    and shown_apart_by_place(our_front, their_back, reach, edit allowance, splits_left - 1)
    and shown_apart_by_place(our_back, their_front, reach, edit allowance, splits_left - 1)
}

fn Route.leg(self, index: Size) -> Leg {
  require index < @numbers.size

  @track.known_leg(@numbers[index])
}

// Returns the nearest of some evenly spaced legs.
fn Route.nearest_to(self, target: Leg) -> Leg {
  require not @numbers.is_empty()

  var nearest = @leg(0), least = F64.infinity()
  for index in 0..@numbers.size by 1 + @numbers.size / (fewest_tries + @numbers.size / 32) {
    distance = guess_distance(@leg(index), target)
    if distance < least { (nearest, least) = (@leg(index), distance) }
  }

  nearest
}

fn Route.height(self, direction: Direction, number: Size) -> i128 {
  require number <= @track.samples.size

  direction.lowest(@track.known_leg(number))
}

fn Route.lowest(self, direction: Direction) -> i128 {
  require not @numbers.is_empty()
  claim every number in @numbers { result <= @height(direction, number) }
  claim -(1 << 100) <= result <= 1 << 100

  var lowest = @height(direction, @numbers[0])
  for number in @numbers { lowest = min(lowest, @height(direction, number)) }
  lowest
}

// Returns the legs that come down as far as `middle`, and the others that come as far as `top`.
fn Route.split(self, direction: Direction, middle: i128, top: i128) -> (Route, Route) {
  claim result.0.track == @track and result.1.track == @track
  claim every number in @numbers {
    height = @height(direction, number)
    if height <= middle {
      result.0.numbers.has(number)
    } else {
      height > top or result.1.numbers.has(number)
    }
  }

  var front = List<Size>(), back = List<Size>()
  for number in @numbers {
    height = @height(direction, number)
    if height <= middle { front.push(number) } else if height <= top { back.push(number) }
  }

  (Route { track: @track, numbers: front }, Route { track: @track, numbers: back })
}

// The claims above are written in terms of this definition.

internal spec fn routes_stay_apart(ours: Route, theirs: Route, reach: Int) -> Bool {
  every i in ours.numbers {
    every j in theirs.numbers {
      stay_apart(ours.track.known_leg(i), theirs.track.known_leg(j), reach)
    }
  }
}
