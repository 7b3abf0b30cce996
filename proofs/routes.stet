part of routes

proof fn heights_keep_routes_apart(ours: Route, theirs: Route, up: Direction, reach: Int) {
  require up.is_short(), reach >= 0
  claim every i in ours.numbers {
    every j in theirs.numbers {
      if ours.height(up, i) + theirs.height(up.reversed(), j) > reach * unit {
        stay_apart(known_leg(ours.track, i), known_leg(theirs.track, j), reach)
      }
    }
  } by {
    legs_keep_apart(up, known_leg(ours.track, i), known_leg(theirs.track, j), reach)
  }
}
