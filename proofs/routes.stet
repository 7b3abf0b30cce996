part of routes

proof fn heights_keep_routes_apart(ours: Route, theirs: Route, up: Direction, reach: Int) {
  require up.is_short(), reach >= 0
  claim every i in ours.numbers {
    every j in theirs.numbers {
      if ours.height(up, i) + theirs.height(up.reversed(), j) > reach * unit {
        stay_apart(ours.track.known_leg(i), theirs.track.known_leg(j), reach)
      }
    }
  } by {
    legs_keep_apart(up, ours.track.known_leg(i), theirs.track.known_leg(j), reach)
  }
}
