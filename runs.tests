fn runs_of(pairs: [(Int, Int)]) -> Runs {
  var runs = Runs()
  for (first, last) in pairs { runs.add(Run { first, last }) }
  runs
}

fn pairs_of(runs: Runs) -> List<(Int, Int)> {
  runs.list.map(run => (Int(run.first), Int(run.last)))
}

test "runs are joined if they overlap or are adjacent, in whatever order they're added" {
  expect pairs_of(runs_of([(7, 8), (1, 2), (4, 5)])) == [(1, 2), (4, 5), (7, 8)]
  expect pairs_of(runs_of([(7, 8), (1, 2), (4, 5), (3, 3)])) == [(1, 5), (7, 8)]
  expect pairs_of(runs_of([(7, 8), (1, 2), (4, 5), (2, 7)])) == [(1, 8)]
  expect pairs_of(runs_of([(1, 8), (3, 4)])) == [(1, 8)]
}

test "a run is only trimmed at its ends" {
  runs = runs_of([(1, 2), (4, 5), (7, 8)])
  expect runs.trim(Run { first: 2, last: 7 }) == Run { first: 3, last: 6 }
  expect runs.trim(Run { first: 0, last: 9 }) == Run { first: 0, last: 9 }
  expect runs.trim(Run { first: 4, last: 5 }) is none
}

test "what's missing stays inside the range" {
  runs = runs_of([(1, 2), (4, 5), (7, 8)])
  expect pairs_of(runs.missing_from(Run { first: 0, last: 9 })) == [(0, 0), (3, 3), (6, 6), (9, 9)]
  expect pairs_of(runs.missing_from(Run { first: 3, last: 5 })) == [(3, 3)]
  expect pairs_of(runs.missing_from(Run { first: 7, last: 8 })) == []
  expect pairs_of(Runs().missing_from(Run { first: 7, last: 8 })) == [(7, 8)]
}
