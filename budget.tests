// A budget whose search has taken one step, over this many legs.
fn after_halving(legs: Int) -> Budget {
  var budget = Budget()
  budget.count_halving(legs)
  budget
}

test "grouping is only tried once halving has been slow" {
  slow = after_halving(10_000)
  expect slow.allowance_for(100, no_work) is none
  expect slow.allowance_for(100, slow.work_so_far()) is not none
  expect slow.allowance_for(10_000, slow.work_so_far()) is none
}

test "a try that succeeds counts as the halving that it saved" {
  var budget = after_halving(10_000)
  first_half = budget.work_so_far()
  budget.count_halving(100)
  budget.count_success(100, first_half)
  expect budget.work_since(first_half) == first_half
}

test "after a try runs out, the next has to be allowed more" {
  var budget = after_halving(10_000)
  expected = budget.work_so_far()
  var allowance = budget.allowance_for(100, expected) else panic("halving was slow")
  expect allowance.spend_on(300)
  expect not allowance.spend_on(300)

  budget.count_failure(allowance)
  expect budget.allowance_for(100, expected) is none
  expect budget.allowance_for(100, after_halving(20_000).work_so_far()) is not none
}
