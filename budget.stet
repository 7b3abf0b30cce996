// Decides how long a chart's search may spend on grouping legs by place. Nothing here can change an
// answer, only how soon it comes.
//
// Grouping costs more for each leg than halving by time does, so it's only worth trying where
// halving is slow. The search expects a second half to take as much work as the first did, and a
// try at grouping that half may take the same.

// All work is counted in one unit: the time that halving takes to look at one leg.
const halving_step = 50.0     // Each step of halving takes about this much, on top of its legs.
const grouping_step = 1600.0  // The same, for a step of grouping.
const grouped_leg = 16.0      // Each leg that grouping looks at takes a little less than this.

fn halving_cost(legs: F64) -> F64 { halving_step + legs }
fn grouping_cost(legs: F64) -> F64 { grouping_step + grouped_leg * legs }

// An amount of halving. Other files only pass it along.
internal type Work { amount: F64 }

internal const no_work = Work { amount: 0.0 }

// The accounts for one search.
internal type Budget {
  halving: F64,  // What the search so far would have taken by halving alone.
  wasted: F64,   // What has been spent on tries at grouping that showed nothing.
}

// What one try at grouping may spend.
internal type Allowance { granted: F64, left: F64 }

internal fn Budget.new() -> Budget { Budget { halving: 0.0, wasted: 0.0 } }

internal fn Budget.work_so_far(self) -> Work { Work { amount: @halving } }

internal fn Budget.work_since(self, start: Work) -> Work {
  Work { amount: @halving - start.amount }
}

internal fn Budget.count_halving(edit self, legs: Int) { @halving += halving_cost(F64(legs)) }

// Returns none if grouping these legs isn't worth a try. It seldom succeeds without looking at each
// leg twice. A try also has to be allowed more than all the failed ones took, so that they never
// slow a search much.
internal fn Budget.allowance_for(self, legs: Int, expected: Work) -> Allowance? {
  if expected.amount <= @wasted + grouping_cost(2.0 * F64(legs)) { return none }
  Allowance(expected.amount)
}

// A try that succeeds stands in for the halving that was expected, whose first step is counted
// already.
internal fn Budget.count_success(edit self, legs: Int, expected: Work) {
  @halving += expected.amount - halving_cost(F64(legs))
}

internal fn Budget.count_failure(edit self, allowance: Allowance) {
  @wasted += allowance.granted - allowance.left
}

internal fn Allowance.new(amount: F64) -> Allowance { Allowance { granted: amount, left: amount } }

// Pays for one step of grouping. Returns false if that was more than was left.
internal fn Allowance.spend_on(edit self, legs: Int) -> Bool {
  @left -= grouping_cost(F64(legs))
  @left >= 0.0
}
