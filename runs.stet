// Sets of whole delays, kept as unbroken runs, so that a long range costs no more than a short one.

// One microsecond more than the time between any two samples.
internal const max_delay = (1 << 61) + 1

// In microseconds. It can be longer than a Duration, since a block's mark ignores that limit.
internal type Delay = Int where -max_delay <= it <= max_delay

// Both ends are included.
internal data Run { first: Delay, last: Delay } where first <= last

// Returns the run's delays from `first` to `last`, or none if there aren't any.
internal fn Run.within(self, first: Int, last: Int) -> Run? {
  claim (result is none) == (max(@first, first) > min(@last, last))
  claim if result is some(run) {
    run.first == max(@first, first) and run.last == min(@last, last)
  }

  if max(@first, first) > min(@last, last) { return none }
  Run { first: max(@first, first), last: min(@last, last) }
}

// The runs are in order, and each is as long as it can be.
internal type Runs { pub readonly list: List<Run> }
  claim every later in 0..@list.size {
    every earlier in 0..later { @list[earlier].last + 1 < @list[later].first }
  }

internal fn Runs.new() -> Runs { Runs { list: [] } }

// This moves the runs that come later, so it's quickest to add them roughly in order.
internal fn Runs.add(edit self, run: Run) {
  claim every delay: Int { @has(delay) == ((old self).has(delay) or run.has(delay)) }

  // The runs in `start..end` overlap the new one, or are next to it.
  start = @list.partition_point(listed => listed.last + 1 < run.first)
  end = @list.partition_point(listed => listed.first <= run.last + 1)
  if start == end {
    @list.insert(start, run)
  } else {
    first = min(run.first, @list[start].first)
    @list[start] = Run { first, last: max(run.last, @list[end - 1].last) }
    @list.remove_range(start + 1, end)
  }
}

// Takes the set's delays off both ends of a run. Returns none if the set has all of it.
internal fn Runs.trim(self, run: Run) -> Run? {
  claim if result is some(rest) {
    run.has(rest.first) and run.has(rest.last) and not @has(rest.first)
  }

  claim every delay in run.first..=run.last {
    @has(delay) or (result is some(rest) and rest.has(delay))
  }

  first = if @run_at(run.first) is some(listed) { listed.last + 1 } else { run.first }
  last = if @run_at(run.last) is some(listed) { listed.first - 1 } else { run.last }
  run.within(first, last)
}

fn Runs.run_at(self, delay: Delay) -> Run? {
  claim (result is not none) == @has(delay)
  claim if result is some(run) { @list.has(run) and run.has(delay) }

  listed = try @list.get(@list.partition_point(listed => listed.last < delay))
  if listed.first <= delay { listed } else { none }
}

// Returns the delays in the range that the set doesn't have.
internal fn Runs.missing_from(self, range: Run) -> Runs {
  claim every delay: Int { result.has(delay) == (range.has(delay) and not @has(delay)) }

  var missing = Runs(), next: Int = range.first
  for index, listed in @list {
    invariant next == if index == 0 { range.first } else { @list[index - 1].last + 1 }
    invariant every delay: Int {
      missing.has(delay) == (range.has(delay) and delay < next and not @has(delay))
    }

    if range.within(next, listed.first - 1) is some(run) { missing.add(run) }
    next = listed.last + 1
  }

  if range.within(next, range.last) is some(run) { missing.add(run) }
  missing
}

// The claims above are written in terms of these definitions.

internal spec fn Run.has(self, delay: Int) -> Bool { @first <= delay <= @last }

internal spec fn Runs.has(self, delay: Int) -> Bool {
  any run in @list { run.has(delay) }
}

// The set has the whole run, and neither of the delays beside it.
internal spec fn Runs.is_whole(self, run: Run) -> Bool {
  @has(run.first)
    and @has(run.last)
    and not @has(run.first - 1)
    and not @has(run.last + 1)
    and every delay in run.first..=run.last { @has(delay) }
}

internal proof fn run_is_whole(runs: Runs, index: Int) {
  require 0 <= index < runs.list.size
  claim runs.is_whole(runs.list[index])
}
