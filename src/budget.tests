// For tests that call a search directly.
pub fn budget_of(steps: Int) -> Budget { Budget { limit: steps, effort: Effort() } }

// Spends three steps at a time, and returns how often it could, up to four times.
fn four_turns(edit budget: Budget) -> Int {
  for turn in 0..4 {
    budget.spend(3) catch OutOfSteps(_) { return turn }
  }

  4
}

test "a search that keeps its best so far still shows that it was cut short" {
  (steps, turns) = each((12, 4), (11, 3), (0, 0))
  var effort = Effort()
  expect effort.count(with_steps(steps, four_turns)) == turns
  expect effort == Effort { steps: 3 * turns, was_cut_short: turns < 4 }
}

test "a search that's only noted takes no steps, and a later one doesn't hide its running out" {
  var effort = Effort()
  _ = effort.note(with_steps(11, four_turns))
  _ = effort.count(with_steps(12, four_turns))
  expect effort == Effort { steps: 12, was_cut_short: true }
}

test "a budget is cut short by a search that it can't pay for, or that ran out itself" {
  var poor = budget_of(11), rich = budget_of(100)
  expect poor.count(with_steps(12, four_turns)) fails OutOfSteps {}
  expect rich.count(with_steps(11, four_turns)) == 3
  expect poor.effort.was_cut_short and rich.effort.was_cut_short
}

test "using up a share counts as being cut short" {
  var budget = budget_of(100)
  budget.spend(10)
  expect not budget.stops_at(11) and not budget.effort.was_cut_short
  expect budget.stops_at(10) and budget.effort.was_cut_short
}
