// A limit on a search's work. It counts steps and not time, so a map gets the same answer on every
// machine.

// What some searches took. Unless one was cut short, more steps would have changed nothing.
pub data Effort { steps: Size = 0, was_cut_short: Bool = false }

pub fn Effort.add(edit self, other: Effort) {
  @steps += other.steps
  if other.was_cut_short { @was_cut_short = true }
}

// It remembers running out, so a search that keeps its best so far can't hide that.
pub type Budget { steps: Int, pub readonly steps_left: Int, was_cut_short: Bool = false }

pub type OutOfSteps {}

pub fn Budget.new(steps: Int) -> Budget { Budget { steps, steps_left: steps } }

pub fn Budget.spend(edit self, steps: Size) {
  if steps > @steps_left {
    @was_cut_short = true
    fail OutOfSteps {}
  }

  @steps_left -= steps
}

// Pays for searches that had budgets of their own.
pub fn Budget.pay(edit self, effort: Effort) {
  if effort.was_cut_short { @was_cut_short = true }
  @spend(effort.steps)
}

// Whether a search that may only go on until `floor` steps are left has to stop.
pub fn Budget.stops_at(edit self, floor: Int) -> Bool {
  if @steps_left <= floor { @was_cut_short = true }
  @steps_left <= floor
}

pub fn Budget.effort(self) -> Effort {
  Effort { steps: @steps - @steps_left, was_cut_short: @was_cut_short }
}
