// Limits on the searches' work, and the record of it. They count steps and not time, so a map gets
// the same answer on every machine.
//
// A refusal has to say if any search ran out of steps. So the only way to get a Budget is from
// `with_steps`, which wraps the search's answer with what it took. Unwrapping that by `count` or
// `note` passes the effort up, until it reaches the one Effort that main consults.

// What some searches took. Unless one was cut short, more steps would have changed nothing.
pub type Effort { pub readonly steps: Int, pub readonly was_cut_short: Bool }

pub fn Effort.new() -> Effort { Effort { steps: 0, was_cut_short: false } }

// The checks and the claims read `answer` directly, since they only repeat searches that have been
// counted.
pub data Searched<T> { answer: T, effort: Effort }

// Counts work that no budget limits.
pub fn Effort.charge(edit self, steps: Size) { @steps += steps }

// Adds what the search took, and returns its answer.
pub fn Effort.count<T>(edit self, take searched: Searched<T>) -> T {
  @steps += searched.effort.steps
  @note(searched)
}

// The same for a search whose steps aren't counted here. It still matters if it was cut short.
pub fn Effort.note<T>(edit self, take searched: Searched<T>) -> T {
  if searched.effort.was_cut_short { @was_cut_short = true }
  searched.answer
}

// Whether work that may only go on until `last_step` has to stop. That counts as being cut short.
pub fn Effort.stops_at(edit self, last_step: Int) -> Bool {
  if @steps >= last_step { @was_cut_short = true }
  @steps >= last_step
}

// An effort with a limit. It remembers running out, so a search that keeps its best so far can't
// hide that.
pub type Budget { pub readonly limit: Int, pub readonly effort: Effort }

pub type OutOfSteps {}

// Runs a search with a budget of its own.
pub fn with_steps<T>(steps: Int, search: fn(edit Budget) -> T) -> Searched<T> {
  var budget = Budget { limit: steps, effort: Effort() }
  answer = search(edit budget)
  Searched { answer, effort: budget.effort }
}

pub fn Budget.spend(edit self, steps: Size) {
  spent = @effort.steps + steps
  if spent > @limit {
    @effort.was_cut_short = true
    fail OutOfSteps {}
  }

  @effort.steps = spent
}

// These three are as an Effort's, but `count` fails if the search took more than was left.
pub fn Budget.count<T>(edit self, take searched: Searched<T>) -> T {
  @spend(searched.effort.steps)
  @note(searched)
}

pub fn Budget.note<T>(edit self, take searched: Searched<T>) -> T { @effort.note(searched) }

pub fn Budget.stops_at(edit self, last_step: Int) -> Bool { @effort.stops_at(last_step) }
