// A limit on a search's work. It counts steps and not time, so a map gets the same answer on every
// machine.

pub type Budget { pub readonly steps_left: Int }

pub type OutOfSteps {}

pub fn Budget.new(steps: Int) -> Budget { Budget { steps_left: steps } }

pub fn Budget.spend(edit self, steps: Size) {
  if steps > @steps_left { fail OutOfSteps {} }
  @steps_left -= steps
}
