// Plans a whole map. The search proposes settings, and only those that pass the check become a
// Plan.
import ./board { Level, Settings, Window, window_count }
import ./budget { Budget, Effort, OutOfSteps, Searched, with_steps }
import ./check
import ./layout { Obstacle }
import ./memory_map { MemoryMap, Range, Switch, Task }
import ./numbering
import ./search { TooManyWindows, most_counted }
import ./switching { Write }

pub type Plan {
  pub readonly map: MemoryMap,
  pub readonly settings: List<Settings>,  // for each task
  pub readonly boundaries: Int,           // how many addresses the check looked at
}
  claim @settings.size == @map.tasks.size
  claim every index, task in @map.tasks {
    check.is_right(@settings[index], @map.shared + task.ranges, @map.smallest)
  }

pub fn Plan.writes_at(self, switch: Switch) -> List<Write> {
  claim every running, settings in @settings {
    if switch.from is none or switch.from == running {
      switching.turns_into(settings, result, @settings[switch.to])
        and switching.stay_legal(settings, result, @map.smallest)
    }
  }

  sources = match switch.from {
    some(from) => @settings[from..from + 1]
    none => @settings[..]
  }

  switching.writes_between(sources, @settings[switch.to])
}

// Why a task got no windows.
pub type Reason =
  | obstacle(Obstacle)
  | too_many_windows(needed: Int?)  // none if there were too many to count in the steps
  | out_of_steps

// One task's windows go from the lowest priority to the highest.
pub type Fit = fitted(List<Window>) | failed(Reason)

pub data Misfit { task: Size, reason: Reason }

pub type NoPlan { pub misfits: List<Misfit> }

// The check refused what the search found, which would be a bug in the search.
pub type FailedCheck { pub task: Text, pub fault: check.Fault }

// The search may take `steps` for each task.
pub fn make(map: MemoryMap, steps: Int, edit effort: Effort) -> Plan {
  // What's planned is what was asked for, with nothing widened.
  claim if succeeds { result.map == map }

  // It gives up only if a task doesn't fit, and then names just those that don't.
  claim if fails NoPlan(no_plan) {
    not no_plan.misfits.is_empty() and are_the_misfits(map, no_plan.misfits, steps)
  }

  var fitted = List<List<Window>>(), misfits = List<Misfit>()
  for index, task in map.tasks {
    match take effort.count(fit(map.ranges_of(task), map.smallest, steps)) {
      :fitted(windows) => fitted.push(windows)
      :failed(reason) => misfits.push(Misfit { task: index, reason })
    }
  }

  if not misfits.is_empty() { fail NoPlan { misfits } }
  accept(map, numbering.assign(fitted, map.switches))
}

// Whether the task fits with the targets that the map has.
pub fn fits(map: MemoryMap, task: Task, steps: Int) -> Bool {
  fit(map.ranges_of(task), map.smallest, steps).answer is :fitted(_)
}

// Whether the ranges wouldn't fit wherever the pooled ones were placed. Nothing takes fewer windows
// than moving no pooled range, nor any range that could share a window with one.
pub fn never_fit(take ranges: List<Range>, smallest: Level, steps: Int) -> Searched<Bool> {
  claim if every range in old ranges { range.pooled is none } {
    result.answer == (fit(old ranges, smallest, steps).answer is :failed(_))
  }

  has_buffers = ranges.any(range => range.pooled is not none)
  if has_buffers {
    pooled =
      Set.of(ranges.filter(range => range.pooled is not none).map(range => range.permissions))
    for edit range in ranges {
      if pooled.has(range.permissions) { range.target = range.start }
    }
  }

  // With other targets, the search might not run out of steps.
  var effort = Effort()
  answer = effort.count(fit(ranges, smallest, steps)) is :failed(reason)
    and (not has_buffers or reason is not :out_of_steps)
  Searched { answer, effort }
}

pub spec fn are_the_misfits(map: MemoryMap, misfits: [Misfit], steps: Int) -> Bool {
  (every misfit in misfits { misfit.task < map.tasks.size }) and every index, task in map.tasks {
    fits(map, task, steps) != misfits.any(misfit => misfit.task == index)
  }
}

// Finds the fewest windows for one task's ranges, which have to be in order of address.
pub fn fit(ranges: [Range], smallest: Level, steps: Int) -> Searched<Fit> {
  with_steps(steps, budget => {
    Fit.fitted(search.fewest_windows(ranges, smallest, window_count, edit budget)) catch failure {
      Fit.failed(match failure {
        Obstacle(obstacle) => :obstacle(obstacle)
        TooManyWindows(_) => :too_many_windows(windows_needed(ranges, smallest, edit budget))
        OutOfSteps(_) => :out_of_steps
      })
    }
  })
}

fn windows_needed(ranges: [Range], smallest: Level, edit budget: Budget) -> Int? {
  search.count_windows(ranges, Map(), smallest, most_counted, edit budget) catch OutOfSteps(_) {
    none
  }
}

fn accept(map: MemoryMap, settings: [Settings]) -> Plan {
  require settings.size == map.tasks.size
  claim if succeeds { result.map == map }

  // Settings that are right aren't refused.
  claim succeeds or any index, task in map.tasks {
    not check.is_right(settings[index], map.shared + task.ranges, map.smallest)
  }

  var boundaries = 0
  for index, task in map.tasks {
    boundaries += check.verify(settings[index], map.ranges_of(task), map.smallest) catch fault {
      fail FailedCheck { task: task.name, fault }
    }
  }

  Plan { map, settings, boundaries }
}
