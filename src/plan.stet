// Plans a whole map. The search proposes settings, and only those that pass the check become a
// Plan.
import ./board { Level, Settings, Window, window_count }
import ./budget { Budget, Effort, OutOfSteps }
import ./check
import ./layout { Obstacle }
import ./memory_map { MemoryMap, Range, Switch, Task }
import ./numbering
import ./search { TooManyWindows, most_counted }
import ./switching { Write }

pub type Plan {
  pub readonly map: MemoryMap,
  pub readonly settings: List<Settings>,  // for each task
  pub readonly boundaries: Int,           // how many addresses the check looked at
}
  claim @settings.size == @map.tasks.size
  claim every index, task in @map.tasks {
    check.is_right(@settings[index], @map.shared + task.ranges, @map.smallest)
  }

pub fn Plan.writes_at(self, switch: Switch) -> List<Write> {
  claim every running, settings in @settings {
    if switch.from is none or switch.from == running {
      switching.turns_into(settings, result, @settings[switch.to])
        and switching.stay_legal(settings, result, @map.smallest)
    }
  }

  sources = match switch.from {
    some(from) => @settings[from..from + 1]
    none => @settings[..]
  }

  switching.writes_between(sources, @settings[switch.to])
}

// Why a task got no windows.
pub type Reason =
  | obstacle(Obstacle)
  | too_many_windows(needed: Int?)  // none if it's too many to count
  | uncounted                       // too many too, and the steps ran out while counting them
  | out_of_steps

pub fn Reason.was_cut_short(self) -> Bool { self is :uncounted | :out_of_steps }

pub data Misfit { task: Size, reason: Reason }

pub type NoPlan { pub misfits: List<Misfit> }

// The check refused what the search found, which would be a bug in the search.
pub type FailedCheck { pub task: Text, pub fault: check.Fault }

// The search may take `steps` for each task.
pub fn make(map: MemoryMap, steps: Int) -> Plan {
  // What's planned is what was asked for, with nothing widened.
  claim if succeeds { result.map == map }

  // It gives up only if a task doesn't fit, and then names just those that don't.
  claim if fails NoPlan(no_plan) {
    not no_plan.misfits.is_empty() and are_the_misfits(map, no_plan.misfits, steps)
  }

  var fitted = List<List<Window>>(), misfits = List<Misfit>()
  for index, task in map.tasks {
    windows = fit(map.ranges_of(task), map.smallest, steps) catch reason {
      misfits.push(Misfit { task: index, reason })
      continue
    }

    fitted.push(windows)
  }

  if not misfits.is_empty() { fail NoPlan { misfits } }
  accept(map, numbering.assign(fitted, map.switches))
}

pub fn fits(map: MemoryMap, task: Task, steps: Int) -> Bool {
  ranges_fit(map.ranges_of(task), map.smallest, steps)
}

// The ranges have to be in order of address.
pub fn ranges_fit(ranges: [Range], smallest: Level, steps: Int) -> Bool {
  _ = fit(ranges, smallest, steps) catch _ { return false }
  true
}

// Whether the ranges wouldn't fit wherever the pooled ones were placed.
pub fn never_fit(ranges: [Range], smallest: Level, steps: Int) -> Bool {
  claim if every range in ranges { range.pooled is none } {
    result == not ranges_fit(ranges, smallest, steps)
  }

  best_case(ranges, smallest, steps).never_fit
}

// Its steps aren't counted, since each task has its own.
pub data BestCase { never_fit: Bool, effort: Effort = Effort {} }

// Nothing takes fewer windows than moving no pooled range, nor any range that could share a window
// with one.
pub fn best_case(take ranges: List<Range>, smallest: Level, steps: Int) -> BestCase {
  claim if every range in old ranges { range.pooled is none } {
    result.never_fit == not ranges_fit(old ranges, smallest, steps)
  }

  has_buffers = ranges.any(range => range.pooled is not none)
  if has_buffers {
    pooled =
      Set.of(ranges.filter(range => range.pooled is not none).map(range => range.permissions))
    for edit range in ranges {
      if pooled.has(range.permissions) { range.target = range.start }
    }
  }

  _ = fit(ranges, smallest, steps) catch reason {
    return BestCase {
      never_fit: not has_buffers or reason is not :out_of_steps,
      effort: Effort { was_cut_short: reason.was_cut_short() },
    }
  }

  BestCase { never_fit: false }
}

pub spec fn are_the_misfits(map: MemoryMap, misfits: [Misfit], steps: Int) -> Bool {
  (every misfit in misfits { misfit.task < map.tasks.size }) and every index, task in map.tasks {
    fits(map, task, steps) != misfits.any(misfit => misfit.task == index)
  }
}

// Returns the fewest windows for one task's ranges, from the lowest priority to the highest.
pub fn fit(ranges: [Range], smallest: Level, steps: Int) -> List<Window> fails Reason {
  var budget = Budget(steps)
  search.fewest_windows(ranges, smallest, window_count, edit budget) catch failure {
    fail match failure {
      Obstacle(obstacle) => Reason.obstacle(obstacle)
      TooManyWindows(_) => count_windows(ranges, smallest, edit budget)
      OutOfSteps(_) => Reason.out_of_steps
    }
  }
}

fn count_windows(ranges: [Range], smallest: Level, edit budget: Budget) -> Reason {
  windows = search.fewest_windows(ranges, smallest, most_counted, edit budget) catch failure {
    return if failure is OutOfSteps(_) { :uncounted } else { :too_many_windows(none) }
  }

  :too_many_windows(windows.size)
}

fn accept(map: MemoryMap, settings: [Settings]) -> Plan {
  require settings.size == map.tasks.size
  claim if succeeds { result.map == map }

  // Settings that are right aren't refused.
  claim succeeds or any index, task in map.tasks {
    not check.is_right(settings[index], map.shared + task.ranges, map.smallest)
  }

  var boundaries = 0
  for index, task in map.tasks {
    boundaries += check.verify(settings[index], map.ranges_of(task), map.smallest) catch fault {
      fail FailedCheck { task: task.name, fault }
    }
  }

  Plan { map, settings, boundaries }
}
