// Decides whether padding may be suggested. It knows nothing of how the padding was found, and
// only padding that passes becomes Advice.
import parallel
import ./board
import ./memory_map { MemoryMap, Range, Task, are_apart, are_in_order }
import ./packing
import ./plan { Misfit }
import ./pool_check { are_one_buffer, reaches }
import ./room { Margin }

// One of the map's ranges, and what its line would say instead.
pub data Change { range: Range, padded: Range }

pub fn Change.margin(self) -> Margin {
  Margin { below: @range.start - @padded.start, above: @padded.end - @range.end }
}

// By the number of the line that each replaces. They're meant to be made together.
pub type Changes = Map<Int, Change>

pub type Advice {
  pub readonly map: MemoryMap,
  pub readonly changes: Changes,
  pub readonly padded: MemoryMap,  // the map once the changes have been made
  pub readonly placed: MemoryMap,  // that map once its buffers have been placed anew
  pub readonly steps: Int,
  pub readonly unhelped: List<Size>,  // the tasks that wouldn't fit even then
}
  claim is_pasted(@map, @changes, @padded)
  claim as_placed(@padded, @steps) == @placed and pool_check.is_placed(@padded, @placed)
  // Each change pads one of the map's ranges.
  claim every line, change in @changes {
    line == change.range.line and @map.all_ranges().has(change.range) and is_padding(change)
  }
  // Padding never takes memory or addresses that another range uses.
  claim every _, change in @changes { takes_only_spare_memory(@map, @changes, change) }
  claim every task in @padded.tasks { are_apart(@padded.shared + task.ranges) }
  // The planner would find windows for every task of the padded map but these.
  claim every index in @unhelped { index < @map.tasks.size }
  claim every index, task in @placed.tasks {
    @unhelped.has(index) != plan.fits(@placed, task, @steps)
  }
  // No change could be left out, since a task that fits with it wouldn't without it.
  claim every _, change in @changes { is_needed(@padded, @placed, change, @steps) }

// Why padding was refused, which would be a bug in the search for it.
pub type Fault =
  | not_padding(line: Int)
  | takes_memory(line: Int, other_line: Int)
  | takes_addresses(task: Text)
  | cannot_be_placed
  | breaks(task: Text)
  | helps_no_task
  | needless(line: Int)

// `misfits` are the tasks that don't fit as the map is.
pub fn accept(map: MemoryMap, changes: Changes, misfits: [Misfit], steps: Int) -> Advice {
  claim if succeeds {
    result.map == map and identical(result.changes, changes) and result.steps == steps
  }

  claim if succeeds { improves(result, misfits) }

  verify_changes(map, changes)
  padded = paste(map, changes)
  for task in padded.tasks {
    if not are_in_order(padded.ranges_of(task)) { fail Fault.takes_addresses(task.name) }
    proof memory_map.apart_if_in_order(padded.ranges_of(task), padded.shared + task.ranges)
  }

  placed = as_placed(padded, steps) else fail Fault.cannot_be_placed
  var unhelped = List<Size>()
  misfit_tasks = Set.of(misfits.map(misfit => misfit.task))
  for index, task in placed.tasks {
    if plan.fits(placed, task, steps) { continue }
    if not misfit_tasks.has(index) { fail Fault.breaks(task.name) }
    unhelped.push(index)
  }

  if not changes.is_empty() and misfits.all(misfit => unhelped.has(misfit.task)) {
    fail Fault.helps_no_task
  }

  verify_needed(padded, placed, changes, steps)
  Advice { map, changes, padded, placed, steps, unhelped }
}

fn verify_needed(padded: MemoryMap, placed: MemoryMap, changes: Changes, steps: Int) {
  claim if succeeds {
    every _, change in changes { is_needed(padded, placed, change, steps) }
  }

  var needed = Set<Int>()
  for task in placed.tasks {
    invariant every line in needed {
      changes.has(line) and is_needed(padded, placed, changes[line], steps)
    }

    ranges = placed.ranges_of(task)
    undecided = ranges.filter(range => changes.has(range.line) and not needed.has(range.line))
    if undecided.is_empty() or not plan.fits(placed, task, steps) { continue }
    for range in undecided {
      without = undone(ranges, changes[range.line])
      if plan.never_fit(without, placed.smallest, steps).answer { needed.add(range.line) }
    }
  }

  // Placing a map takes far longer, so it's left for the lines that are still in doubt.
  entries = changes.entry_list()
  verdicts = parallel.map(entries, entry => {
    needed.has(entry.key) or is_missed(padded, placed, entry.value, steps)
  })

  if verdicts.find(false) is some(index) { fail Fault.needless(entries[index].key) }
}

// The map as the planner would place it, or none if a pool would fail.
pub fn as_placed(map: MemoryMap, steps: Int) -> MemoryMap? {
  claim if result is some(placed) { pool_check.is_placed(map, placed) }

  if map.pooled_ranges().is_empty() { return map }
  :placed(choice) = packing.place(map, steps).answer else return none
  pool_check.accept(map, choice.targets) catch _ { none }
}

// Whether a pool or a task would fail, if the change were left out and the map placed anew.
fn is_missed(padded: MemoryMap, placed: MemoryMap, change: Change, steps: Int) -> Bool {
  claim if result { fails_without(padded, placed, change, steps) }

  other = as_placed(map_without(padded, change), steps) else return true
  placed.tasks.size.any_below(index => {
    plan.fits(placed, placed.tasks[index], steps)
      and not plan.fits(other, other.tasks[index], steps)
  })
}

fn map_without(padded: MemoryMap, change: Change) -> MemoryMap {
  claim result.smallest == padded.smallest and result.pools == padded.pools
  claim result.shared == undone(padded.shared, change) and result.tasks.size == padded.tasks.size
  claim every index, task in padded.tasks {
    result.tasks[index].ranges == undone(task.ranges, change)
  }

  MemoryMap {
    ..padded,
    shared: undone(padded.shared, change),
    tasks: padded.tasks.map(task => Task { ..task, ranges: undone(task.ranges, change) }),
  }
}

// The ranges as they'd be if one line were left as it was.
fn undone(ranges: [Range], change: Change) -> List<Range> {
  claim result.size == ranges.size and every index, range in ranges {
    result[index] == if range.line == change.range.line { change.range } else { range }
  }

  ranges.map(range => if range.line == change.range.line { change.range } else { range })
}

fn verify_changes(map: MemoryMap, changes: Changes) {
  claim if succeeds {
    every line, change in changes {
      line == change.range.line
        and map.all_ranges().has(change.range)
        and is_padding(change)
        and takes_only_spare_memory(map, changes, change)
    }
  }

  if changes.is_empty() { return }
  ranges = map.all_ranges()
  grown = ranges.map(range => replaced(changes, range))
  for line, change in changes {
    if line != change.range.line or not ranges.has(change.range) or not only_grows(change) {
      fail Fault.not_padding(line)
    }

    for index, other in ranges {
      invariant every done in ranges[..index] { spares(changes, change, done) }

      if not leaves_alone(change, other, grown[index]) { fail Fault.takes_memory(line, other.line) }
    }
  }
}

fn only_grows(change: Change) -> Bool {
  claim if result { is_padding(change) }

  (range, padded) = (change.range, change.padded)
  padded.name == range.name
    and padded.line == range.line
    and padded.permissions == range.permissions
    and padded.pooled == range.pooled
    and (padded.target == padded.start or range.pooled is none)
    and (padded.start == range.start or range.pooled?.buffer is none)
    and range.permissions.allow_any()
    and padded.target - padded.start == range.target - range.start
    and padded.start <= range.start
    and range.end <= padded.end
    and padded.size() > range.size()
}

// `grown` is the other range with its own padding. Placing keeps a buffer clear of all but its own
// ranges, which begin together.
fn leaves_alone(change: Change, other: Range, grown: Range) -> Bool {
  range = change.range
  if range.pooled is none and other.pooled is none {
    return is_same_buffer(range, other) or keeps_clear(change, grown)
  }

  not range.shares_buffer_with(other)
    or other.size() == range.size()
    or grown.size() <= range.size()
}

fn is_same_buffer(a: Range, b: Range) -> Bool { a.target == b.target and a.size() == b.size() }

// Whether the memory that a change adds below its range and above it is clear of `other`'s.
fn keeps_clear(change: Change, other: Range) -> Bool {
  claim if result { takes_nothing_of(change, other) }

  (range, padded) = (change.range, change.padded)
  other_end = other.target + other.size()
  max(padded.target, other.target) >= min(range.target, other_end)
    and max(range.target + range.size(), other.target)
      >= min(padded.target + padded.size(), other_end)
}

pub fn paste(map: MemoryMap, changes: Changes) -> MemoryMap {
  claim is_pasted(map, changes, result)

  MemoryMap {
    ..map,
    shared: map.shared.map(range => replaced(changes, range)),
    tasks: map.tasks.map(task => Task {
      ..task,
      ranges: task.ranges.map(range => replaced(changes, range)),
    }),
  }
}

fn replaced(changes: Changes, range: Range) -> Range {
  if changes.get(range.line) is some(change) { change.padded } else { range }
}

// The rest of this file is what the claims mean.

// Each line that has a change is replaced, and all else is as it was.
spec fn is_pasted(map: MemoryMap, changes: Changes, padded: MemoryMap) -> Bool {
  padded.smallest == map.smallest
    and padded.switches == map.switches
    and padded.pools == map.pools
    and are_pasted(map.shared, changes, padded.shared)
    and padded.tasks.size == map.tasks.size
    and every index, task in map.tasks {
      padded.tasks[index].name == task.name
        and are_pasted(task.ranges, changes, padded.tasks[index].ranges)
    }
}

spec fn are_pasted(ranges: [Range], changes: Changes, padded: [Range]) -> Bool {
  padded.size == ranges.size
    and every index, range in ranges { padded[index] == as_changed(changes, range) }
}

spec fn as_changed(changes: Changes, range: Range) -> Range {
  if changes.has(range.line) { changes[range.line].padded } else { range }
}

// The range keeps its name, its permissions and each address's destination, and gains addresses. A
// guard is never padded, and a range of a named buffer only grows upward.
spec fn is_padding(change: Change) -> Bool {
  (range, padded) = (change.range, change.padded)
  (padded.name, padded.line, padded.permissions) == (range.name, range.line, range.permissions)
    and padded.pooled == range.pooled
    and (padded.target == padded.start or range.pooled is none)
    and (padded.start == range.start or not are_one_buffer(range, range))
    and range.permissions != board.Permissions {}
    and padded != range
    and every address in range.start..range.end {
      padded.start <= address < padded.end
        and padded.target + (address - padded.start) == range.target + (address - range.start)
    }
}

// No byte that the change gains belongs to any range in any task, or to that range's padding,
// unless the two had exactly the same memory to begin with. For a buffer, this only covers its own
// ranges, and `pool_check.is_placed` covers the rest.
spec fn takes_only_spare_memory(map: MemoryMap, changes: Changes, change: Change) -> Bool {
  (every other in map.shared { spares(changes, change, other) }) and every task in map.tasks {
    every other in task.ranges { spares(changes, change, other) }
  }
}

spec fn spares(changes: Changes, change: Change, other: Range) -> Bool {
  (range, grown) = (change.range, as_changed(changes, other))
  if range.pooled is not none or other.pooled is not none {
    size = range.end - range.start
    return not are_one_buffer(range, other)
      or other.end - other.start == size
      or grown.end - grown.start <= size
  }

  (other.target == range.target and other.end - other.start == range.end - range.start)
    or takes_nothing_of(change, grown)
}

spec fn takes_nothing_of(change: Change, other: Range) -> Bool {
  every byte in 0..board.address_limit {
    if reaches(change.padded, byte) and reaches(other, byte) { reaches(change.range, byte) }
  }
}

spec fn is_needed(padded: MemoryMap, placed: MemoryMap, change: Change, steps: Int) -> Bool {
  (any task in placed.tasks {
    plan.fits(placed, task, steps)
      and plan.never_fit(undone(placed.ranges_of(task), change), placed.smallest, steps).answer
  }) or fails_without(padded, placed, change, steps)
}

spec fn fails_without(padded: MemoryMap, placed: MemoryMap, change: Change, steps: Int) -> Bool {
  other = as_placed(map_without(padded, change), steps) else return true
  any index, task in placed.tasks {
    index < other.tasks.size
      and plan.fits(placed, task, steps)
      and not plan.fits(other, other.tasks[index], steps)
  }
}

// No task stops fitting, and if there's any change, at least one starts to. `before` is the map as
// it was placed with no padding.
pub spec fn helps(advice: Advice, before: MemoryMap) -> Bool {
  (every index in advice.unhelped {
    index < before.tasks.size and not plan.fits(before, before.tasks[index], advice.steps)
  })
    and (advice.changes.is_empty() or any index, task in before.tasks {
      not plan.fits(before, task, advice.steps) and not advice.unhelped.has(index)
    })
}

// The same, if `misfits` are the tasks that didn't fit.
spec fn improves(advice: Advice, misfits: [Misfit]) -> Bool {
  (every index in advice.unhelped {
    any misfit in misfits { misfit.task == index }
  })
    and (advice.changes.is_empty()
      or any misfit in misfits { not advice.unhelped.has(misfit.task) })
}
