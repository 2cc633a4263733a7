// Suggests padding for a map that has no plan. The map itself is left as it is.
import ./memory_map { MemoryMap, Range }
import ./padding { Paddable }
import ./padding_check { Advice, Change }
import ./plan { Misfit }
import ./room { Margin }

// The margins that have been chosen, by the line of their range.
type Margins { by_line: Map<Int, Margin> = Map() }

fn Margins.of(self, range: Range) -> Margin { @by_line.get(range.line) else Margin {} }

type Adviser {
  map: read MemoryMap,
  steps: Int,
  margins: Margins = Margins {},
  fits: List<Bool>,  // for each task, whether it's known to fit with those margins
}

// The changes are in the order of the map's lines.
pub fn advise(map: MemoryMap, misfits: [Misfit], steps: Int) -> Advice {
  claim if succeeds { result.map == map and result.steps == steps }
  claim if succeeds {
    every before: MemoryMap {
      if plan.are_the_misfits(before, misfits, steps) { padding_check.helps(result, before) }
    }
  }

  padding_check.accept(map, propose(map, misfits, steps), misfits, steps)
}

// It takes the tasks in turn, and each has to keep clear of the padding of those before it.
fn propose(map: MemoryMap, misfits: [Misfit], steps: Int) -> padding_check.Changes {
  if not map.pooled_ranges().is_empty() { return Map() }  // Buffers aren't padded yet.
  var adviser = Adviser { map, steps, fits: List.filled(map.tasks.size, true) }
  for misfit in misfits { adviser.fits[misfit.task] = false }
  for misfit in misfits {
    if not could_padding_help(misfit.reason) { continue }
    adviser.fits[misfit.task] = adviser.pad(misfit.task, may_pad_shared: true)
      or adviser.pad(misfit.task, may_pad_shared: false)
  }

  adviser.drop_needless()
  to_pad = map.all_ranges().filter(range => adviser.margins.of(range).bytes() > 0)
  Map.of(to_pad.sorted_by(range => range.line), range => {
    (range.line, Change { range, padded: room.padded(range, adviser.margins.of(range)) })
  })
}

fn could_padding_help(reason: plan.Reason) -> Bool {
  match reason {
    :too_many_windows(_) | :obstacle(:ragged_edge(_, _)) => true
    :obstacle(:misaligned_target(_) | :too_many_mappings) | :out_of_steps => false
  }
}

// Adds margins with which the task fits and no other stops fitting, and returns whether it could.
fn Adviser.pad(edit self, task: Size, may_pad_shared: Bool) -> Bool {
  if @would_fit(task, @margins) { return true }
  if not may_pad_shared and @map.shared.is_empty() { return false }  // That's been tried.

  shared_lines = Set.of(@map.shared.map(range => range.line))
  ranges = @map.ranges_of(@map.tasks[task]).map(range => {
    is_shared = shared_lines.has(range.line)
    least = @margins.of(range)

    // A range with no permissions is a guard, which only keeps padding out.
    is_fixed = not range.permissions.allow_any() or (is_shared and not may_pad_shared)
    Paddable {
      range,
      least,
      most: if is_fixed { least } else { @room_for(range, task, is_shared) },
    }
  })

  found = padding.find(ranges, @map.smallest, @steps) else return false
  var margins = copy @margins
  for index, margin in found {
    if margin.bytes() > 0 { margins.by_line[ranges[index].range.line] = margin }
  }

  affects_all = @map.shared.any(range => margins.of(range) != @margins.of(range))
  for other, fits in @fits {
    if (other == task or (fits and affects_all)) and not @would_fit(other, margins) { return false }
  }

  @margins = margins
  true
}

// Padding a shared range for one task may do for an earlier one too, which then doesn't need all of
// its own. A search that ran out of steps may also have left margins that do nothing.
fn Adviser.drop_needless(edit self) {
  if @margins.by_line.is_empty() { return }

  // It may also have helped a task that was given up on, which shouldn't lose that.
  every_task = List<Size>.filled_by(@fits.size, task => task)
  for task in every_task { @fits[task] = @fits[task] or @would_fit(task, @margins) }

  // A margin may only have been needed to suit one that's dropped after it.
  loop {
    count = @margins.by_line.size
    for range in @map.shared { @drop_unless_needed(range, every_task) }
    for position, task in @map.tasks {
      for range in task.ranges { @drop_unless_needed(range, [position]) }
    }

    if @margins.by_line.size == count { return }
  }
}

// `users` are the tasks that have the range.
fn Adviser.drop_unless_needed(edit self, range: Range, users: [Size]) {
  margin = @margins.by_line.swap_remove(range.line) else return
  if users.any(task => @fits[task] and not @would_fit(task, @margins)) {
    @margins.by_line[range.line] = margin
  }
}

// The room that the other tasks leave for one of this task's ranges.
fn Adviser.room_for(self, range: Range, task: Size, is_shared: Bool) -> Margin {
  var most = room.in_address_space(range)
  for position, other_task in @map.tasks {
    if position == task { continue }
    for other in other_task.ranges {
      margin = @margins.of(other)
      most = most.within(room.beside_memory(range, other, margin))
      if is_shared {
        most = most.within(room.beside_addresses(range, other, margin))
      }
    }
  }

  most
}

// Asks just what the planner would, if it were given the padded map.
fn Adviser.would_fit(self, task: Size, margins: Margins) -> Bool {
  ranges = @map.ranges_of(@map.tasks[task]).map(range => room.padded(range, margins.of(range)))
  plan.ranges_fit(ranges, @map.smallest, @steps)
}
