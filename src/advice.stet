// Suggests padding for a map that has no plan. The map itself is left as it is.
part pool_advice

import parallel
import ./board
import ./budget { Budget, Effort, OutOfSteps, Searched, with_steps }
import ./joining { Guess, Joins }
import ./layout { Offsets }
import ./memory_map { MemoryMap, Range }
import ./packing
import ./padding { Paddable }
import ./padding_check { Advice, Change, Changes }
import ./plan { Misfit }
import ./pools
import ./room { Margin }
import ./shares

// The margins that have been chosen, by the line of their range.
type Margins { by_line: Map<Int, Margin> = Map() }

fn Margins.of(self, range: Range) -> Margin { @by_line.get(range.line) else Margin {} }

// Returns these margins, with those that were found for a task's ranges.
fn Margins.and_found(self, ranges: [Paddable], found: [Margin]) -> Margins {
  var margins = copy self
  for index, margin in found {
    if margin.bytes() > 0 { margins.by_line[ranges[index].range.line] = margin }
  }

  margins
}

type Adviser {
  map: read MemoryMap,
  steps: Int,
  prospects: Map<Int, Prospect>,  // for each pooled range, by its line
  margins: Margins = Margins {},
  fits: List<Bool>,  // for each task, whether it's known to fit with those margins
  effort: Effort,
}

// The changes are in the order of the map's lines.
pub fn advise(map: MemoryMap, misfits: [Misfit], steps: Int, edit effort: Effort) -> Advice {
  claim if succeeds { result.map == map and result.steps == steps }
  claim if succeeds and padding_check.as_placed(map, steps) is some(before) {
    not plan.are_the_misfits(before, misfits, steps) or padding_check.helps(result, before)
  }

  padding_check.accept(map, propose(map, misfits, steps, edit effort), misfits, steps)
}

// It takes the tasks in turn, and each has to keep clear of the padding of those before it.
fn propose(map: MemoryMap, misfits: [Misfit], steps: Int, edit effort: Effort) -> Changes {
  var adviser = Adviser {
    map,
    steps,
    prospects: prospects_in(map),
    fits: List.filled(map.tasks.size, true),
    effort,
  }

  for misfit in misfits { adviser.fits[misfit.task] = false }
  fitted = copy adviser.fits
  for misfit in misfits {
    if not adviser.could_padding_help(misfit) { continue }
    adviser.fits[misfit.task] = adviser.pad(misfit.task, may_pad_shared: true)
      or adviser.pad(misfit.task, may_pad_shared: false)
  }

  if adviser.has_buffers() { adviser.suit_pools(fitted) } else { adviser.drop_all_needless(fitted) }
  effort = adviser.effort
  adviser.changes(adviser.margins)
}

fn Adviser.changes(self, margins: Margins) -> Changes {
  to_pad = @map.all_ranges().filter(range => margins.of(range).bytes() > 0)
  Map.of(to_pad.sorted_by(range => range.line), range => {
    (range.line, Change { range, padded: room.padded(range, margins.of(range)) })
  })
}

fn Adviser.could_padding_help(self, misfit: Misfit) -> Bool {
  match misfit.reason {
    :too_many_windows(_) | :obstacle(:ragged_edge(_, _)) => true
    // Buffers that are padded until they touch can share a mapping.
    :obstacle(:too_many_mappings) => not @pooled_ranges(misfit.task).is_empty()
    :obstacle(:misaligned_target(_)) | :out_of_steps => false
  }
}

// Adds margins with which the task fits and no other stops fitting, and returns whether it could.
fn Adviser.pad(edit self, task: Size, may_pad_shared: Bool) -> Bool {
  if @would_fit(task) { return true }
  if not may_pad_shared and @map.shared.is_empty() { return false }  // That's been tried.

  ranges = @paddables(task, may_pad_shared)
  found = @effort.count(with_steps(@steps, budget => {
    padding.find(ranges, @best_guess(task), @map.smallest, edit budget)
  }))

  margins = @margins.and_found(ranges, found else return false)
  before = replace(edit @margins, margins)
  affects_all = @map.shared.any(range => before.of(range) != @margins.of(range))
  for other in 0..@fits.size {
    if (other == task or (@fits[other] and affects_all)) and not @would_fit(other) {
      @margins = before
      return false
    }
  }

  true
}

fn Adviser.paddables(self, task: Size, may_pad_shared: Bool) -> List<Paddable> {
  shared_lines = Set.of(@map.shared.map(range => range.line))
  @map.ranges_of(@map.tasks[task]).map(range => {
    is_shared = shared_lines.has(range.line)
    least = @margins.of(range)

    // A range with no permissions is a guard, which only keeps padding out.
    is_fixed = not range.permissions.allow_any() or (is_shared and not may_pad_shared)
    Paddable {
      range,
      least,
      most: if is_fixed { least } else { @room_for(range, task, is_shared) },
    }
  })
}

// One of the map's ranges, and the tasks that have it.
data Used { range: Range, users: List<Size> }

fn Adviser.padded_lines(self) -> List<Used> {
  every_task = List<Size>.filled_by(@fits.size, task => task)
  var lines = List<Used>()
  for range in @map.shared {
    if @margins.by_line.has(range.line) { lines.push(Used { range, users: every_task }) }
  }

  for position, task in @map.tasks {
    for range in task.ranges {
      if @margins.by_line.has(range.line) { lines.push(Used { range, users: [position] }) }
    }
  }

  lines
}

// Padding a shared range for one task may do for an earlier one too, which then doesn't need all of
// its own. A search that ran out of steps may also have left margins that do nothing. This is for a
// map with no buffers.
fn Adviser.drop_all_needless(edit self, fitted: [Bool]) {
  count = @margins.by_line.size
  if count == 0 { return }

  // It may also have helped a task that was given up on, which shouldn't lose that.
  @try_the_unhelped()
  @drop_in_time(fitted)

  // The check will search for their windows with the margins that are left, and may run out of
  // steps.
  if @margins.by_line.size < count { @try_the_unhelped() }
}

fn Adviser.try_the_unhelped(edit self) {
  for task in 0..@fits.size { @fits[task] = @fits[task] or @would_fit(task) }
}

// This many lines are tried at once, on as many cores. The answer is that of trying them in turn.
const lines_at_once = 8

// The budget is for placing the map anew. A margin may only have been needed to suit one that's
// dropped after it, so this goes round until each has been kept since the last was dropped.
fn Adviser.drop_needless(edit self, edit budget: Budget) {
  var lines = @padded_lines(), next = 0, kept = 0
  while kept < lines.size {
    count = min(min(1 + kept, lines_at_once), lines.size - kept)
    trials = parallel.filled_by(count, turn => @try_without(lines[(next + turn) % lines.size]))
    for trial in take trials {
      misfits = budget.count(trial)
      next %= lines.size
      if misfits is some(tasks) and @note_misfits(tasks) {
        _ = @margins.by_line.swap_remove(lines.remove(next).range.line)
        kept = 0
        break
      }

      (next, kept) = (next + 1, kept + 1)
    }
  }
}

// Returns the tasks that wouldn't fit without the line's padding, or none if it's sure to be
// needed.
fn Adviser.try_without(self, line: Used) -> Searched<List<Size>?> {
  var effort = Effort()
  if @is_plainly_needed(line, edit effort) { return Searched { answer: none, effort } }
  if not @has_buffers() { return Searched { answer: @unhelped(), effort } }

  var margins = copy @margins
  _ = margins.by_line.swap_remove(line.range.line)
  answer = effort.count(@outcome(margins))
  Searched { answer, effort }
}

// Whether a task that fits wouldn't without the line's padding, wherever its buffers went.
fn Adviser.is_plainly_needed(self, line: Used, edit effort: Effort) -> Bool {
  for task in line.users {
    if not @fits[task] { continue }
    ranges = @padded_ranges(task).map(range => {
      if range.line == line.range.line { line.range } else { range }
    })

    if effort.note(plan.never_fit(ranges, @map.smallest, @steps)) { return true }
  }

  false
}

fn Adviser.unhelped(self) -> List<Size> {
  List<Size>.filled_by(@fits.size, task => task).filter(task => not @fits[task])
}

// The room that the other tasks leave for one of this task's ranges.
fn Adviser.room_for(self, range: Range, task: Size, is_shared: Bool) -> Margin {
  var most = room.in_address_space(range)
  if @prospects.get(range.line) is some(prospect) { most = most.within(prospect.room) }
  for position, other_task in @map.tasks {
    if position == task { continue }
    for other in other_task.ranges {
      margin = @margins.of(other)
      most = most.within(room.beside_memory(range, other, margin))
      if is_shared {
        most = most.within(room.beside_addresses(range, other, margin))
      }
    }
  }

  most
}

// Asks just what the planner would, if it were given the padded map. A task with buffers is taken
// to get the best targets that its pools have.
fn Adviser.would_fit(edit self, task: Size) -> Bool {
  ranges = @padded_ranges(task)
  guess = @best_guess(task)
  if guess.apart.is_empty() {
    return @effort.count(plan.fit(ranges, @map.smallest, @steps)) is :fitted(_)
  }

  @effort.count(with_steps(@steps, budget => {
    guess.would_fit(ranges, @map.smallest, edit budget) catch OutOfSteps(_) { false }
  }))
}

fn Adviser.padded_ranges(self, task: Size) -> List<Range> {
  @map.ranges_of(@map.tasks[task]).map(range => room.padded(range, @margins.of(range)))
}
