// Suggests padding for a map that has no plan. The map itself is left as it is.
part pool_advice

import parallel
import ./advice/margins { Margins }
import ./advice/survey { Survey }
import ./board
import ./budget { Budget, Effort, OutOfSteps, Searched, with_steps }
import ./joining { Guess, Joins }
import ./memory_map { MemoryMap, Range }
import ./padding { Paddable }
import ./padding_check { Advice, Changes }
import ./plan { Misfit }
import ./room { Margin }
import ./shares

type Adviser {
  survey: Survey,
  margins: Margins = Margins(),
  fits: List<Bool>,  // for each task, whether it's known to fit with those margins
  effort: Effort,
}

// The changes are in the order of the map's lines.
pub fn advise(map: MemoryMap, misfits: [Misfit], steps: Int, edit effort: Effort) -> Advice {
  claim if succeeds { result.map == map and result.steps == steps }
  claim if succeeds and padding_check.as_placed(map, steps) is some(before) {
    not plan.are_the_misfits(before, misfits, steps) or padding_check.helps(result, before)
  }

  padding_check.accept(map, propose(map, misfits, steps, edit effort), misfits, steps)
}

// It takes the tasks in turn, and each has to keep clear of the padding of those before it.
fn propose(map: MemoryMap, misfits: [Misfit], steps: Int, edit effort: Effort) -> Changes {
  var adviser = Adviser {
    survey: Survey(map, steps),
    fits: List.filled(map.tasks.size, true),
    effort,
  }

  for misfit in misfits { adviser.fits[misfit.task] = false }
  fitted = copy adviser.fits
  for misfit in misfits {
    if not adviser.could_padding_help(misfit) { continue }
    adviser.fits[misfit.task] = adviser.pad(misfit.task, may_pad_shared: true)
      or adviser.pad(misfit.task, may_pad_shared: false)
  }

  if adviser.survey.has_buffers() {
    adviser.suit_pools(fitted)
  } else {
    adviser.drop_all_needless(fitted)
  }

  effort = adviser.effort
  adviser.margins.changes(map)
}

fn Adviser.could_padding_help(self, misfit: Misfit) -> Bool {
  match misfit.reason {
    :too_many_windows(_) | :obstacle(:ragged_edge(_, _)) => true
    // Buffers that are padded until they touch can share a mapping.
    :obstacle(:too_many_mappings) => not @survey.pooled_ranges(misfit.task).is_empty()
    :obstacle(:misaligned_target(_)) | :out_of_steps => false
  }
}

// Adds margins with which the task fits and no other stops fitting, and returns whether it could.
fn Adviser.pad(edit self, task: Size, may_pad_shared: Bool) -> Bool {
  if @survey.would_fit(task, @margins, edit @effort) { return true }
  if not may_pad_shared and @survey.map.shared.is_empty() { return false }  // That's been tried.

  ranges = @survey.paddables(task, @margins, may_pad_shared)
  found = @effort.count(with_steps(@survey.steps, budget => {
    padding.find(ranges, @survey.best_guess(task), @survey.map.smallest, edit budget)
  }))

  margins = @margins.and_found(ranges, found else return false)
  before = replace(edit @margins, margins)
  affects_all = @survey.map.shared.any(range => before.of(range) != @margins.of(range))
  for other in 0..@fits.size {
    if (other == task or (@fits[other] and affects_all))
        and not @survey.would_fit(other, @margins, edit @effort) {
      @margins = before
      return false
    }
  }

  true
}

// One of the map's ranges, and the tasks that have it.
data Used { range: Range, users: List<Size> }

fn Adviser.padded_lines(self) -> List<Used> {
  every_task = List<Size>.filled_by(@fits.size, task => task)
  var lines = List<Used>()
  for range in @survey.map.shared {
    if @margins.pads(range) { lines.push(Used { range, users: every_task }) }
  }

  for position, task in @survey.map.tasks {
    for range in task.ranges {
      if @margins.pads(range) { lines.push(Used { range, users: [position] }) }
    }
  }

  lines
}

// Padding a shared range for one task may do for an earlier one too, which then doesn't need all of
// its own. A search that ran out of steps may also have left margins that do nothing. This is for a
// map with no buffers.
fn Adviser.drop_all_needless(edit self, fitted: [Bool]) {
  count = @margins.line_count()
  if count == 0 { return }

  // It may also have helped a task that was given up on, which shouldn't lose that.
  @try_the_unhelped()
  @drop_in_time(fitted)

  // The check will search for their windows with the margins that are left, and may run out of
  // steps.
  if @margins.line_count() < count { @try_the_unhelped() }
}

fn Adviser.try_the_unhelped(edit self) {
  for task in 0..@fits.size {
    @fits[task] = @fits[task] or @survey.would_fit(task, @margins, edit @effort)
  }
}

// This many lines are tried at once, on as many cores. The answer is that of trying them in turn.
const lines_at_once = 8

// The budget is for placing the map anew. A margin may only have been needed to suit one that's
// dropped after it, so this goes round until each has been kept since the last was dropped.
fn Adviser.drop_needless(edit self, edit budget: Budget) {
  var lines = @padded_lines(), next = 0, kept = 0
  while kept < lines.size {
    count = min(min(1 + kept, lines_at_once), lines.size - kept)
    trials = parallel.filled_by(count, turn => @try_without(lines[(next + turn) % lines.size]))
    for trial in take trials {
      misfits = budget.count(trial)
      next %= lines.size
      if misfits is some(tasks) and @note_misfits(tasks) {
        @margins.remove(lines.remove(next).range)
        kept = 0
        break
      }

      (next, kept) = (next + 1, kept + 1)
    }
  }
}

// Returns the tasks that wouldn't fit without the line's padding, or none if it's sure to be
// needed.
fn Adviser.try_without(self, line: Used) -> Searched<List<Size>?> {
  var effort = Effort()
  if @is_plainly_needed(line, edit effort) { return Searched { answer: none, effort } }
  if not @survey.has_buffers() { return Searched { answer: @unhelped(), effort } }

  var margins = copy @margins
  margins.remove(line.range)
  answer = effort.count(@survey.misfits_once_placed(margins))
  Searched { answer, effort }
}

// Whether a task that fits wouldn't without the line's padding, wherever its buffers went.
fn Adviser.is_plainly_needed(self, line: Used, edit effort: Effort) -> Bool {
  for task in line.users {
    if not @fits[task] { continue }
    ranges = @survey.padded_ranges(task, @margins).map(range => {
      if range.line == line.range.line { line.range } else { range }
    })

    if effort.note(plan.never_fit(ranges, @survey.map.smallest, @survey.steps)) { return true }
  }

  false
}

fn Adviser.unhelped(self) -> List<Size> {
  List<Size>.filled_by(@fits.size, task => task).filter(task => not @fits[task])
}
