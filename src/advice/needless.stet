// Drops the padded lines that aren't needed, since none of those may be suggested.
//
// Padding a shared range for one task may do for an earlier one too, which then doesn't need all of
// its own. A search that ran out of steps may also have left margins that do nothing.
import parallel
import ../budget { Budget, Effort, OutOfSteps, Searched, with_steps }
import ../memory_map { Range }
import ../plan
import ../shares
import ./draft { Draft }
import ./survey { Survey }

// With nothing to place, it's quick to ask about each task. So this also looks for tasks that were
// given up on, and that others' padding has helped.
pub fn drop_without_buffers(survey: Survey, edit draft: Draft, edit effort: Effort) {
  count = draft.margins.line_count()
  if count == 0 { return }

  // Such a task shouldn't lose the line that helps it.
  recheck_misfits(survey, edit draft, edit effort)
  drop_in_time(survey, edit draft, edit effort)

  // The check will search for their windows with the margins that are left, and may run out of
  // steps.
  if draft.margins.line_count() < count { recheck_misfits(survey, edit draft, edit effort) }
}

fn recheck_misfits(survey: Survey, edit draft: Draft, edit effort: Effort) {
  for task in draft.misfits() {
    draft.fits[task] = survey.would_fit(task, draft.margins, edit effort)
  }
}

// If the steps run out before every line is settled, this tries again for fewer tasks, which leaves
// more room and so fewer lines in doubt.
pub fn drop_in_time(survey: Survey, edit draft: Draft, edit effort: Effort) {
  var steps = shares.for_dropping(survey.steps)
  loop {
    is_done = effort.count(with_steps(steps, budget => {
      drop_within(survey, edit draft, edit budget) catch OutOfSteps(_) { return false }
      true
    }))

    if is_done { return }
    draft = without_a_third(survey, draft, edit effort)
    steps = shares.for_dropping_again(steps)
  }
}

// Takes back the last third of the lines of tasks that didn't fit, or if that won't do, all
// padding.
fn without_a_third(survey: Survey, draft: Draft, edit effort: Effort) -> Draft {
  lines = padded_lines(survey, draft)
    .filter(line => { line.users is [task] and not survey.fits_unpadded[task] })

  if lines.is_empty() { return Draft.unpadded(survey) }
  var margins = copy draft.margins
  for line in lines[lines.size * 2 / 3..] { margins.remove(line.range) }
  var smaller = Draft.confirmed(survey, margins, survey.fits_unpadded, edit effort)
  smaller.clear_if_useless(survey)
  smaller
}

// This many lines are tried at once, on as many cores. The answer is that of trying them in turn.
const lines_at_once = 8

// The budget only pays for placing the map anew. A margin may only have been needed to suit one
// that's dropped after it, so this goes round until each has been kept since the last was dropped.
pub fn drop_within(survey: Survey, edit draft: Draft, edit budget: Budget) {
  var lines = padded_lines(survey, draft), next = 0, kept = 0
  while kept < lines.size {
    count = min(min(1 + kept, lines_at_once), lines.size - kept)
    trials = parallel.filled_by(count, turn => {
      try_without(survey, draft, lines[(next + turn) % lines.size])
    })

    for trial in take trials {
      next %= lines.size
      if budget.count(trial) is some(misfits) and not draft.would_lose_a_task(misfits) {
        draft.margins.remove(lines.remove(next).range)
        draft.set_misfits(misfits)
        kept = 0
        break
      }

      (next, kept) = (next + 1, kept + 1)
    }
  }
}

// One of the map's ranges, and the tasks that have it.
data Line { range: Range, users: List<Size> }

fn padded_lines(survey: Survey, draft: Draft) -> List<Line> {
  every_task = List<Size>.filled_by(survey.map.tasks.size, task => task)
  var lines = List<Line>()
  for range in survey.map.shared {
    if draft.margins.pads(range) { lines.push(Line { range, users: every_task }) }
  }

  for position, task in survey.map.tasks {
    for range in task.ranges {
      if draft.margins.pads(range) { lines.push(Line { range, users: [position] }) }
    }
  }

  lines
}

// The answer is the tasks that wouldn't fit without the line's padding, or none if it's sure to be
// needed.
fn try_without(survey: Survey, draft: Draft, line: Line) -> Searched<List<Size>?> {
  var effort = Effort()
  if is_plainly_needed(survey, draft, line, edit effort) {
    return Searched { answer: none, effort }
  }

  if not survey.has_buffers() { return Searched { answer: draft.misfits(), effort } }

  var margins = copy draft.margins
  margins.remove(line.range)
  answer = effort.count(survey.misfits_once_placed(margins))
  Searched { answer, effort }
}

// Whether a task that fits wouldn't without the line's padding, wherever its buffers went.
fn is_plainly_needed(survey: Survey, draft: Draft, line: Line, edit effort: Effort) -> Bool {
  for task in line.users {
    if not draft.fits[task] { continue }
    ranges = survey.padded_ranges(task, draft.margins).map(range => {
      if range.line == line.range.line { line.range } else { range }
    })

    // Each task has its own steps for this, so they aren't counted.
    if effort.note(plan.never_fit(ranges, survey.map.smallest, survey.steps)) { return true }
  }

  false
}
