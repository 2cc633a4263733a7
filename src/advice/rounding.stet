// The last resort for a tight pool, which is to round every buffer. A task that fits may need
// padding, to give up its place to another.
import ../board
import ../budget { Budget, OutOfSteps }
import ../room
import ./best_targets { Hope }
import ./draft { Draft }
import ./margins { Margins }
import ./needless
import ./survey { Survey }

// It starts from the draft's margins, and then from those that were hoped for. The budget is for
// dropping needless lines, and if it runs out, the best draft so far is kept.
pub fn pad(survey: Survey, hope: Hope, edit draft: Draft, edit budget: Budget) {
  for margins in [copy draft.margins, hope.margins] {
    round_from(survey, hope, margins, edit draft, edit budget) catch OutOfSteps(_) { return }
  }
}

// Rounds all pooled ranges ever more coarsely, for as long as the pools hold them. It keeps any
// result with which more tasks fit.
fn round_from(
  survey: Survey,
  hope: Hope,
  take margins: Margins,
  edit draft: Draft,
  edit budget: Budget,
) {
  for level in survey.map.smallest..board.address_bits {
    if not draft.misfits().any(task => hope.would_fit[task]) { return }
    before = copy margins
    for task in 0..survey.map.tasks.size { round_buffers(survey, task, 1 << level, edit margins) }
    if level > survey.map.smallest and margins == before { continue }

    misfits = budget.note(survey.misfits_once_placed(margins)) else return
    if misfits.size < draft.misfits().size and not draft.would_lose_a_task(misfits) {
      var better = Draft.placed(survey, margins, misfits)
      needless.drop_within(survey, edit better, edit budget)
      draft = better
    }
  }
}

// Takes each edge of the task's pooled ranges out to a multiple of `grain`, if there's room.
fn round_buffers(survey: Survey, task: Size, grain: Int, edit margins: Margins) {
  ranges = survey.paddables(task, margins, may_pad_shared: true)
  for paddable in ranges {
    range = paddable.range
    if range.pooled is none { continue }
    var most = paddable.most, margin = copy paddable.least
    for other in ranges {
      if other.range.line == range.line { continue }
      most = most
        .within(room.beside_addresses(range, other.range, margins.of(other.range)))
        .within(room.beside_memory(range, other.range, margins.of(other.range)))
    }

    rounding = room.to_round(range, grain)
    if rounding.below <= most.below { margin.below = max(margin.below, rounding.below) }
    if rounding.above <= most.above { margin.above = max(margin.above, rounding.above) }
    margins.add(range, margin)
  }
}
