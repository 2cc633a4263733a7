// Suggests padding for a map that has no plan. The map itself is left as it is.
//
// This file has the order of the stages, and the modules in advice/ carry them out.
import ./advice/best_targets { Hope }
import ./advice/draft { Draft }
import ./advice/needless
import ./advice/poorer_targets
import ./advice/rounding
import ./advice/survey { Survey }
import ./budget { Effort, with_steps }
import ./memory_map { MemoryMap }
import ./padding_check { Advice, Changes }
import ./plan { Misfit }
import ./shares

// The changes are in the order of the map's lines.
pub fn advise(map: MemoryMap, misfits: [Misfit], steps: Int, edit effort: Effort) -> Advice {
  claim if succeeds { result.map == map and result.steps == steps }
  claim if succeeds and padding_check.as_placed(map, steps) is some(before) {
    not plan.are_the_misfits(before, misfits, steps) or padding_check.helps(result, before)
  }

  padding_check.accept(map, propose(map, misfits, steps, edit effort), misfits, steps)
}

fn propose(map: MemoryMap, misfits: [Misfit], steps: Int, edit effort: Effort) -> Changes {
  survey = Survey(map, misfits, steps)
  hope = best_targets.pad(survey, misfits, edit effort)
  draft = if survey.has_buffers() {
    finish_with_buffers(survey, hope, edit effort)
  } else {
    finish_without_buffers(survey, hope, edit effort)
  }

  draft.margins.changes(map)
}

// There are no targets to choose, so a task that would fit does.
fn finish_without_buffers(survey: Survey, hope: Hope, edit effort: Effort) -> Draft {
  var draft = Draft { margins: hope.margins, fits: hope.would_fit }
  needless.drop_without_buffers(survey, edit draft, edit effort)
  draft
}

// Padding only helps if the buffers can still be placed, and they may not get the best targets.
fn finish_with_buffers(survey: Survey, hope: Hope, edit effort: Effort) -> Draft {
  var draft = hope.confirmed(survey, edit effort)
  effort.count(with_steps(survey.steps, budget => {
    poorer_targets.pad(survey, hope, edit draft, edit budget)
  }))

  draft.clear_if_useless(survey)

  steps_before = effort.steps
  needless.drop_in_time(survey, edit draft, edit effort)

  steps_left = shares.for_rounding(survey.steps, effort.steps - steps_before)
  effort.count(
    with_steps(steps_left, budget => rounding.pad(survey, hope, edit draft, edit budget))
  )
  draft
}
