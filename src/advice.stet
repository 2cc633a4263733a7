// Suggests padding for a map that has no plan. The map itself is left as it is.
part pool_advice

import ./advice/best_targets { Hope }
import ./advice/draft { Draft }
import ./advice/margins { Margins }
import ./advice/needless
import ./advice/survey { Survey }
import ./board
import ./budget { Budget, Effort, OutOfSteps, with_steps }
import ./joining { Guess, Joins }
import ./memory_map { MemoryMap }
import ./padding { Paddable }
import ./padding_check { Advice, Changes }
import ./plan { Misfit }
import ./room { Margin }
import ./shares

// The changes are in the order of the map's lines.
pub fn advise(map: MemoryMap, misfits: [Misfit], steps: Int, edit effort: Effort) -> Advice {
  claim if succeeds { result.map == map and result.steps == steps }
  claim if succeeds and padding_check.as_placed(map, steps) is some(before) {
    not plan.are_the_misfits(before, misfits, steps) or padding_check.helps(result, before)
  }

  padding_check.accept(map, propose(map, misfits, steps, edit effort), misfits, steps)
}

fn propose(map: MemoryMap, misfits: [Misfit], steps: Int, edit effort: Effort) -> Changes {
  survey = Survey(map, misfits, steps)
  hope = best_targets.pad(survey, misfits, edit effort)
  if not survey.has_buffers() {
    // There are no targets to choose, so a task that would fit does.
    var draft = Draft { margins: hope.margins, fits: hope.would_fit }
    needless.drop_without_buffers(survey, edit draft, edit effort)
    return draft.margins.changes(map)
  }

  var adviser = Adviser { survey, draft: hope.confirmed(survey, edit effort), effort }
  adviser.suit_pools(hope)
  effort = adviser.effort
  adviser.draft.margins.changes(map)
}

type Adviser { survey: Survey, draft: Draft, effort: Effort }
