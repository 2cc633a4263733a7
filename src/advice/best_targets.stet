// The first stage of padding. Placing a whole map is slow, so each task is padded as if its buffers
// would get the best targets that their pools have. That's enough where there's room.
import ../budget { Effort, with_steps }
import ../padding
import ../plan { Misfit }
import ./draft { Draft }
import ./margins { Margins }
import ./survey { Survey }

pub data Hope {
  margins: Margins,
  would_fit: List<Bool>,  // for each task, whether it would fit with those and the best targets
}

// It takes the tasks in turn, and each has to keep clear of the padding of those before it.
pub fn pad(survey: Survey, misfits: [Misfit], edit effort: Effort) -> Hope {
  var hope = Hope { margins: Margins(), would_fit: survey.fits_unpadded }
  for misfit in misfits {
    if could_padding_help(survey, misfit) { hope.help(survey, misfit.task, edit effort) }
  }

  hope
}

fn could_padding_help(survey: Survey, misfit: Misfit) -> Bool {
  match misfit.reason {
    :too_many_windows(_) | :obstacle(:ragged_edge(_, _)) => true
    // Buffers that are padded until they touch can share a mapping.
    :obstacle(:too_many_mappings) => not survey.pooled_ranges(misfit.task).is_empty()
    :obstacle(:misaligned_target(_)) | :out_of_steps => false
  }
}

fn Hope.help(edit self, survey: Survey, task: Size, edit effort: Effort) {
  // The padding of an earlier task may have been enough.
  @would_fit[task] = survey.would_fit(task, @margins, edit effort)
  for may_pad_shared in survey.tries_with_shared() {
    if @would_fit[task] { return }
    @margins = @margins_for(survey, task, may_pad_shared, edit effort) else continue
    @would_fit[task] = true
  }
}

// Returns wider margins, with which the task would fit and no other would stop fitting.
fn Hope.margins_for(
  self,
  survey: Survey,
  task: Size,
  may_pad_shared: Bool,
  edit effort: Effort,
) -> Margins? {
  ranges = survey.paddables(task, @margins, may_pad_shared)
  found = try effort.count(with_steps(survey.steps, budget => {
    padding.find(ranges, survey.best_guess(task), survey.map.smallest, edit budget)
  }))

  margins = @margins.and_found(ranges, found)
  affects_all = survey.map.shared.any(range => margins.of(range) != @margins.of(range))
  (first, end) = if affects_all { (0, @would_fit.size) } else { (task, task + 1) }
  for other in first..end {
    has_to_fit = other == task or @would_fit[other]
    if has_to_fit and not survey.would_fit(other, margins, edit effort) { return none }
  }

  margins
}

// Sees what comes of it once the map is placed. The padding is only kept if every task fits that
// did before, or that has a padded line of its own.
pub fn Hope.confirmed(self, survey: Survey, edit effort: Effort) -> Draft {
  required = List.filled_by(survey.map.tasks.size, task => {
    survey.fits_unpadded[task] or survey.map.tasks[task].ranges.any(range => @margins.pads(range))
  })

  Draft.confirmed(survey, @margins, required, edit effort)
}
