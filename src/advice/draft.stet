// The padding so far, and the tasks that it's known to help.
import ../budget { Effort }
import ./margins { Margins }
import ./survey { Survey }

pub data Draft {
  margins: Margins,
  fits: List<Bool>,  // for each task, whether it's known to fit once the padded map is placed
}

pub fn Draft.unpadded(survey: Survey) -> Draft {
  Draft { margins: Margins(), fits: survey.fits_unpadded }
}

// For margins with which the map has been placed, and every task fitted but these.
pub fn Draft.placed(survey: Survey, take margins: Margins, misfits: [Size]) -> Draft {
  var draft = Draft { margins, fits: survey.fits_unpadded }
  draft.set_misfits(misfits)
  draft
}

// Places the map with these margins, and returns the draft that they make. If a pool fails, or one
// of the `required` tasks doesn't fit, it starts again with no padding.
pub fn Draft.confirmed(
  survey: Survey,
  margins: Margins,
  required: [Bool],
  edit effort: Effort,
) -> Draft {
  misfits = effort.count(survey.misfits_once_placed(margins)) else return Draft.unpadded(survey)
  if misfits.any(task => required[task]) { return Draft.unpadded(survey) }
  Draft.placed(survey, margins, misfits)
}

// Takes back all of the padding, if no more tasks fit than did without it.
pub fn Draft.clear_if_useless(edit self, survey: Survey) {
  if @fits == survey.fits_unpadded { @margins = Margins() }
}

pub fn Draft.misfits(self) -> List<Size> {
  List<Size>.filled_by(@fits.size, task => task).filter(task => not @fits[task])
}

// Whether one of these tasks fits now.
pub fn Draft.would_lose_a_task(self, misfits: [Size]) -> Bool { misfits.any(task => @fits[task]) }

// Records that every task fits but these.
pub fn Draft.set_misfits(edit self, misfits: [Size]) {
  for edit fits in @fits { fits = true }
  for task in misfits { @fits[task] = false }
}
