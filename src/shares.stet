// How --steps is shared out. A search that isn't named here gets all of them to itself. NOTES.md
// gives these to the user, and changing one changes some maps' answers.

// Random changes to a recipe seldom help for long, and the search for padding may place a map many
// times.
pub fn for_retries(steps: Int) -> Int { steps / 50 }

// With more buffers than this, placing a map for each padded line takes long.
const many_buffers = 64

// The same, if some task couldn't fit with any targets, so that there can be no plan anyway.
pub fn for_retries_without_a_plan(steps: Int, buffers: Size) -> Int {
  if buffers > many_buffers { for_retries(steps) / 5 } else { for_retries(steps) }
}

// Trying the ways to cut runs of buffers that touch.
pub fn for_cuts(steps: Int) -> Int { steps / 5 }

// Telling which padded lines are needed runs on several cores, so it can have more.
pub fn for_dropping(steps: Int) -> Int { steps.saturating_mul(7) }

// If those run out, it's tried again with fewer lines.
pub fn for_dropping_again(last_share: Int) -> Int { last_share / 3 }

// Rounding every buffer pads more lines still, and each takes a placement to tell whether it's
// needed. So it only gets the steps that the fewer lines have left, which may be less than none.
pub fn for_rounding(steps: Int, spent_on_dropping: Int) -> Int { steps - spent_on_dropping }
