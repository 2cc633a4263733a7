// Pads the tasks that would fit with the best targets, but that a tight pool can't give those to.
// Each is padded again for ever poorer ones, and the map is placed anew after each try.
import ../board { Level }
import ../budget { Budget, OutOfSteps }
import ../joining { Guess, Joins }
import ../padding { Paddable }
import ../room { Margin }
import ./best_targets { Hope }
import ./draft { Draft }
import ./margins { Margins }
import ./survey { Survey }

// The tasks share one budget, since each may have the whole map placed many times. If it runs out,
// those that have been helped so far stay helped.
pub fn pad(survey: Survey, hope: Hope, edit draft: Draft, edit budget: Budget) {
  for task, would_fit in hope.would_fit {
    for may_pad_shared in survey.tries_with_shared() {
      if draft.fits[task] or not would_fit { break }
      helped = help(survey, draft, task, may_pad_shared, edit budget) catch OutOfSteps(_) { return }
      if take helped is some(better) { draft = better }
    }
  }
}

// They're tried in this order. Buffers that touch may have to lie apart to be placed.
table Approach   | is_frugal: Bool | joins: Joins {
  generous       | false           | :every_seam
  generous_apart | false           | :ragged_seams
  frugal         | true            | :every_seam
  frugal_apart   | true            | :ragged_seams
}

// The tries for one task.
type Tries {
  survey: read Survey,
  draft: read Draft,
  task: Size,
  generous: List<Paddable>,  // its ranges, with all the room that they have
  frugal: List<Paddable>,    // the same, with little
  refused: List<Margins>,    // those that didn't help once the map was placed
}

// Lowers the alignment of all of the task's buffers together, and then that of each alone. Returns
// the first draft with which the task fits, and no other stops fitting.
fn help(
  survey: Survey,
  draft: Draft,
  task: Size,
  may_pad_shared: Bool,
  edit budget: Budget,
) -> Draft? {
  generous = survey.paddables(task, draft.margins, may_pad_shared)
  frugal = generous.map(paddable => frugally(survey, paddable))
  var tries = Tries { survey, draft, task, generous, frugal, refused: [draft.margins] }
  for lowered in together_then_alone(survey.pooled_ranges(task).map(range => range.line)) {
    for approach in Approach.all {
      if take tries.lower(lowered, approach, edit budget) is some(better) { return better }
    }
  }

  none
}

fn together_then_alone(lines: [Int]) -> List<List<Int>> {
  var groups: List<List<Int>> = [copy lines]
  if lines.size > 1 { groups.append(lines.map(line => List.filled(1, line))) }
  groups
}

// Lowers the buffers on these lines a level at a time, until no padding is found or some helps.
fn Tries.lower(edit self, lowered: [Int], approach: Approach, edit budget: Budget) -> Draft? {
  ranges = if approach.is_frugal { @frugal[..] } else { @generous[..] }
  smallest = @survey.map.smallest
  for level in reverse smallest..=board.address_bits {
    guess = @survey.guess(@task, approach.joins, lowered, level)

    // The search would likely come up with the same again.
    if @refused.any(margins => would_do(margins, ranges, guess, smallest, edit budget)) { continue }
    found = try padding.find(ranges, guess, smallest, edit budget)
    margins = @draft.margins.and_found(ranges, found)
    if budget.count(@survey.misfits_once_placed(margins)) is some(misfits)
        and not misfits.has(@task)
        and not @draft.would_lose_a_task(misfits) {
      return Draft.placed(@survey, margins, misfits)
    }

    @refused.push(margins)
  }

  none
}

// Whether the margins are within the ranges' room, and would make them fit.
fn would_do(
  margins: Margins,
  ranges: [Paddable],
  guess: Guess,
  smallest: Level,
  edit budget: Budget,
) -> Bool {
  for paddable in ranges {
    margin = margins.of(paddable.range)
    if margin.within(paddable.most) != margin { return false }
  }

  guess.would_fit(ranges.map(paddable => margins.padded(paddable.range)), smallest, edit budget)
}

// Leaves a range only the room that would cost the pools next to nothing. That's what lies outside
// them, or rounds it out to the smallest window, since few other buffers could have begun there.
fn frugally(survey: Survey, paddable: Paddable) -> Paddable {
  range = paddable.range
  map = survey.map
  rounding = room.to_round(range, 1 << map.smallest)
  outside = if range.pooled is none { room.beside_pools(range, map.pools) } else { Margin {} }
  Paddable {
    ..paddable,
    most: paddable.most.within(rounding.widened(outside).widened(paddable.least)),
  }
}
