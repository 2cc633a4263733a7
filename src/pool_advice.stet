// Padding for a map with buffers, which only helps if they can still be placed.
//
// Placing a whole map is slow, so each task is first padded as if its buffers would get the best
// targets that their pools have. That's enough where there's room. Where there isn't, the tasks are
// padded again for poorer targets, and the map is placed anew after each. The last resort is to
// round every buffer, since a task that fits may need padding to give up its place to another.
part of advice

fn Adviser.suit_pools(edit self, hope: Hope) {
  @effort.count(with_steps(@survey.steps, budget => {
    @pad_the_rest(hope.would_fit, edit budget) catch OutOfSteps(_) {}
  }))

  @draft.clear_if_useless(@survey)

  steps_before = @effort.steps
  needless.drop_in_time(@survey, edit @draft, edit @effort)

  @effort.count(
    with_steps(shares.for_rounding(@survey.steps, @effort.steps - steps_before), budget => {
      for margins in [copy @draft.margins, hope.margins] {
        @round_every_buffer(margins, hope.would_fit, edit budget) catch OutOfSteps(_) { break }
      }
    })
  )
}

// These tasks share one budget, since each may have the whole map placed many times.
fn Adviser.pad_the_rest(edit self, hopeful: [Bool], edit budget: Budget) {
  for task, is_hopeful in hopeful {
    if @draft.fits[task] or not is_hopeful { continue }
    @pad_for_poorer_targets(task, edit budget, may_pad_shared: true)
    if @draft.fits[task] or @survey.map.shared.is_empty() { continue }
    @pad_for_poorer_targets(task, edit budget, may_pad_shared: false)
  }
}

// Lowers the alignment of all of the task's buffers a level at a time, and then that of each alone,
// until it finds padding that can be placed. Buffers that touch may have to lie apart for that.
fn Adviser.pad_for_poorer_targets(
  edit self,
  task: Size,
  edit budget: Budget,
  may_pad_shared: Bool,
) {
  generous = @survey.paddables(task, @draft.margins, may_pad_shared)
  rooms = [generous, generous.map(paddable => @frugally(paddable))]
  lines = @survey.pooled_ranges(task).map(range => range.line)
  var refused: List<Margins> = [@draft.margins], choices: List<List<Int>> = [lines]
  if lines.size > 1 {
    for line in lines { choices.push([line]) }
  }

  for lowered in choices {
    for ranges in rooms {
      for joins in Joins.all {
        for level in reverse @survey.map.smallest..=board.address_bits {
          guess = @survey.guess(task, joins, lowered, level)

          // The search would likely come up with the same again.
          if refused.any(margins => @would_do(margins, ranges, guess, edit budget)) { continue }
          found = padding.find(ranges, guess, @survey.map.smallest, edit budget) else break
          margins = @draft.margins.and_found(ranges, found)
          misfits = budget.count(@survey.misfits_once_placed(margins))
          if misfits is some(tasks)
              and not tasks.has(task)
              and not @draft.would_lose_a_task(tasks) {
            @draft.margins = margins
            @draft.set_misfits(tasks)
            return
          }

          refused.push(margins)
        }
      }
    }
  }
}

// Whether the margins are within the ranges' room, and would make them fit.
fn Adviser.would_do(
  self,
  margins: Margins,
  ranges: [Paddable],
  guess: Guess,
  edit budget: Budget,
) -> Bool {
  for paddable in ranges {
    margin = margins.of(paddable.range)
    if margin.within(paddable.most) != margin { return false }
  }

  padded = ranges.map(paddable => margins.padded(paddable.range))
  guess.would_fit(padded, @survey.map.smallest, edit budget)
}

// Leaves a range only the room that would cost the pools next to nothing. That's what lies outside
// them, or rounds it out to the smallest window, since few other buffers could have begun there.
fn Adviser.frugally(self, paddable: Paddable) -> Paddable {
  range = paddable.range
  rounding = room.to_round(range, 1 << @survey.map.smallest)
  outside = if range.pooled is none {
    room.beside_pools(range, @survey.map.pools)
  } else {
    Margin {}
  }

  Paddable {
    ..paddable,
    most: paddable.most.within(rounding.widened(outside).widened(paddable.least)),
  }
}

// Starting from `margins`, rounds all pooled ranges ever more coarsely, for as long as the pools
// hold them. It keeps any result with which more tasks fit.
fn Adviser.round_every_buffer(
  edit self,
  take margins: Margins,
  hopeful: [Bool],
  edit budget: Budget,
) {
  var rounder = Adviser { ..copy self, draft: Draft { ..@draft, margins } }
  for level in @survey.map.smallest..board.address_bits {
    if hopeful.size.all_below(task => @draft.fits[task] or not hopeful[task]) { return }
    before = copy rounder.draft.margins
    for task in 0..@survey.map.tasks.size { rounder.round_buffers(task, 1 << level) }
    if level > @survey.map.smallest and rounder.draft.margins == before { continue }

    misfits = @effort.count(@survey.misfits_once_placed(rounder.draft.margins)) else return
    if misfits.size < @draft.misfits().size and not @draft.would_lose_a_task(misfits) {
      var trial = Draft { ..@draft, margins: rounder.draft.margins }
      trial.set_misfits(misfits)
      needless.drop_within(@survey, edit trial, edit budget)
      @draft = trial
    }
  }
}

// Takes each edge of the task's pooled ranges out to a multiple of `grain`, if there's room.
fn Adviser.round_buffers(edit self, task: Size, grain: Int) {
  ranges = @survey.paddables(task, @draft.margins, may_pad_shared: true)
  for paddable in ranges {
    range = paddable.range
    if range.pooled is none { continue }
    var most = paddable.most, margin = copy paddable.least
    for other in ranges {
      if other.range.line == range.line { continue }
      most = most
        .within(room.beside_addresses(range, other.range, @draft.margins.of(other.range)))
        .within(room.beside_memory(range, other.range, @draft.margins.of(other.range)))
    }

    rounding = room.to_round(range, grain)
    if rounding.below <= most.below { margin.below = max(margin.below, rounding.below) }
    if rounding.above <= most.above { margin.above = max(margin.above, rounding.above) }
    @draft.margins.add(range, margin)
  }
}
