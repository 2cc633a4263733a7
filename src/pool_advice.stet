// Padding for a map with buffers, which only helps if they can still be placed.
//
// Placing a whole map is slow, so each task is first padded as if its buffers would get the best
// targets that their pools have. That's enough where there's room. Where there isn't, the tasks are
// padded again for poorer targets, and the map is placed anew after each. The last resort is to
// round every buffer, since a task that fits may need padding to give up its place to another.
part of advice

// So far, `fits` says which tasks would fit with the best targets. This makes it say which ones do,
// and `fitted` says which did with no padding.
fn Adviser.suit_pools(edit self, fitted: [Bool]) {
  hopeful = replace(edit @fits, copy fitted)
  ideal = copy @margins
  for position, task in @survey.map.tasks {
    if task.ranges.any(range => @margins.pads(range)) { @fits[position] = true }
  }

  is_confirmed =
    @effort.count(@survey.misfits_once_placed(@margins)) is some(misfits) and @note_misfits(misfits)
  if not is_confirmed { (@margins, @fits) = (Margins(), copy fitted) }

  @effort.count(with_steps(@survey.steps, budget => {
    @pad_the_rest(hopeful, edit budget) catch OutOfSteps(_) {}
  }))

  if @fits == fitted { @margins = Margins() }

  steps_before = @effort.steps
  @drop_in_time(fitted)

  @effort.count(
    with_steps(shares.for_rounding(@survey.steps, @effort.steps - steps_before), budget => {
      for margins in [copy @margins, ideal] {
        @round_every_buffer(margins, hopeful, edit budget) catch OutOfSteps(_) { break }
      }
    })
  )
}

// These tasks share one budget, since each may have the whole map placed many times.
fn Adviser.pad_the_rest(edit self, hopeful: [Bool], edit budget: Budget) {
  for task, is_hopeful in hopeful {
    if @fits[task] or not is_hopeful { continue }
    @pad_for_poorer_targets(task, edit budget, may_pad_shared: true)
    if @fits[task] or @survey.map.shared.is_empty() { continue }
    @pad_for_poorer_targets(task, edit budget, may_pad_shared: false)
  }
}

// No line may be suggested unless it's needed. If the steps run out before that's settled, this
// tries again for fewer tasks, which leaves more room and so fewer lines in doubt.
fn Adviser.drop_in_time(edit self, fitted: [Bool]) {
  var steps = shares.for_dropping(@survey.steps)
  loop {
    is_done = @effort.count(with_steps(steps, budget => {
      @drop_needless(edit budget) catch OutOfSteps(_) { return false }
      true
    }))

    if is_done { return }
    @give_up_a_third(fitted)
    steps = shares.for_dropping_again(steps)
  }
}

// Takes back the last third of the lines of tasks that didn't fit, or if that won't do, all
// padding.
fn Adviser.give_up_a_third(edit self, fitted: [Bool]) {
  padded = @padded_lines().filter(line => line.users.size == 1 and not fitted[line.users[0]])
  count = @margins.line_count()
  for line in padded[padded.size * 2 / 3..] { @margins.remove(line.range) }
  @fits = copy fitted
  is_confirmed = @margins.line_count() < count
    and @effort.count(@survey.misfits_once_placed(@margins)) is some(misfits)
    and @note_misfits(misfits)
  if not is_confirmed or @fits == fitted { (@margins, @fits) = (Margins(), copy fitted) }
}

// Returns false, and notes nothing, if one of them was said to fit.
fn Adviser.note_misfits(edit self, misfits: [Size]) -> Bool {
  if misfits.any(task => @fits[task]) { return false }
  for edit fits in @fits { fits = true }
  for task in misfits { @fits[task] = false }
  true
}

// Lowers the alignment of all of the task's buffers a level at a time, and then that of each alone,
// until it finds padding that can be placed. Buffers that touch may have to lie apart for that.
fn Adviser.pad_for_poorer_targets(
  edit self,
  task: Size,
  edit budget: Budget,
  may_pad_shared: Bool,
) {
  generous = @survey.paddables(task, @margins, may_pad_shared)
  rooms = [generous, generous.map(paddable => @frugally(paddable))]
  lines = @survey.pooled_ranges(task).map(range => range.line)
  var refused: List<Margins> = [@margins], choices: List<List<Int>> = [lines]
  if lines.size > 1 {
    for line in lines { choices.push([line]) }
  }

  for lowered in choices {
    for ranges in rooms {
      for joins in Joins.all {
        for level in reverse @survey.map.smallest..=board.address_bits {
          guess = @survey.guess(task, joins, lowered, level)

          // The search would likely come up with the same again.
          if refused.any(margins => @would_do(margins, ranges, guess, edit budget)) { continue }
          found = padding.find(ranges, guess, @survey.map.smallest, edit budget) else break
          margins = @margins.and_found(ranges, found)
          misfits = budget.count(@survey.misfits_once_placed(margins))
          if misfits is some(tasks) and not tasks.has(task) and @note_misfits(tasks) {
            @margins = margins
            return
          }

          refused.push(margins)
        }
      }
    }
  }
}

// Whether the margins are within the ranges' room, and would make them fit.
fn Adviser.would_do(
  self,
  margins: Margins,
  ranges: [Paddable],
  guess: Guess,
  edit budget: Budget,
) -> Bool {
  for paddable in ranges {
    margin = margins.of(paddable.range)
    if margin.within(paddable.most) != margin { return false }
  }

  padded = ranges.map(paddable => margins.padded(paddable.range))
  guess.would_fit(padded, @survey.map.smallest, edit budget)
}

// Leaves a range only the room that would cost the pools next to nothing. That's what lies outside
// them, or rounds it out to the smallest window, since few other buffers could have begun there.
fn Adviser.frugally(self, paddable: Paddable) -> Paddable {
  range = paddable.range
  rounding = room.to_round(range, 1 << @survey.map.smallest)
  outside = if range.pooled is none {
    room.beside_pools(range, @survey.map.pools)
  } else {
    Margin {}
  }

  Paddable {
    ..paddable,
    most: paddable.most.within(rounding.widened(outside).widened(paddable.least)),
  }
}

// Starting from `margins`, rounds all pooled ranges ever more coarsely, for as long as the pools
// hold them. It keeps any result with which more tasks fit.
fn Adviser.round_every_buffer(
  edit self,
  take margins: Margins,
  hopeful: [Bool],
  edit budget: Budget,
) {
  var rounder = Adviser { ..self, margins }
  for level in @survey.map.smallest..board.address_bits {
    if hopeful.size.all_below(task => @fits[task] or not hopeful[task]) { return }
    before = copy rounder.margins
    for task in 0..@survey.map.tasks.size { rounder.round_buffers(task, 1 << level) }
    if level > @survey.map.smallest and rounder.margins == before { continue }

    misfits = @effort.count(@survey.misfits_once_placed(rounder.margins)) else return
    var trial = Adviser { ..self, margins: rounder.margins }
    if misfits.size < @fits.count(fits => not fits) and trial.note_misfits(misfits) {
      trial.drop_needless(edit budget)
      self = trial
    }
  }
}

// Takes each edge of the task's pooled ranges out to a multiple of `grain`, if there's room.
fn Adviser.round_buffers(edit self, task: Size, grain: Int) {
  ranges = @survey.paddables(task, @margins, may_pad_shared: true)
  for paddable in ranges {
    range = paddable.range
    if range.pooled is none { continue }
    var most = paddable.most, margin = copy paddable.least
    for other in ranges {
      if other.range.line == range.line { continue }
      most = most
        .within(room.beside_addresses(range, other.range, @margins.of(other.range)))
        .within(room.beside_memory(range, other.range, @margins.of(other.range)))
    }

    rounding = room.to_round(range, grain)
    if rounding.below <= most.below { margin.below = max(margin.below, rounding.below) }
    if rounding.above <= most.above { margin.above = max(margin.above, rounding.above) }
    @margins.add(range, margin)
  }
}
