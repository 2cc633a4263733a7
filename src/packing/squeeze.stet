// Finds spots for buffers where memory is too tight to give each the alignment that it would like.
//
// A recipe is an order for the buffers, and an alignment for each. Following it, each buffer takes
// the lowest spot that's so aligned, or the nearest alignment that there's room for and that its
// tasks can afford. Any placement could be slid down into one that some recipe gives. The search
// tries a few likely recipes, and then small random changes to the best, so it may miss one.
import random
import ../board { Level }
import ../budget { Budget, OutOfSteps }
import ../pools { Buffer, FreeMemory, Load, Spots }
import ../shares
import ./needs { Needs }

// Returns a spot for as many bytes as it can, whether or not the tasks then fit.
pub fn any_spots(load: Load, edit budget: Budget) -> Spots {
  var squeezer = Squeezer(load)
  {
    squeezer.try_likely_recipes(edit budget)
    squeezer.retry(shares.for_retries(budget.limit), edit budget)
  } catch OutOfSteps(_) {}

  best = squeezer.best else return Spots.filled(load.buffers.size, none)
  best.spots
}

// It's lucky if the likely recipes failed at first, so that it came to random retries.
pub data Found { spots: Spots, is_lucky: Bool }

// Returns a spot for every buffer, with which more than `count` of the map's tasks fit.
pub fn spots_for_more_than(load: Load, count: Int, edit budget: Budget) -> Found? {
  var squeezer = Squeezer(load)
  squeezer.fit_more_than(count, load.map.tasks.size, edit budget) catch OutOfSteps(_) { none }
}

data Recipe { order: List<Size>, levels: List<Int> }

// What a recipe gave. The buffers that are stuck got no spot.
data Attempt { recipe: Recipe, spots: Spots, stuck: List<Size>, stuck_bytes: Int }

type Squeezer {
  smallest: Level,
  buffers: [Buffer],
  free: [FreeMemory],
  anchors: List<List<Int>>,  // for each buffer, the addresses that its target may be aligned with
  needs: Needs,
  rng: random.Rng = random.new(0),  // its seed is fixed, so that a map always gets the same targets
  must_fit: Set<Size> = Set(),
  best: Attempt? = none,
}

// What it costs to set out on a recipe, however few buffers there are.
const steps_per_recipe = 100

fn Squeezer.new(load: Load) -> Squeezer {
  Squeezer {
    smallest: load.map.smallest,
    buffers: load.buffers,
    free: load.free,
    anchors: load.buffers.map(buffer => anchors_of(buffer, load.map.smallest)),
    needs: Needs(load.map, load.buffers, load.free),
  }
}

// Returns those of the ranges that a window could reach, largest first.
fn anchors_of(buffer: Buffer, smallest: Level) -> List<Int> {
  largest_first = buffer.reachable(smallest).sorted_by(piece => -piece.range.size())
  Set.of(largest_first.map(piece => piece.anchor())).keys()
}

// It first tries for every task that could fit, and then for ever fewer.
fn Squeezer.fit_more_than(edit self, count: Int, task_count: Size, edit budget: Budget) -> Found? {
  nowhere = Spots.filled(@buffers.size, none)
  for task in 0..task_count {
    if @needs.fits(task, nowhere, edit budget) { @must_fit.add(task) }
  }

  if @must_fit.size <= count { return none }
  @try_likely_recipes(edit budget)
  is_lucky = not @best_attempt().stuck.is_empty()
  share = if @must_fit.size < task_count {
    shares.for_retries_without_a_plan(budget.limit, @buffers.size)
  } else {
    shares.for_retries(budget.limit)
  }

  @retry(share, edit budget)
  while not @best_attempt().stuck.is_empty() {
    if not @give_up_tasks(@best_attempt().stuck) or @must_fit.size <= count { return none }
    @best = none
    @try_likely_recipes(edit budget)
  }

  Found { spots: @best_attempt().spots, is_lucky }
}

fn Squeezer.best_attempt(self) -> read Attempt { @best else panic("a recipe has been followed") }

// Gives up a task of each buffer that's stuck. If those were given up already, as many others have
// to make room. Returns false if none can.
fn Squeezer.give_up_tasks(edit self, stuck: [Size]) -> Bool {
  count = @must_fit.size
  for index in stuck { @give_up_user(index) }
  if @must_fit.size < count { return true }

  full_pools = Set.of(stuck.map(index => @buffers[index].pool))
  wanted = Set.of(stuck.filter_map(index => @needs.users[index].last())).size
  for index in reverse 0..@buffers.size {
    if count - @must_fit.size < wanted and full_pools.has(@buffers[index].pool) {
      @give_up_user(index)
    }
  }

  @must_fit.size < count
}

fn Squeezer.give_up_user(edit self, index: Size) {
  task = @needs.users[index].last_where(task => @must_fit.has(task)) else return
  _ = @must_fit.swap_remove(task)
}

fn Squeezer.try_likely_recipes(edit self, edit budget: Budget) {
  var attempt = @follow(@recipe_for(copy @needs.best_levels), edit budget)
  for is_loosest in [false, true] {
    if attempt.stuck.is_empty() { return }
    recipe = @loosened(attempt, is_loosest, edit budget)
    attempt = @follow(recipe, edit budget)
    if attempt.stuck.is_empty() { return }
    attempt = @follow(with_stuck_first(attempt), edit budget)
  }
}

// The most demanding buffers go first, and the others then fill the gaps.
fn Squeezer.recipe_for(self, take levels: List<Int>) -> Recipe {
  every_buffer = List<Size>.filled_by(@buffers.size, index => index)
  order = every_buffer.sorted_by(index => (-levels[index], -@buffers[index].size))
  Recipe { order, levels }
}

// In each pool that had no room, lowers each buffer's alignment until it would leave no gap before
// another of its size, or else to the loosest, but no further than its tasks can afford.
fn Squeezer.loosened(edit self, attempt: Attempt, is_loosest: Bool, edit budget: Budget) -> Recipe {
  full_pools = Set.of(attempt.stuck.map(index => @buffers[index].pool))
  var levels = copy attempt.recipe.levels, spots = Spots.filled(@buffers.size, none)
  for index, buffer in @buffers {
    if not full_pools.has(buffer.pool) { continue }
    snug = buffer.size.round_up(1 << @smallest).trailing_zeros()
    for level in (if is_loosest { @smallest } else { snug })..levels[index] {
      if @would_suit(index, @anchors[index][0] + (1 << level), edit spots, edit budget) {
        levels[index] = level
        break
      }
    }
  }

  @recipe_for(levels)
}

fn with_stuck_first(take attempt: Attempt) -> Recipe {
  placed = attempt.recipe.order.filter(index => attempt.spots[index] is not none)
  Recipe { ..attempt.recipe, order: attempt.stuck + placed }
}

// Changes the best recipe at random, for as long as a buffer is stuck. It keeps each change that's
// no worse, and now and then one that is, to get out of a dead end.
fn Squeezer.retry(edit self, share: Int, edit budget: Budget) {
  var current = copy @best_attempt()
  last_step = budget.effort.steps + share

  // A few buffers have few recipes, however many steps there are.
  for _ in 0..(@buffers.size * @buffers.size).saturating_mul(100 * @buffers.size) {
    if current.stuck.is_empty() or budget.stops_at(last_step) { return }
    attempt = @follow(@changed(current), edit budget)
    if attempt.stuck_bytes <= current.stuck_bytes or @rng.below(50) == 0 { current = attempt }
  }
}

// Gives a few buffers another turn or another alignment. Those that are stuck, and then the others
// in their pools, are the likeliest to matter.
fn Squeezer.changed(edit self, attempt: Attempt) -> Recipe {
  var recipe = copy attempt.recipe
  stuck = attempt.stuck[@rng.below(attempt.stuck.size)]
  neighbors = attempt.recipe.order.filter(index => @buffers[index].pool == @buffers[stuck].pool)
  for _ in 0..=@rng.below(3) {
    index: Size = match @rng.below(4) {
      0 => stuck
      1 => @rng.below(@buffers.size)
      else => neighbors[@rng.below(neighbors.size)]
    }

    if @rng.below(3) == 0 {
      recipe.levels[index] = @smallest + @rng.below(@needs.best_levels[index] - @smallest + 1)
    } else {
      recipe.order.retain(other => other != index)
      recipe.order.insert(@rng.below(@buffers.size), index)
    }
  }

  recipe
}

fn Squeezer.follow(edit self, take recipe: Recipe, edit budget: Budget) -> Attempt {
  budget.spend(steps_per_recipe + @free.sum(memory => memory.span_count()))
  var free = copy @free, spots = Spots.filled(@buffers.size, none), stuck = List<Size>()
  for index in recipe.order {
    edit memory = free[@buffers[index].pool]
    spot = @spot_for(index, recipe.levels[index], memory, edit spots, edit budget)
    if spot is some(start) { memory.occupy(start, @buffers[index].size) } else { stuck.push(index) }
    spots[index] = spot
  }

  stuck_bytes = stuck.sum(index => @buffers[index].size)
  attempt = Attempt { recipe, spots, stuck, stuck_bytes }
  if not (@best is some(best) and best.stuck_bytes <= stuck_bytes) { @best = attempt }
  attempt
}

fn Squeezer.spot_for(
  edit self,
  index: Size,
  wanted_level: Int,
  free: FreeMemory,
  edit spots: Spots,
  edit budget: Budget,
) -> Int? {
  size = @buffers[index].size
  for position in 0..@anchors[index].size {
    anchor = @anchors[index][position]
    var level = wanted_level, found = lowest(free, size, anchor, level, edit budget)
    while level > @smallest and found is none {
      level -= 1
      found = lowest(free, size, anchor, level, edit budget)
    }

    // This charges for looking up `found` a second time, at the level where the loop above stopped.
    // That lookup isn't made, since the loop kept its answer. But the charges decide where the
    // steps run out, so without this one, some maps would get other answers for the same --steps.
    if level > @smallest { budget.spend(lookup_steps(free)) }
    while found is some(spot) {
      if @would_suit(index, spot, edit spots, edit budget) { return spot }
      level += 1
      if level > @needs.best_levels[index] { break }
      found = lowest(free, size, anchor, level, edit budget)
    }
  }

  none
}

fn lowest(free: FreeMemory, size: Int, anchor: Int, level: Int, edit budget: Budget) -> Int? {
  budget.spend(lookup_steps(free))
  free.lowest(size, anchor, level)
}

fn lookup_steps(free: FreeMemory) -> Size { 1 + free.span_count() / 4 }

// Whether the buffer's tasks could still fit if it had this spot. It's left with none.
fn Squeezer.would_suit(
  edit self,
  index: Size,
  spot: Int,
  edit spots: Spots,
  edit budget: Budget,
) -> Bool {
  spots[index] = spot
  var suits = true
  for position in 0..@needs.users[index].size {
    task = @needs.users[index][position]
    if @must_fit.has(task) and not @needs.fits(task, spots, edit budget) {
      suits = false
      break
    }
  }

  spots[index] = none
  suits
}
