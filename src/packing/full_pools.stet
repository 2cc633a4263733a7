// Finds spots in the pools where the way by hand leaves a buffer without one, whatever that does to
// the tasks. A small pool is decided exactly, and then the squeezer has a try at them all.
import ../budget { Budget, Effort, OutOfSteps, with_steps }
import ../pools { Load, Spots }
import ./small_pool
import ./squeeze

// Returns the spots, with each pool placed anew that has the bytes but not the spots.
pub fn refill(load: Load, spots: Spots, steps: Int, edit effort: Effort) -> Spots {
  by_pool = load.every_buffer().group_by(index => load.buffers[index].pool)
  var settled = copy spots, stuck = Set<Size>(), undecided = Set<Size>(), is_hopeless = false
  for failed in load.failed_pools(spots) {
    if failed.trouble is :too_small(_, _) {
      is_hopeless = true
      continue
    }

    // Each pool gets its own steps for this, so that no other can make it fail.
    stuck.add(failed.pool)
    settlement = effort.count(with_steps(steps, budget => {
      settle(load, by_pool[failed.pool], edit settled, edit budget)
    }))

    match settlement {
      :placed => {}
      :impossible => is_hopeless = true
      :undecided => undecided.add(failed.pool)
    }
  }

  // The squeezer's spots tend to be better aligned, which is of no use if a pool fails anyway.
  squeezed = effort.count(with_steps(steps, budget => {
    squeeze_pools(load, if is_hopeless { undecided } else { stuck }, settled, edit budget)
  }))

  unplaced = Set.of(load.failed_pools(squeezed).map(failed => failed.pool))
  List.filled_by(load.buffers.size, index => {
    if unplaced.has(load.buffers[index].pool) { settled[index] } else { squeezed[index] }
  })
}

type Settlement = placed | impossible | undecided

// Gives spots to all of a pool's buffers, if they're few and can be placed.
fn settle(load: Load, indexes: [Size], edit spots: Spots, edit budget: Budget) -> Settlement {
  if indexes.size > small_pool.most_buffers { return :undecided }
  buffers = indexes.map(index => load.buffers[index])
  free = load.free[buffers[0].pool]
  found = small_pool.spots(buffers, free, load.map.smallest, edit budget) catch OutOfSteps(_) {
    return :undecided
  }

  for position, start in found else return :impossible { spots[indexes[position]] = start }
  :placed
}

// Returns the spots, with those in these pools as the squeezer would have them.
fn squeeze_pools(load: Load, in_pools: Set<Size>, take spots: Spots, edit budget: Budget) -> Spots {
  if in_pools.is_empty() { return spots }
  indexes = load.every_buffer().filter(index => in_pools.has(load.buffers[index].pool))
  buffers = indexes.map(index => load.buffers[index])
  found = squeeze.any_spots(Load { ..load, buffers }, edit budget)
  for position, spot in found { spots[indexes[position]] = spot }
  spots
}
