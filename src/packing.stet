// Chooses a target for each pooled range, so that every task fits if it can.
import ./board { window_count }
import ./budget { Budget }
import ./memory_map { MemoryMap }
import ./pool_check { Targets }
import ./pools { Buffer, FreeMemory, Spots }
import ./search
import ./squeeze { Squeezer }

// Why a pool's buffers got no targets.
pub type Trouble = too_small(needed: Int, free: Int) | no_placement

// `pool` is a position in the map's list of pools.
pub data FailedPool { pool: Size, trouble: Trouble }

pub type NoRoom { pub pools: List<FailedPool> }

// Returns the map with its pooled ranges placed. Some tasks may not fit even so.
pub fn place(map: MemoryMap, steps: Int) -> MemoryMap {
  claim if succeeds { pool_check.is_placed(map, result) }

  pool_check.accept(map, choose(map, steps))
}

// The same, or none if it fails.
pub fn placement(map: MemoryMap, steps: Int) -> MemoryMap? {
  claim if result is some(placed) { pool_check.is_placed(map, placed) }

  place(map, steps) catch _ { none }
}

// Targets, and how the tasks do with them.
data Choice { targets: Targets, misfits: List<Size>, windows: Int }

type Packer {
  map: read MemoryMap,
  steps: Int,
  buffers: List<Buffer>,
  free: List<FreeMemory>,  // for each pool, with no buffer in it
  best: Choice? = none,
}

fn choose(map: MemoryMap, steps: Int) -> Targets {
  buffers = pools.buffers_in(map)
  if buffers.is_empty() { return Targets() }

  var packer = Packer { map, steps, buffers, free: pools.free_memory(map) }
  spots = packer.by_hand(takes_rounded_size: false)
  packer.consider(spots)
  roomier = packer.by_hand(takes_rounded_size: true)
  if roomier != spots { packer.consider(roomier) }
  if packer.best is none { packer.consider(packer.squeezed_in(spots)) }
  packer.fit_more_tasks()
  best = packer.best else panic("every buffer has had a spot")
  best.targets
}

// This is the way that README.md describes, which the planner promises to match.
fn Packer.by_hand(self, takes_rounded_size: Bool) -> Spots {
  var free = copy @free, spots = Spots.filled(@buffers.size, none)
  for index in @every_buffer().sorted_by(index => -@buffers[index].size) {
    buffer = @buffers[index]
    level = max((buffer.size - 1).bit_width(), @map.smallest)
    size = if takes_rounded_size { 1 << level } else { buffer.size }
    spot = free[buffer.pool].lowest(size, buffer.ranges[0].start, level) else continue
    free[buffer.pool].occupy(spot, size)
    spots[index] = spot
  }

  spots
}

// Keeps the spots if there's one for every buffer, and more tasks fit than did before, or as many
// with fewer windows.
fn Packer.consider(edit self, spots: Spots) {
  targets = pools.targets_at(@buffers, spots) else return
  placed = pool_check.with_targets(@map, targets)
  var choice = Choice { targets, misfits: [], windows: 0 }
  for index, task in placed.tasks {
    var budget = Budget(@steps)
    windows = search.fewest_windows(
      placed.ranges_of(task),
      placed.smallest,
      window_count,
      edit budget,
    ) catch _ {
      choice.misfits.push(index)
      continue
    }

    choice.windows += windows.size
  }

  if @best is some(best) and best.cost() <= choice.cost() { return }
  @best = choice
}

fn Choice.cost(self) -> (Int, Int) { (@misfits.size, @windows) }

// Places each pool anew that has a buffer with no spot, whatever that does to the tasks.
fn Packer.squeezed_in(self, take spots: Spots) -> Spots {
  var troubles = @troubles(spots)
  indexes = @every_buffer().filter(index => troubles[@buffers[index].pool] == :no_placement)
  buffers = indexes.map(index => @buffers[index])
  var squeezer = Squeezer(@map, buffers, @free, @steps), squeezed = spots
  for position, spot in squeezer.any_spots() { squeezed[indexes[position]] = spot }

  var failed = List<FailedPool>()
  for pool, found in @troubles(squeezed) {
    if found is some(trouble) { failed.push(FailedPool { pool, trouble }) }
  }

  if not failed.is_empty() { fail NoRoom { pools: failed } }
  squeezed
}

// Returns what's wrong with each pool, if anything is.
fn Packer.troubles(self, spots: Spots) -> List<Trouble?> {
  var troubles = List<Trouble?>.filled(@free.size, none)
  for index, buffer in @buffers {
    if spots[index] is none { troubles[buffer.pool] = :no_placement }
  }

  for pool, needed in pools.bytes_needed(@map, @buffers) {
    free = @free[pool].bytes()
    if needed > free { troubles[pool] = :too_small(needed, free) }
  }

  troubles
}

fn Packer.fit_more_tasks(edit self) {
  misfits = @best?.misfits.size else panic("every buffer has had a spot")
  if misfits == 0 { return }
  var squeezer = Squeezer(@map, @buffers, @free, @steps)
  spots = squeezer.spots_for_more_than(@map.tasks.size - misfits, @map.tasks.size) else return
  @consider(spots)
}

fn Packer.every_buffer(self) -> List<Size> { List.filled_by(@buffers.size, index => index) }
