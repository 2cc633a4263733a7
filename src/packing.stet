// Chooses a target for each pooled range, so that every task fits if it can.
import ./board { window_count }
import ./budget { Effort, OutOfSteps, Searched, with_steps }
import ./joining { Seam }
import ./memory_map { MemoryMap }
import ./plan
import ./pool_check { Targets }
import ./pools { Buffer, FreeMemory, Spots }
import ./search
import ./shares
import ./small_pool
import ./squeeze { Squeezer }

// Why a pool's buffers got no targets.
pub type Trouble = too_small(needed: Int, free: Int) | no_placement

// `pool` is a position in the map's list of pools.
pub data FailedPool { pool: Size, trouble: Trouble }

// Some tasks may not fit even once it's placed. The targets still have to pass `pool_check`.
pub type Outcome = placed(Choice) | no_room(List<FailedPool>)

// The tasks that don't fit, or none if a pool fails.
pub fn Outcome.misfits(self) -> List<Size>? {
  :placed(choice) = self else return none
  choice.misfits
}

// What it costs to place a range and set up its task's search, in that search's steps.
const steps_per_range = 400

// Targets, and how the tasks do with them.
pub data Choice { targets: Targets, misfits: List<Size>, windows: Int }

type Packer {
  map: read MemoryMap,
  steps: Int,
  buffers: List<Buffer>,
  free: List<FreeMemory>,  // for each pool, with no buffer in it
  best: Choice? = none,
  effort: Effort = Effort(),
  has_retried: Bool = false,  // whether the search for more tasks came to random retries
}

pub fn place(map: MemoryMap, steps: Int) -> Searched<Outcome> {
  buffers = pools.buffers_in(map)
  var packer = Packer { map, steps, buffers, free: pools.free_memory(map) }
  failed = packer.run()

  // A plan from random retries is luck, and mustn't hide one with fewer windows.
  if failed.is_empty() and (packer.has_misfits() or packer.has_retried) { packer.try_joining() }
  answer: Outcome = if packer.best is some(best) { :placed(best) } else { :no_room(failed) }
  Searched { answer, effort: packer.effort }
}

// Returns the pools that fail. If there are none, it leaves a best choice.
fn Packer.run(edit self) -> List<FailedPool> {
  spots = @by_hand(takes_rounded_size: false)
  @consider(spots)
  roomier = @by_hand(takes_rounded_size: true)
  if roomier != spots { @consider(roomier) }
  if @best is none {
    squeezed = @squeezed_in(spots)
    @consider(squeezed)
    if @best is none { return @failed_pools(squeezed) }
  }

  @fit_more_tasks()
  []
}

// This is the way that README.md describes, which the planner promises to match.
fn Packer.by_hand(self, takes_rounded_size: Bool) -> Spots {
  var free = copy @free, spots = Spots.filled(@buffers.size, none)
  for index in @every_buffer().sorted_by(index => -@buffers[index].size) {
    buffer = @buffers[index]
    level = max((buffer.size - 1).bit_width(), @map.smallest)
    size = if takes_rounded_size { 1 << level } else { buffer.size }
    spot = free[buffer.pool].lowest(size, buffer.anchor(), level) else continue
    free[buffer.pool].occupy(spot, size)
    spots[index] = spot
  }

  spots
}

fn Packer.consider(edit self, spots: Spots) {
  targets = pools.targets_at(@buffers, spots) else return
  placed = pool_check.with_targets(@map, targets)
  var choice = Choice { targets, misfits: [], windows: 0 }
  for index, task in placed.tasks {
    ranges = placed.ranges_of(task)
    @effort.charge(steps_per_range * ranges.size)
    windows = @effort.count(with_steps(@steps, budget => {
      search.count_windows(
        ranges,
        Map(),
        placed.smallest,
        window_count,
        edit budget,
      ) catch OutOfSteps(_) {
        none
      }
    }))

    if windows is some(count) { choice.windows += count } else { choice.misfits.push(index) }
  }

  @keep_if_better(choice)
}

// It's better if more tasks fit than did before, or as many with fewer windows.
fn Packer.keep_if_better(edit self, take choice: Choice) {
  if @best is some(best) and best.cost() <= choice.cost() { return }
  @best = choice
}

fn Packer.has_misfits(self) -> Bool { @best?.misfits.size != 0 }

fn Choice.cost(self) -> (Int, Int) { (@misfits.size, @windows) }

// Places each pool anew that has the bytes but not the spots, whatever that does to the tasks.
fn Packer.squeezed_in(edit self, spots: Spots) -> Spots {
  by_pool = @every_buffer().group_by(index => @buffers[index].pool)
  var settled = copy spots, stuck = Set<Size>(), undecided = Set<Size>(), is_hopeless = false
  for failed in @failed_pools(spots) {
    if failed.trouble is :too_small(_, _) {
      is_hopeless = true
      continue
    }

    stuck.add(failed.pool)
    match @settle(by_pool[failed.pool], edit settled) {
      :placed => {}
      :impossible => is_hopeless = true
      :undecided => undecided.add(failed.pool)
    }
  }

  // The squeezer's spots tend to be better aligned, which is of no use if a pool fails anyway.
  squeezed = @squeeze(if is_hopeless { undecided } else { stuck }, settled)
  unplaced = Set.of(@failed_pools(squeezed).map(failed => failed.pool))
  List.filled_by(@buffers.size, index => {
    if unplaced.has(@buffers[index].pool) { settled[index] } else { squeezed[index] }
  })
}

type Settlement = placed | impossible | undecided

// Gives spots to all of a pool's buffers, if they're few and can be placed. Each pool gets its own
// steps for this, so that no other can make it fail.
fn Packer.settle(edit self, indexes: [Size], edit spots: Spots) -> Settlement {
  if indexes.size > small_pool.most_buffers { return :undecided }
  buffers = indexes.map(index => @buffers[index])
  @effort.count(with_steps(@steps, budget => {
    found = small_pool.spots(
      buffers,
      @free[buffers[0].pool],
      @map.smallest,
      edit budget,
    ) catch OutOfSteps(_) {
      return Settlement.undecided
    }

    for position, start in found else [] { spots[indexes[position]] = start }
    if found is none { Settlement.impossible } else { Settlement.placed }
  }))
}

// Returns the spots, with those in these pools as the squeezer would have them.
fn Packer.squeeze(edit self, in_pools: Set<Size>, take spots: Spots) -> Spots {
  if in_pools.is_empty() { return spots }
  indexes = @every_buffer().filter(index => in_pools.has(@buffers[index].pool))
  buffers = indexes.map(index => @buffers[index])
  var squeezer = Squeezer(@map, buffers, @free)
  found = @effort.count(with_steps(@steps, budget => squeezer.any_spots(edit budget)))
  for position, spot in found { spots[indexes[position]] = spot }
  spots
}

fn Packer.failed_pools(self, spots: Spots) -> List<FailedPool> {
  var is_stuck = List.filled(@free.size, false)
  for index, buffer in @buffers {
    if spots[index] is none { is_stuck[buffer.pool] = true }
  }

  var failed = List<FailedPool>()
  for pool, needed in pools.bytes_needed(@map, @buffers) {
    free = @free[pool].bytes()
    if needed > free {
      failed.push(FailedPool { pool, trouble: :too_small(needed, free) })
    } else if is_stuck[pool] {
      failed.push(FailedPool { pool, trouble: :no_placement })
    }
  }

  failed
}

fn Packer.fit_more_tasks(edit self) {
  misfits = @best?.misfits.size else panic("every buffer has had a spot")
  if misfits == 0 { return }
  var squeezer = Squeezer(@map, @buffers, @free)
  spots = @effort.count(with_steps(@steps, budget => {
    squeezer.spots_for_more_than(@map.tasks.size - misfits, @map.tasks.size, edit budget)
  }))

  @has_retried = squeezer.has_retried
  if spots is some(better) { @consider(better) }
}

// A longer run takes fewer windows, but is harder to find room for. So the local seams are tried by
// themselves, with and without those of named buffers, before all of them are.
fn Packer.try_joining(edit self) {
  seams = joining.seams_in(@map, @buffers)
  local = seams.filter(seam => seam.is_local)
  unnamed = local.filter(seam => not @is_named(seam.lower) and not @is_named(seam.upper))
  @try_seams(local)
  if unnamed != local { @try_seams(unnamed) }
  if seams != local and @has_misfits() { @try_seams(seams) }
  if unnamed != local and @has_misfits() { @try_cuts(local) }
}

// Leaving named buffers out of a run may happen to cut it at the right place. One more name would
// move the cuts, and mustn't cost the plan. So this tries every way to cut, whatever the names are.
fn Packer.try_cuts(edit self, seams: [Seam]) {
  for task in @map.tasks {
    if @effort.note(plan.never_fit(@map.ranges_of(task), @map.smallest, @steps)) { return }
  }

  (ragged, optional) =
    (seams.filter(seam => seam.is_ragged), seams.filter(seam => not seam.is_ragged))
  last_step = @effort.steps + shares.for_cuts(@steps)
  for turn in 0..1 << min(optional.size, 62) {
    if not @has_misfits() or @effort.stops_at(last_step) { return }

    // An odd factor shuffles the turns, so that the first few already vary every seam.
    bits = u64(turn) *% 0x9e37_79b9_7f4a_7c15
    var kept = copy ragged
    for index, seam in optional {
      if (bits >> (index % 64)) & 1 == 1 { kept.push(seam) }
    }

    if kept.size < seams.size { @try_seams(kept) }
  }
}

fn Packer.is_named(self, buffer: Size) -> Bool {
  @buffers[buffer].pieces[0].range.pooled?.buffer is not none
}

fn Packer.try_seams(edit self, seams: [Seam]) {
  if seams.is_empty() { return }
  var packer = Packer {
    map: @map,
    steps: @steps,
    buffers: joining.joined(@buffers, seams),
    free: @free,
    effort: @effort,
  }

  _ = packer.run()
  @effort = packer.effort
  @effort.charge(steps_per_range * @buffers.size)
  if take packer.best is some(choice) { @keep_if_better(choice) }
}

fn Packer.every_buffer(self) -> List<Size> { List.filled_by(@buffers.size, index => index) }
