// Chooses a target for each pooled range, so that every task fits if it can.
//
// This file has the order of the tries, and the modules in packing/ make them. `try_spots` first
// places each buffer by itself. If that isn't good enough, `try_joining` calls it again with
// buffers that touch made into one. Where two tries do equally well, the earlier wins.
import ./budget { Effort, Searched, with_steps }
import ./joining { Cuts, Seam }
import ./memory_map { MemoryMap }
import ./packing/by_hand
import ./packing/choice { Choice, steps_per_range }
import ./packing/full_pools
import ./packing/squeeze
import ./plan
import ./pools { FailedPool, Load, Spots }
import ./shares

// Some tasks may not fit even once it's placed. The targets still have to pass `pool_check`.
pub type Outcome = placed(Choice) | no_room(List<FailedPool>)

// The tasks that don't fit, or none if a pool fails.
pub fn Outcome.misfits(self) -> List<Size>? {
  :placed(best) = self else return none
  best.misfits
}

pub fn place(map: MemoryMap, steps: Int) -> Searched<Outcome> {
  (buffers, free) = (pools.buffers_in(map), pools.free_memory(map))
  load = Load { map, buffers, free }
  var effort = Effort()
  var answer = try_spots(load, steps, edit effort)
  if edit answer is :placed(best) and (best.has_misfits() or best.is_lucky) {
    try_joining(load, edit best, steps, edit effort)
  }

  Searched { answer, effort }
}

// The way by hand comes first, and if that leaves a buffer out, any spots at all. Then, if a task
// doesn't fit, spots with which more do.
fn try_spots(load: Load, steps: Int, edit effort: Effort) -> Outcome {
  snug = by_hand.spots(load, :own_size)
  var best = try_by_hand(load, snug, steps, edit effort) else {
    spots = full_pools.refill(load, snug, steps, edit effort)
    Choice.of(load, spots, steps, edit effort) else return :no_room(load.failed_pools(spots))
  }

  if best.has_misfits() { try_for_more_tasks(load, edit best, steps, edit effort) }
  :placed(best)
}

// Returns the better of the two footprints, or none if each leaves a buffer out.
fn try_by_hand(load: Load, snug: Spots, steps: Int, edit effort: Effort) -> Choice? {
  roomy = by_hand.spots(load, :rounded_size)
  var best =
    Choice.of(load, snug, steps, edit effort) else return Choice.of(load, roomy, steps, edit effort)

  if roomy != snug and Choice.of(load, roomy, steps, edit effort) is some(other) {
    best.keep_better(other)
  }

  best
}

fn try_for_more_tasks(load: Load, edit best: Choice, steps: Int, edit effort: Effort) {
  count = load.map.tasks.size - best.misfits.size
  found = effort.count(with_steps(steps, budget => {
    squeeze.spots_for_more_than(load, count, edit budget)
  })) else return

  other = Choice.of(load, found.spots, steps, edit effort) else panic("every buffer has a spot")
  best.keep_better(Choice { ..other, is_lucky: found.is_lucky })
}

// A longer run takes fewer windows, but is harder to find room for. So the local seams are tried by
// themselves, with and without those of named buffers, before all of them are.
fn try_joining(load: Load, edit best: Choice, steps: Int, edit effort: Effort) {
  seams = joining.seams_in(load.map, load.buffers)
  local = seams.filter(seam => seam.is_local)
  unnamed = local.filter(seam => not seam.is_named)
  try_seams(load, local, edit best, steps, edit effort)
  if unnamed != local { try_seams(load, unnamed, edit best, steps, edit effort) }
  if seams != local and best.has_misfits() { try_seams(load, seams, edit best, steps, edit effort) }
  if unnamed != local and best.has_misfits() {
    try_cuts(load, local, edit best, steps, edit effort)
  }
}

// Leaving named buffers out of a run may happen to cut it at the right place. One more name would
// move the cuts, and shouldn't cost the plan. So this tries every way to cut, whatever the names
// are.
fn try_cuts(load: Load, seams: [Seam], edit best: Choice, steps: Int, edit effort: Effort) {
  for task in load.map.tasks {
    if effort.note(plan.never_fit(load.map.ranges_of(task), load.map.smallest, steps)) { return }
  }

  cuts = Cuts(seams)
  last_step = effort.steps + shares.for_cuts(steps)
  for turn in 0..cuts.count() {
    if not best.has_misfits() or effort.stops_at(last_step) { return }
    kept = cuts.seams_kept(turn)
    if kept.size < seams.size { try_seams(load, kept, edit best, steps, edit effort) }
  }
}

fn try_seams(load: Load, seams: [Seam], edit best: Choice, steps: Int, edit effort: Effort) {
  if seams.is_empty() { return }
  effort.charge(steps_per_range * load.buffers.size)
  buffers = joining.joined(load.buffers, seams)
  if take try_spots(Load { ..load, buffers }, steps, edit effort) is :placed(other) {
    best.keep_better(other)
  }
}
