// Decides whether targets may be given to a map's pooled ranges. It knows nothing of how they were
// chosen.
import ./board { Address }
import ./memory_map { MemoryMap, Range, Task }

// A target for each pooled range, by the number of its line.
pub type Targets = Map<Int, Address>

// Why targets were refused, which would be a bug in the search for them.
pub type Fault =
  | outside_pool(line: Int)
  | shares_memory(line: Int, other_line: Int)
  | splits_buffer(line: Int, other_line: Int)

// Returns the map with the targets written in.
pub fn accept(map: MemoryMap, targets: Targets) -> MemoryMap {
  claim if succeeds { is_placed(map, result) }

  placed = with_targets(map, targets)
  verify(placed)
  placed
}

pub fn with_targets(map: MemoryMap, targets: Targets) -> MemoryMap {
  claim only_targets_differ(map, result)

  MemoryMap {
    ..map,
    shared: map.shared.map(range => with_target(range, targets)),
    tasks: map.tasks.map(task => Task {
      ..task,
      ranges: task.ranges.map(range => with_target(range, targets)),
    }),
  }
}

fn with_target(range: Range, targets: Targets) -> Range {
  if range.pooled is none { range } else { Range { ..range, target: targets[range.line] } }
}

fn verify(placed: MemoryMap) {
  claim if succeeds { is_sound(placed) }

  pooled_ranges = placed.pooled_ranges()
  if pooled_ranges.is_empty() { return }
  ranges = placed.all_ranges()
  for index, range in pooled_ranges {
    invariant every done in pooled_ranges[..index] { is_sound_for(placed, done) }

    verify_inside(placed, range)
    for other in ranges { verify_pair(range, other) }
  }
}

fn verify_inside(placed: MemoryMap, range: Range) {
  claim if succeeds { is_in_its_pool(placed, range) }

  pooled = range.pooled else return
  is_inside = placed.pools.any(pool => {
    pool.start <= range.target
      and range.target + range.size() <= pool.end
      and pool.name == pooled.pool
  })

  if not is_inside { fail Fault.outside_pool(range.line) }
}

fn verify_pair(range: Range, other: Range) {
  claim if succeeds { get_along(range, other) }

  if other.line == range.line { return }
  if range.shares_buffer_with(other) {
    if range.target != other.target { fail Fault.splits_buffer(range.line, other.line) }
  } else if range.target < other.target + other.size()
      and other.target < range.target + range.size() {
    fail Fault.shares_memory(range.line, other.line)
  }
}

// The rest of this file is what the claims mean.

pub spec fn is_placed(map: MemoryMap, placed: MemoryMap) -> Bool {
  only_targets_differ(map, placed) and is_sound(placed)
}

// All is as it was, apart from the targets of pooled ranges.
pub spec fn only_targets_differ(map: MemoryMap, placed: MemoryMap) -> Bool {
  placed.smallest == map.smallest
    and placed.switches == map.switches
    and placed.pools == map.pools
    and are_kept(map.shared, placed.shared)
    and placed.tasks.size == map.tasks.size
    and every index, task in map.tasks {
      placed.tasks[index].name == task.name and are_kept(task.ranges, placed.tasks[index].ranges)
    }
}

spec fn are_kept(ranges: [Range], placed: [Range]) -> Bool {
  placed.size == ranges.size and every index, range in ranges { is_kept(range, placed[index]) }
}

spec fn is_kept(range: Range, placed: Range) -> Bool {
  (placed.name, placed.line, placed.start, placed.end)
      == (range.name, range.line, range.start, range.end)
    and placed.permissions == range.permissions
    and placed.pooled == range.pooled
    and (range.pooled is not none or placed.target == range.target)
}

pub spec fn is_sound(placed: MemoryMap) -> Bool {
  every range in placed.all_ranges() { range.pooled is none or is_sound_for(placed, range) }
}

spec fn is_sound_for(placed: MemoryMap, range: Range) -> Bool {
  is_in_its_pool(placed, range) and every other in placed.all_ranges() { get_along(range, other) }
}

spec fn is_in_its_pool(placed: MemoryMap, range: Range) -> Bool {
  pooled = range.pooled else return true
  any pool in placed.pools {
    pool.name == pooled.pool and every byte in 0..board.address_limit {
      not reaches(range, byte) or pool.start <= byte < pool.end
    }
  }
}

// Two ranges of one named buffer have the same target, and any other two have no byte in common.
spec fn get_along(range: Range, other: Range) -> Bool {
  if other.line == range.line { return true }
  if are_one_buffer(range, other) { return range.target == other.target }
  every byte in 0..board.address_limit { not (reaches(range, byte) and reaches(other, byte)) }
}

pub spec fn are_one_buffer(a: Range, b: Range) -> Bool {
  a.pooled?.buffer is some(name) and b.pooled?.buffer is some(other) and name == other
}

pub spec fn reaches(range: Range, byte: Int) -> Bool {
  range.target <= byte < range.target + (range.end - range.start)
}
