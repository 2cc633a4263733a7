// Buffers that touch at their addresses can share windows if they touch in memory too. They have
// to, if they meet partway through a slice. So it's worth trying to place them as one.
import ./memory_map { MemoryMap, Range, Task }
import ./pool_check { Targets }

// Whether `next` begins where `range` ends, and one window could hold both.
pub fn are_joinable(range: Range, next: Range) -> Bool {
  range.end == next.start
    and range.permissions == next.permissions
    and range.pooled is some(pooled)
    and pooled.buffer is none
    and range.pooled == next.pooled
}

// Returns the map with each run of joinable ranges in a section made into one, or none if it has no
// such run.
pub fn joined(map: MemoryMap) -> MemoryMap? {
  fewer = MemoryMap {
    ..map,
    shared: join_runs(map.shared),
    tasks: map.tasks.map(task => Task { name: task.name, ranges: join_runs(task.ranges) }),
  }

  if fewer.pooled_ranges().size < map.pooled_ranges().size { fewer } else { none }
}

fn join_runs(ranges: [Range]) -> List<Range> {
  var runs = List<Range>()
  for range in ranges.sorted_by(range => range.start) {
    if runs.last() is some(run) and are_joinable(run, range) {
      runs[runs.size - 1].end = range.end
    } else {
      runs.push(range)
    }
  }

  runs
}

// Given targets for the joined map, adds those of the ranges that were joined to another.
pub fn spread(map: MemoryMap, edit targets: Targets) {
  spread_in(map.shared, edit targets)
  for task in map.tasks { spread_in(task.ranges, edit targets) }
}

fn spread_in(ranges: [Range], edit targets: Targets) {
  sorted = ranges.sorted_by(range => range.start)
  for index in 1..sorted.size {
    (range, next) = (sorted[index - 1], sorted[index])
    if are_joinable(range, next) { targets[next.line] = targets[range.line] + range.size() }
  }
}
