// Says whether tasks could fit while only some of their buffers have spots.
//
// A buffer's target only matters for how large a window it allows, unless it happens to move two
// ranges by the same amount. That can only save windows, and isn't counted on here.
import ./board { Level, window_count }
import ./budget { Budget, OutOfSteps }
import ./layout { Obstacle, Offsets }
import ./memory_map { MemoryMap, Range }
import ./pools { Buffer, FreeMemory }
import ./search { TooManyWindows }

// One of a buffer's ranges, and the level of the largest window that it could both have and use.
data Member { buffer: Size, line: Int, start: Int, best_level: Int }

pub type Needs {
  map: read MemoryMap,
  members: List<List<Member>>,            // for each task
  pub readonly users: List<List<Size>>,   // for each buffer, the tasks that have a range of it
  pub readonly best_levels: List<Int>,    // for each buffer, the highest of its members'
  known: Map<(Size, Int), Bool> = Map(),  // by task, and its members' levels
}

pub fn Needs.new(map: MemoryMap, buffers: [Buffer], free: [FreeMemory]) -> Needs {
  var by_line = Map<Int, Member>(), best_levels = List.filled(buffers.size, Int(map.smallest))
  for index, buffer in buffers {
    for range in buffer.ranges {
      available = buffer.best_level(range, free[buffer.pool], map.smallest)
      best_level = min(available, max(covering_level(range), map.smallest))
      by_line[range.line] = Member {
        buffer: index,
        line: range.line,
        start: range.start,
        best_level,
      }

      best_levels[index] = max(best_levels[index], best_level)
    }
  }

  shared = map.shared.filter_map(range => by_line.get(range.line))
  members = map.tasks.map(task => shared + task.ranges.filter_map(range => by_line.get(range.line)))
  var users = List.filled(buffers.size, List<Size>())
  for task, own in members {
    for member in own {
      if users[member.buffer].last() != task { users[member.buffer].push(task) }
    }
  }

  Needs { map, members, users, best_levels }
}

// The level of the smallest window that holds the whole range. A larger one can do no more for it.
fn covering_level(range: Range) -> Int { (range.start ^ (range.end - 1)).bit_width() }

// Whether the task fits if each buffer that has no spot yet gets the best that it could.
pub fn Needs.fits(edit self, task: Size, spots: [Int?], edit budget: Budget) -> Bool {
  members = @members[task]
  if members.size > window_count { return false }

  budget.spend(members.size + 1)
  var levels = 0
  for member in members { levels = (levels << 6) | member.level(spots) }
  if @known.get((task, levels)) is some(fits) { return fits }

  var offsets = Offsets()
  for member in members {
    layout.assume(edit offsets, member.line, member.level(spots))
  }

  fits = has_windows(@map.ranges_of(@map.tasks[task]), offsets, @map.smallest, edit budget)
  @known[(task, levels)] = fits
  fits
}

fn Member.level(self, spots: [Int?]) -> Int {
  spot = spots[@buffer] else return @best_level
  min((spot - @start).trailing_zeros(), @best_level)
}

// Whether the ranges fit if some of them are moved by `offsets`.
pub fn has_windows(
  ranges: [Range],
  offsets: Offsets,
  smallest: Level,
  edit budget: Budget,
) -> Bool {
  budget.spend(ranges.size)
  _ = search.count_windows(ranges, offsets, smallest, window_count, edit budget) catch failure {
    match failure {
      Obstacle(_) | TooManyWindows(_) => return false
      OutOfSteps(out) => fail out
    }
  }

  true
}
