// Says whether tasks could fit while only some of their buffers have spots.
//
// A buffer's target only matters for how large a window it allows, unless it happens to move it by
// the same amount as another. That can only save windows, and isn't counted on here.
import ../board { Level, window_count }
import ../budget { Budget }
import ../layout { Offsets }
import ../memory_map { MemoryMap, Range }
import ../pools { Buffer, FreeMemory, Piece }
import ../search { Block }

// The ranges that a task has of one buffer, and that are moved by the same amount. `best_level` is
// that of the largest window that they could both have and use.
data Member { buffer: Size, anchor: Int, lines: List<Int>, best_level: Int }

// Some of a task's ranges, whose windows can be counted alone. One buffer's alignment then only has
// to be tried once, and not with each of the others'.
type Part {
  ranges: List<Range>,
  members: List<Member>,
  known: Map<Int, Int> = Map(),  // how many windows it takes, by its members' levels
}

pub type Needs {
  map: read MemoryMap,
  members: List<List<Member>>,            // for each task
  pub readonly users: List<List<Size>>,   // for each buffer, the tasks that have a range of it
  pub readonly best_levels: List<Int>,    // for each buffer, the highest of its members'
  known: Map<(Size, Int), Bool> = Map(),  // by task, and its members' levels
  parts: Map<Size, List<Part>> = Map(),   // for each task that's been asked about
}

pub fn Needs.new(map: MemoryMap, buffers: [Buffer], free: [FreeMemory]) -> Needs {
  var by_line = Map<Int, (Size, Piece)>()
  for index, buffer in buffers {
    for piece in buffer.pieces { by_line[piece.range.line] = (index, piece) }
  }

  members = map.tasks.map(task => {
    own = map.ranges_of(task).filter_map(range => by_line.get(range.line))
    own.group_by(((index, piece)) => (index, piece.anchor())).values().map(group => {
      (index, pieces) = (group[0].0, group.map(((_, piece)) => piece))
      available = buffers[index].best_level(pieces[0], free[buffers[index].pool], map.smallest)
      (start, end) = (pieces[0].range.start, pieces[pieces.size - 1].range.end)
      Member {
        buffer: index,
        anchor: pieces[0].anchor(),
        lines: pieces.map(piece => piece.range.line),
        best_level: min(available, layout.covering_level(start, end, map.smallest)),
      }
    })
  })

  var users = List.filled(buffers.size, List<Size>())
  var best_levels = List.filled(buffers.size, Int(map.smallest))
  for task, own in members {
    for member in own {
      if users[member.buffer].last() != task { users[member.buffer].push(task) }
      best_levels[member.buffer] = max(best_levels[member.buffer], member.best_level)
    }
  }

  Needs { map, members, users, best_levels }
}

// Whether the task fits if each buffer that has no spot yet gets the best that it could.
pub fn Needs.fits(edit self, task: Size, spots: [Int?], edit budget: Budget) -> Bool {
  members = @members[task]
  if members.size > window_count { return false }

  budget.spend(members.size + 1)
  levels = levels_of(members, spots)
  if @known.get((task, levels)) is some(fits) { return fits }

  if not @parts.has(task) {
    ranges = @map.ranges_of(@map.tasks[task])
    budget.spend(ranges.size)
    @parts[task] = parts_of(ranges, members, @map.smallest)
  }

  var windows = 0
  for edit part in @parts[task] {
    if windows <= window_count { windows += part.windows(spots, @map.smallest, edit budget) }
  }

  @known[(task, levels)] = windows <= window_count
  windows <= window_count
}

fn parts_of(ranges: [Range], members: [Member], smallest: Level) -> List<Part> {
  var offsets = Offsets()
  for member in members { layout.assume(edit offsets, member.lines, smallest) }
  layout.independent_groups(ranges, offsets, smallest).map(group => {
    lines = Set.of(group.map(range => range.line))
    Part {
      ranges: group,
      members: members.filter(member => member.lines.any(line => lines.has(line))),
    }
  })
}

// Returns one more than the board has if it takes more, or no number would do.
fn Part.windows(edit self, spots: [Int?], smallest: Level, edit budget: Budget) -> Int {
  levels = levels_of(@members, spots)
  if @known.get(levels) is some(windows) { return windows }

  var offsets = Offsets()
  for member in @members {
    layout.assume(edit offsets, member.lines, member.level(spots))
  }

  budget.spend(@ranges.size)
  top = Block.around(@ranges, smallest)
  windows = search.count_windows(@ranges, offsets, smallest, window_count, edit budget, top)
    else window_count + 1
  @known[levels] = windows
  windows
}

// Packs the levels of up to ten members into one number.
fn levels_of(members: [Member], spots: [Int?]) -> Int {
  var levels = 0
  for member in members { levels = (levels << 6) | member.level(spots) }
  levels
}

fn Member.level(self, spots: [Int?]) -> Int {
  spot = spots[@buffer] else return @best_level
  min((spot - @anchor).trailing_zeros(), @best_level)
}
