// What a map's text means, as README.md describes it. This is only for claims, and calls none of
// the code that reads or writes a map.
import ./memory_map { MemoryMap, Pool, Range, Switch }
import ./notation { is_permissions, spells_number, spells_permissions }

// The map has all that the lines say, and nothing else.
pub spec fn describes(lines: [Str], map: MemoryMap) -> Bool {
  gives_tasks(lines, map)
    and gives_ranges(lines, map)
    and gives_switches(lines, map)
    and gives_smallest(lines, map)
    and gives_pools(lines, lines.size, map.pools)
}

// A line's words, without any comment.
pub spec fn words_of(line: [u8]) -> [[u8]] { line.cut('#').0.word_list() }

// A line that's none of the others has to be a range, so none is skipped for being unknown.
pub spec type Line = blank | smallest | shared | task | switch | pool | range

pub spec fn kind_of(line: [u8]) -> Line {
  words = words_of(line)
  if words.size == 0 { return :blank }
  if words.size == 1 and words[0] == "shared" { return :shared }
  if words.size == 2 and words[0] == "task" { return :task }
  if words.size == 2 and words[0] == "smallest-window" { return :smallest }
  if words.size == 4 and words[0] == "switch" and words[2] == "->" { return :switch }
  if words.size == 4 and words[0] == "pool" and not is_permissions(words[3]) { return :pool }
  :range
}

// The line's word at this position, or nothing if it has too few.
pub spec fn word_at(line: [u8], position: Int) -> [u8] {
  words = words_of(line)
  if 0 <= position < words.size { words[position] } else { [] }
}

// NAME START SIZE PERMISSIONS, and then where its memory is.
pub spec fn spells_range(line: [u8], range: Range) -> Bool {
  word_at(line, 0) == range.name
    and spells_number(word_at(line, 1), range.start)
    and spells_number(word_at(line, 2), range.end - range.start)
    and spells_permissions(word_at(line, 3), range.permissions)
    and spells_memory(line, range)
}

// It ends with nothing, -> TARGET, in POOL, or in POOL as BUFFER.
spec fn spells_memory(line: [u8], range: Range) -> Bool {
  count = words_of(line).size
  pooled = range.pooled else {
    if count == 4 { return range.target == range.start }
    return count == 6 and word_at(line, 4) == "->" and spells_number(word_at(line, 5), range.target)
  }

  range.target == range.start
    and word_at(line, 4) == "in"
    and word_at(line, 5) == pooled.pool
    and match pooled.buffer {
      some(buffer) => count == 8 and word_at(line, 6) == "as" and word_at(line, 7) == buffer
      none => count == 6
    }
}

// The names of the tasks that the first `count` lines begin.
pub spec fn task_names(lines: [Str], count: Int) -> [[u8]] {
  if count <= 0 or count > lines.size { return [] }
  earlier = task_names(lines, count - 1)
  if kind_of(lines[count - 1]) is :task {
    earlier + [word_at(lines[count - 1], 1)]
  } else {
    earlier
  }
}

spec fn gives_tasks(lines: [Str], map: MemoryMap) -> Bool {
  names = task_names(lines, lines.size)
  map.tasks.size == names.size
    and every position, task in map.tasks { task.name == names[position] }
    and every later in 0..names.size {
      every earlier in 0..later { names[earlier] != names[later] }
    }
}

// A section is a task's position in the map, or one of these.
pub const shared_section = -1
pub const no_section = -2

// The section that a range would belong to, if it came after the first `count` lines.
pub spec fn section_after(lines: [Str], count: Int) -> Int {
  claim result < task_names(lines, count).size

  if count <= 0 or count > lines.size { return no_section }
  match kind_of(lines[count - 1]) {
    :shared => shared_section
    :task => task_names(lines, count - 1).size
    else => section_after(lines, count - 1)
  }
}

// The numbers of the section's ranges' lines, among the first `count` lines.
pub spec fn range_lines(lines: [Str], count: Int, section: Int) -> [Int] {
  claim section < task_names(lines, count).size or result.size == 0

  if count <= 0 or count > lines.size { return [] }
  earlier = range_lines(lines, count - 1, section)
  is_own = kind_of(lines[count - 1]) is :range and section_after(lines, count - 1) == section
  if is_own { earlier + [count] } else { earlier }
}

// There's a range for each of the numbered lines, which is what that line spells.
pub spec fn are_read_from(lines: [Str], numbers: [Int], ranges: [Range]) -> Bool {
  ranges.size == numbers.size and every index, range in ranges {
    range.line == numbers[index]
      and 1 <= range.line <= lines.size
      and spells_range(lines[range.line - 1], range)
  }
}

spec fn gives_ranges(lines: [Str], map: MemoryMap) -> Bool {
  range_lines(lines, lines.size, no_section).size == 0
    and are_read_from(lines, range_lines(lines, lines.size, shared_section), map.shared)
    and every position, task in map.tasks {
      are_read_from(lines, range_lines(lines, lines.size, position), task.ranges)
    }
}

pub spec fn gives_switches(lines: [Str], map: MemoryMap) -> Bool {
  if every line in lines { kind_of(line) is not :switch } {
    return has_every_pair(map.switches, map.tasks.size)
  }

  (every line in lines {
    kind_of(line) is not :switch or any switch in map.switches { spells_switch(line, map, switch) }
  })
    and every switch in map.switches {
      any line in lines { spells_switch(line, map, switch) }
    }
}

pub spec fn has_every_pair(switches: [Switch], task_count: Int) -> Bool {
  every switch: Switch {
    switches.has(switch)
      == (switch.from is some(from) and from != switch.to and max(from, switch.to) < task_count)
  }
}

pub spec fn spells_switch(line: [u8], map: MemoryMap, switch: Switch) -> Bool {
  kind_of(line) is :switch
    and match switch.from {
      some(from) => from < map.tasks.size and word_at(line, 1) == map.tasks[from].name
      none => word_at(line, 1) == "*"
    }
    and switch.to < map.tasks.size
    and word_at(line, 3) == map.tasks[switch.to].name
}

spec fn gives_smallest(lines: [Str], map: MemoryMap) -> Bool {
  if every line in lines { kind_of(line) is not :smallest } { return 1 << map.smallest == 256 }
  every line in lines {
    kind_of(line) is not :smallest or spells_number(word_at(line, 1), 1 << map.smallest)
  }
}

// The numbers of the pools' lines, among the first `count` lines.
pub spec fn pool_lines(lines: [Str], count: Int) -> [Int] {
  if count <= 0 or count > lines.size { return [] }
  earlier = pool_lines(lines, count - 1)
  if kind_of(lines[count - 1]) is :pool { earlier + [count] } else { earlier }
}

// There's a pool for each of those lines, and no two have the same name.
pub spec fn gives_pools(lines: [Str], count: Int, pools: [Pool]) -> Bool {
  numbers = pool_lines(lines, count)
  pools.size == numbers.size
    and (every index, pool in pools {
      pool.line == numbers[index]
        and 1 <= pool.line <= lines.size
        and spells_pool(lines[pool.line - 1], pool)
    })
    and every later in 0..pools.size {
      every earlier in 0..later { pools[earlier].name != pools[later].name }
    }
}

pub spec fn spells_pool(line: [u8], pool: Pool) -> Bool {
  word_at(line, 1) == pool.name
    and spells_number(word_at(line, 2), pool.start)
    and spells_number(word_at(line, 3), pool.end - pool.start)
}
