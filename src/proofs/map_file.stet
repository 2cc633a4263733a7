// What a Reader holds once it has read the first `count` lines.
part of map_file

spec fn Reader.has_read(self, lines: [Str], count: Int) -> Bool {
  0 <= count <= lines.size
    and @has_tasks(lines, count)
    and @has_ranges(lines, count)
    and @has_switches(lines, count)
    and @has_smallest(lines, count)
    and map_format.gives_pools(lines, count, @pools)
}

spec fn Reader.has_tasks(self, lines: [Str], count: Int) -> Bool {
  names = task_names(lines, count)
  @tasks.size == names.size
    and (every position, task in @tasks {
      task.name == names[position] and @task_positions.get(task.name) == position
    })
    and every name, position in @task_positions {
      position < @tasks.size and @tasks[position].name == name
    }
}

spec fn Reader.has_ranges(self, lines: [Str], count: Int) -> Bool {
  section = match @section {
    :nowhere => map_format.no_section
    :shared_ranges => map_format.shared_section
    :task(position) => position
  }

  section == map_format.section_after(lines, count)
    and section < @tasks.size
    and range_lines(lines, count, map_format.no_section).size == 0
    and are_read_from(lines, range_lines(lines, count, map_format.shared_section), @shared)
    and every position, task in @tasks {
      are_read_from(lines, range_lines(lines, count, position), task.ranges)
    }
}

spec fn Reader.has_switches(self, lines: [Str], count: Int) -> Bool {
  require 0 <= count <= lines.size

  (every named in @switches {
    1 <= named.line <= count
      and kind_of(lines[named.line - 1]) is :switch
      and word_at(lines[named.line - 1], 1) == named.from
      and word_at(lines[named.line - 1], 3) == named.to
  })
    and every index in 0..count {
      kind_of(lines[index]) is not :switch or any named in @switches { named.line == index + 1 }
    }
}

spec fn Reader.has_smallest(self, lines: [Str], count: Int) -> Bool {
  require 0 <= count <= lines.size

  (@smallest is none) == (every index in 0..count { kind_of(lines[index]) is not :smallest })
    and every index in 0..count {
      kind_of(lines[index]) is not :smallest
        or (@smallest is some(level) and spells_number(word_at(lines[index], 1), 1 << level))
    }
}

spec fn Reader.resolves(self, named: NamedSwitch, switch: Switch) -> Bool {
  @task_positions.get(named.to) == switch.to and match switch.from {
    some(from) => @task_positions.get(named.from) == from
    none => named.from == "*"
  }
}

spec fn Reader.resolves_to(self, switches: [Switch]) -> Bool {
  if @switches.is_empty() { return has_every_pair(switches, @tasks.size) }
  (every named in @switches {
    any switch in switches { @resolves(named, switch) }
  })
    and every switch in switches {
      any named in @switches { @resolves(named, switch) }
    }
}

proof fn switches_are_given(reader: Reader, lines: [Str], map: MemoryMap) {
  require reader.has_tasks(lines, lines.size), reader.has_switches(lines, lines.size)
  require map.tasks == reader.tasks, reader.resolves_to(map.switches)
  claim map_format.gives_switches(lines, map)

  prove every named in reader.switches {
    every switch in map.switches {
      if reader.resolves(named, switch) {
        map_format.spells_switch(lines[named.line - 1], map, switch)
      }
    }
  }

  if not reader.switches.is_empty() { prove kind_of(lines[reader.switches[0].line - 1]) is :switch }
}

// The line's pool is added, and has a name of its own.
spec fn adds_pool(before: [Pool], line: [u8], number: Int, after: [Pool]) -> Bool {
  after.size == before.size + 1
    and after[..before.size] == before
    and after[before.size].line == number
    and map_format.spells_pool(line, after[before.size])
    and every other in before { other.name != after[before.size].name }
}

proof fn pools_are_given(lines: [Str], index: Int, before: [Pool], after: [Pool]) {
  require 0 <= index < lines.size, map_format.gives_pools(lines, index, before)
  require if kind_of(lines[index]) is :pool {
    adds_pool(before, lines[index], index + 1, after)
  } else {
    after == before
  }

  claim map_format.gives_pools(lines, index + 1, after)
}
