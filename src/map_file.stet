// Reads a memory map. README.md describes the format.
part proofs/map_file

import ./board { Level, address_limit }
import ./map_format { are_read_from, has_every_pair, kind_of, range_lines, task_names, word_at }
import ./memory_map { MemoryMap, Name, Pool, Pooled, Range, Switch, Task, are_in_order }
import ./notation { spells_number }

const default_smallest: Level = 8

pub type Problem =
  | unknown_line
  | return_in_comment
  | bad_name(Text)
  | bad_number(Text)
  | bad_permissions(Text)
  | bad_smallest_window
  | repeated_smallest_window
  | outside_section
  | empty_range
  | past_last_address
  | overlap(other: Range)
  | repeated_task(Text)
  | unknown_task(Text)
  | empty_pool
  | pool_past_last_address
  | pool_overlap(other: Pool)
  | repeated_pool(Text)
  | unknown_pool(Text)
  | guard_in_pool
  | buffer_in_two_pools(buffer: Text, pool: Text, line: Int)

pub fn Problem.message(self) -> Text {
  match self {
    :unknown_line => "expected NAME START SIZE PERMISSIONS [-> TARGET | in POOL [as BUFFER]], "
      + "shared, task NAME, pool NAME START SIZE, switch FROM -> TO or smallest-window SIZE"
    :return_in_comment => "a comment runs past a carriage return: end lines with LF or CR LF"
    :bad_name(word) => "'{word}' isn't a name: use letters, digits, _, - and ."
    :bad_number(word) => "'{word}' isn't a number such as 4096, 0x2000_0000 or 192K"
    :bad_permissions(word) => "'{word}' isn't permissions such as r-x or rw-"
    :bad_smallest_window => "the smallest window has to be a power of two from 8 to 4G"
    :repeated_smallest_window => "the smallest window was already given"
    :outside_section => "a range has to come after 'shared' or 'task NAME'"
    :empty_range => "a range can't be empty"
    :past_last_address => "the range or its target goes past 0xffffffff"
    :overlap(other) => "the range overlaps {other.name}, on line {other.line}"
    :repeated_task(name) => "there's already a task called {name}"
    :unknown_task(name) => "there's no task called '{name}'"
    :empty_pool => "a pool can't be empty"
    :pool_past_last_address => "the pool goes past 0xffffffff"
    :pool_overlap(other) => "the pool overlaps {other.name}, on line {other.line}"
    :repeated_pool(name) => "there's already a pool called {name}"
    :unknown_pool(name) => "there's no pool called '{name}'"
    :guard_in_pool => "a range with no permissions can't be placed in a pool"
    :buffer_in_two_pools(buffer, pool, line) => "{buffer} is already in {pool}, on line {line}"
  }
}

pub type MapError = on_line(Int, Problem) | no_tasks

pub fn MapError.message(self) -> Text {
  match self {
    :on_line(line, problem) => "line {line}: {problem.message()}"
    :no_tasks => "the map has no tasks"
  }
}

// Where the next range belongs.
type Section = nowhere | shared_ranges | task(Size)

// A switch may name a task that comes later in the file.
data NamedSwitch { line: Int, from: Text, to: Text }

type Reader {
  section: Section = :nowhere,
  smallest: Level? = none,
  shared: List<Range> = [],
  tasks: List<Task> = [],
  task_positions: Map<Text, Size> = Map(),
  switches: List<NamedSwitch> = [],
  pools: List<Pool> = [],
}

pub fn parse(text: Str) -> MemoryMap {
  claim if succeeds { map_format.describes(text.lines(), result) }
  claim if succeeds {
    every task in result.tasks { are_in_order(result.ranges_of(task)) }
  }

  lines = text.lines()
  reader = read_lines(lines)
  if reader.tasks.is_empty() { fail MapError.no_tasks }
  spec as_read = reader
  map = MemoryMap {
    smallest: reader.smallest else default_smallest,
    switches: reader.resolve_switches(),
    shared: reader.shared,
    tasks: reader.tasks,
    pools: reader.pools,
  }

  proof switches_are_given(as_read, lines, map)
  for task in map.tasks { refuse_overlaps(map.ranges_of(task)) }
  refuse_wrong_pools(map)
  map
}

fn read_lines(lines: [Str]) -> Reader {
  claim if succeeds { result.has_read(lines, lines.size) }

  var reader = Reader {}
  for index, line in lines {
    invariant reader.has_read(lines, index)

    // An editor may show what follows a lone CR as a line of its own, which a comment would
    // swallow.
    (code, comment) = line.cut('#')
    if comment is some(text) and text.trim_end().has('\r') {
      fail MapError.on_line(index + 1, :return_in_comment)
    }

    spec pools = reader.pools
    reader.read_line(index + 1, code.words().list()) catch problem {
      fail MapError.on_line(index + 1, problem)
    }

    prove if kind_of(line) is not :pool { reader.pools == pools }
    prove if kind_of(line) is :pool { reader.pools.size == pools.size + 1 }
    prove if kind_of(line) is :pool { reader.pools[pools.size].line == index + 1 }
    prove if kind_of(line) is :pool { map_format.spells_pool(line, reader.pools[pools.size]) }
    prove if kind_of(line) is :pool { adds_pool(pools, line, index + 1, reader.pools) }
    proof pools_are_given(lines, index, pools, reader.pools)
  }

  reader
}

fn Reader.read_line(edit self, line: Int, words: [Str]) {
  match words {
    [] => {}
    ["smallest-window", size] => @set_smallest(number(size))
    ["shared"] => @section = :shared_ranges
    ["task", name] => @start_task(valid_name(name))
    ["switch", from, "->", to] => @switches.push(NamedSwitch { line, from, to })
    ["pool", name, start, size] if notation.parse_permissions(size) is none => {
      @add_pool(parse_pool(line, name, start, size))
    }
    [name, start, size, permissions] => {
      @add_range(parse_range(line, name, start, size, permissions, target: start))
    }
    [name, start, size, permissions, "->", target] => {
      @add_range(parse_range(line, name, start, size, permissions, target))
    }
    [name, start, size, permissions, "in", pool] => {
      range = parse_range(line, name, start, size, permissions, target: start)
      @add_range(in_pool(range, Pooled { pool: valid_name(pool), buffer: none }))
    }
    [name, start, size, permissions, "in", pool, "as", buffer] => {
      range = parse_range(line, name, start, size, permissions, target: start)
      @add_range(in_pool(range, Pooled { pool: valid_name(pool), buffer: valid_name(buffer) }))
    }
    else => fail Problem.unknown_line
  }
}

fn Reader.set_smallest(edit self, size: Int) {
  if @smallest is not none { fail Problem.repeated_smallest_window }
  if not size.is_power_of_two() { fail Problem.bad_smallest_window }
  @smallest = Level.of(size.trailing_zeros()) else fail Problem.bad_smallest_window
}

fn Reader.start_task(edit self, name: Name) {
  if @task_positions.has(name) { fail Problem.repeated_task(name) }
  @section = :task(@tasks.size)
  @task_positions[name] = @tasks.size
  @tasks.push(Task { name, ranges: [] })
}

fn Reader.add_range(edit self, take range: Range) {
  match @section {
    :nowhere => fail Problem.outside_section
    :shared_ranges => @shared.push(range)
    :task(position) => @tasks[position].ranges.push(range)
  }
}

fn Reader.add_pool(edit self, pool: Pool) {
  claim if succeeds {
    @pools == old @pools + [pool] and every other in old @pools { other.name != pool.name }
  }

  for other in @pools {
    if other.name == pool.name { fail Problem.repeated_pool(pool.name) }
    if other.start < pool.end and pool.start < other.end { fail Problem.pool_overlap(other) }
  }

  @pools.push(pool)
}

// If the map lists no switches, any task may follow any other.
fn Reader.resolve_switches(self) -> List<Switch> {
  claim if succeeds { @resolves_to(result) }

  if @switches.is_empty() { return all_switches(@tasks.size) }
  var switches = Set<Switch>()
  for index, named in @switches {
    invariant every done in @switches[..index] {
      any switch in switches { @resolves(done, switch) }
    }

    invariant every switch in switches {
      any done in @switches { @resolves(done, switch) }
    }

    from: Size? = if named.from == "*" { none } else { @find_task(named.from, named.line) }
    to = @find_task(named.to, named.line)
    switches.add(Switch { from, to })
  }

  switches.keys()
}

fn Reader.find_task(self, name: Str, line: Int) -> Size {
  @task_positions.get(name) else fail MapError.on_line(line, :unknown_task(name))
}

fn all_switches(task_count: Size) -> List<Switch> {
  claim has_every_pair(result, task_count)

  var switches = List<Switch>()
  for from in 0..task_count {
    for to in 0..task_count {
      invariant every switch: Switch {
        switches.has(switch)
          == (switch.from is some(source)
            and source != switch.to
            and switch.to < task_count
            and (source < from or (source == from and switch.to < to)))
      }

      if from != to { switches.push(Switch { from, to }) }
    }
  }

  switches
}

fn parse_range(
  line: Int,
  name: Str,
  start: Str,
  size: Str,
  permissions: Str,
  target: Str,
) -> Range {
  (first, bytes, destination) = (number(start), number(size), number(target))
  if bytes == 0 { fail Problem.empty_range }
  if max(first, destination) > address_limit - bytes { fail Problem.past_last_address }
  Range {
    name: valid_name(name),
    line,
    start: first,
    end: first + bytes,
    target: destination,
    permissions: notation.parse_permissions(permissions)
      else fail Problem.bad_permissions(permissions),
  }
}

fn in_pool(take range: Range, take pooled: Pooled) -> Range {
  if not range.permissions.allow_any() { fail Problem.guard_in_pool }
  Range { ..range, pooled: Frozen.of(pooled) }
}

fn parse_pool(line: Int, name: Str, start: Str, size: Str) -> Pool {
  (first, bytes) = (number(start), number(size))
  if bytes == 0 { fail Problem.empty_pool }
  if first > address_limit - bytes { fail Problem.pool_past_last_address }
  Pool { name: valid_name(name), line, start: first, end: first + bytes }
}

fn number(word: Str) -> Int {
  notation.parse_number(word) else fail Problem.bad_number(word)
}

fn valid_name(word: Str) -> Name {
  if not memory_map.is_name(word) { fail Problem.bad_name(word) }
  word
}

// The ranges are in order of address. An overlap is reported on the later of its two lines.
fn refuse_overlaps(ranges: [Range]) {
  claim succeeds == are_in_order(ranges)

  for index in 1..ranges.size {
    (low, high) = (ranges[index - 1], ranges[index])
    if high.start < low.end {
      (earlier, later) = if low.line < high.line { (low, high) } else { (high, low) }
      fail MapError.on_line(later.line, :overlap(earlier))
    }
  }
}

// A pool may be declared after the ranges that are in it.
fn refuse_wrong_pools(map: MemoryMap) {
  names = Set.of(map.pools.map(pool => pool.name))
  var first_uses = Map<Text, (Text, Int)>()
  for range in map.pooled_ranges() {
    pooled = range.pooled else continue
    if not names.has(pooled.pool) {
      fail MapError.on_line(range.line, :unknown_pool(pooled.pool))
    }

    buffer = pooled.buffer else continue
    (pool, line) = first_uses.get_or_insert(buffer, (pooled.pool, range.line))
    if pool != pooled.pool {
      fail MapError.on_line(range.line, :buffer_in_two_pools(buffer, pool, line))
    }
  }
}
