// What the firmware asks for: the ranges that each task needs, the switches between tasks, and the
// pools of spare memory.
import ./board { Address, Edge, Level, Mapping, Permissions, address_limit }

// A name is one word wherever it's printed.
pub type Name = Text where is_name(it)

pub fn is_name(word: Str) -> Bool {
  word.size > 0
    and word.bytes.all(byte => byte.is_letter() or byte.is_digit() or byte is '_' | '-' | '.')
}

// Where the planner is to find a range's memory. With no `buffer`, it's a buffer of its own.
pub data Pooled { pool: Name, buffer: Name? }

// The addresses `start..end`, which are to go to the memory that begins at `target`. No two ranges
// come from the same `line` of the map's file, so that identifies one. A pooled range's `target` is
// its `start` until it has been placed.
pub data Range {
  name: Name,
  line: Int,
  start: Address,
  end: Edge,
  target: Address,
  permissions: Permissions,
  pooled: Frozen<Pooled>? = none,  // behind a pointer, since ranges are copied a great deal
} where start < end and target + (end - start) <= address_limit

pub fn Range.size(self) -> Int { @end - @start }

pub fn Range.mapping(self) -> Mapping { Mapping.between(@start, @target, @permissions) }

// Whether both ranges give the same BUFFER.
pub fn Range.shares_buffer_with(self, other: Range) -> Bool {
  @pooled is some(own)
    and other.pooled is some(others)
    and own.buffer is not none
    and own.buffer == others.buffer
}

// Whether each range ends before the next one starts.
pub fn are_in_order(ranges: [Range]) -> Bool {
  every index in 1..ranges.size { ranges[index - 1].end <= ranges[index].start }
}

// So no two of them overlap.
pub proof fn order_is_total(ranges: [Range]) {
  require are_in_order(ranges)
  claim every later in 0..ranges.size {
    every earlier in 0..later { ranges[earlier].end <= ranges[later].start }
  }
}

// No address is in two of the ranges, whatever their order.
pub spec fn are_apart(ranges: [Range]) -> Bool {
  every j in 0..ranges.size {
    every i in 0..j {
      ranges[i].end <= ranges[j].start or ranges[j].end <= ranges[i].start
    }
  }
}

pub proof fn apart_if_in_order(sorted: [Range], ranges: [Range]) {
  require are_in_order(sorted), is_permutation(sorted, ranges)
  claim are_apart(ranges)

  order_is_total(sorted)
}

// The spare memory `start..end`.
pub data Pool { name: Name, line: Int, start: Address, end: Edge } where start < end

pub data Task { name: Name, ranges: List<Range> }

// Each end is a position in the map's list of tasks. With no `from`, any task may be running.
pub data Switch { from: Size?, to: Size }

pub data MemoryMap {
  smallest: Level,      // the level of the board's smallest window
  shared: List<Range>,  // what every task needs, as well as its own ranges
  tasks: List<Task>,
  switches: List<Switch>,
  pools: List<Pool>,
}

// Returns all that the task needs, in order of address.
pub fn MemoryMap.ranges_of(self, task: Task) -> List<Range> {
  (@shared + task.ranges).sorted_by(range => range.start)
}

pub fn MemoryMap.all_ranges(self) -> List<Range> {
  claim every range in @shared { result.has(range) }
  claim every task in @tasks {
    every range in task.ranges { result.has(range) }
  }

  claim every range in result {
    @shared.has(range) or any task in @tasks { task.ranges.has(range) }
  }

  @shared + @tasks.flat_map(task => task.ranges)
}

// Returns the ranges that are to be placed, in the map's order.
pub fn MemoryMap.pooled_ranges(self) -> List<Range> {
  claim every range in result { range.pooled is not none and @all_ranges().has(range) }
  claim every range in @all_ranges() { range.pooled is none or result.has(range) }

  (only_pooled(@shared) + @tasks.flat_map(task => only_pooled(task.ranges))).sorted_by(
    range => range.line
  )
}

fn only_pooled(ranges: [Range]) -> List<Range> { ranges.filter(range => range.pooled is not none) }
