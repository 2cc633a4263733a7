// How far a range could be padded without reaching what another range uses.
import ./board { address_limit }
import ./memory_map { Pool, Range }

// Bytes before a range's start and after its end.
pub data Margin { below: Int = 0, above: Int = 0 }

pub fn Margin.bytes(self) -> Int { @below + @above }

pub fn Margin.within(self, other: Margin) -> Margin {
  Margin { below: min(@below, other.below), above: min(@above, other.above) }
}

pub fn Margin.widened(self, other: Margin) -> Margin {
  Margin { below: max(@below, other.below), above: max(@above, other.above) }
}

// The range's own addresses still go where they did.
pub fn padded(range: Range, margin: Margin) -> Range {
  Range {
    ..range,
    start: range.start - margin.below,
    end: range.end + margin.above,
    target: range.target - margin.below,
  }
}

// The margin that takes both of a range's edges to multiples of `grain`.
pub fn to_round(range: Range, grain: Int) -> Margin {
  Margin { below: range.start % grain, above: range.end.round_up(grain) - range.end }
}

// The room that a range would have if it were alone.
pub fn in_address_space(range: Range) -> Margin {
  // The ranges of a named buffer begin together, so none can grow downward.
  Margin {
    below: if range.pooled?.buffer is none { min(range.start, range.target) } else { 0 },
    above: address_limit - max(range.end, range.target + range.size()),
  }
}

// The room that's left by the addresses of a range in the same task, with its margin.
pub fn beside_addresses(range: Range, other: Range, margin: Margin) -> Margin {
  beside(range.start, range.end, other.start - margin.below, other.end + margin.above)
}

// The room that's left by the memory of a range in any task, with its margin.
pub fn beside_memory(range: Range, other: Range, margin: Margin) -> Margin {
  // Buffers are placed anew once they're padded, so only their own ranges are in each other's way.
  if range.pooled is not none or other.pooled is not none {
    is_inside_other = range.shares_buffer_with(other) and range.size() < other.size()
    return if is_inside_other { Margin {} } else { in_address_space(range) }
  }

  // Ranges with exactly the same memory are one buffer, so they can have the same padding too.
  if range.target == other.target and range.size() == other.size() {
    return in_address_space(range)
  }

  other_end = other.target + other.size() + margin.above
  beside(range.target, range.target + range.size(), other.target - margin.below, other_end)
}

// The room that a range with a fixed target has outside the pools.
pub fn beside_pools(range: Range, pools: [Pool]) -> Margin {
  var most = in_address_space(range)
  for pool in pools {
    most = most.within(beside(range.target, range.target + range.size(), pool.start, pool.end))
  }

  most
}

fn beside(start: Int, end: Int, other_start: Int, other_end: Int) -> Margin {
  // Padding that fits in the room takes nothing of the other's.
  claim every at in other_start..other_end {
    not (start - result.below <= at < start) and not (end <= at < end + result.above)
  }

  Margin {
    below: if other_start < start { max(start - other_end, 0) } else { address_limit },
    above: if other_end > end { max(other_start - end, 0) } else { address_limit },
  }
}
