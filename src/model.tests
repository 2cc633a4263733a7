// A slow and plain model of the board and of a request, for tests. It works on the bits that
// README.md describes, and calls none of the program's functions.
import ./board { Permissions, Window }
import ./memory_map { Range }

// A destination, and permissions as 1 to read, 2 to write and 4 to execute. A fault is none.
pub type Outcome = (Int, Int)?

pub fn level_of(window: Window) -> Int { Int((window.control >> 16) & 31) + 1 }

pub fn can_load(window: Window) -> Bool {
  window.control & 1 == 0 or Int(window.base | window.target) % (1 << level_of(window)) == 0
}

pub fn on_the_board(windows: [Window], address: Int) -> Outcome {
  for window in reverse windows {
    if window.control & 1 == 0 { continue }
    level = level_of(window)
    if address >> level != Int(window.base) >> level { continue }
    slice = (address >> (level - 3)) & 7
    if (window.control >> (8 + slice)) & 1 == 1 { continue }
    rights = Int((window.control >> 4) & 7)
    if rights == 0 { return none }
    return (((Int(window.target) >> level) << level) | (address & ((1 << level) - 1)), rights)
  }

  none
}

pub fn requested(ranges: [Range], address: Int) -> Outcome {
  range = try ranges.first_where(range => range.start <= address < range.end)
  allowed = range.permissions
  rights = Int(allowed.can_read) + 2 * Int(allowed.can_write) + 4 * Int(allowed.can_execute)
  if rights == 0 { none } else { (range.target + address - range.start, rights) }
}

pub fn window_of(base: Int, target: Int, level: Int, slices_off: Int, rights: Int) -> Window {
  control = ((level - 1) << 16) | (slices_off << 8) | (rights << 4) | 1
  Window { base: u32(base), target: u32(target), control: u32(control) }
}

// Returns the ranges that these windows give, in order, with one for each slice or part of one.
pub fn ranges_given_by(windows: [Window]) -> List<Range> {
  var edges = List<Int>()
  for window in windows {
    if window.control & 1 == 0 { continue }
    for slice in 0..=8 { edges.push(window.base + (slice << (level_of(window) - 3))) }
  }

  edges.sort()
  edges.dedup()

  var ranges = List<Range>()
  for index in 1..edges.size {
    (start, end) = (edges[index - 1], edges[index])
    (target, rights) = on_the_board(windows, start) else continue
    permissions = Permissions {
      can_read: rights & 1 != 0,
      can_write: rights & 2 != 0,
      can_execute: rights & 4 != 0,
    }

    ranges.push(Range { name: "r{index}", line: index, start, end, target, permissions })
  }

  ranges
}
