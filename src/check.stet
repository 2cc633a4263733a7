// Decides whether register settings give a task exactly its ranges. Nothing changes between one
// boundary of a range or a slice and the next, so it only looks at one address for each boundary.
// It knows nothing of how the settings were found.
import ./board { Address, Edge, Level, Mapping, Window, address_limit, no_access, slice_count }
import ./memory_map { Range, are_in_order }

pub type Fault = illegal_window(Int) | wrong_at(Int)

// Every address of every range goes to its destination, with the range's permissions.
pub spec fn gives_all(windows: [Window], ranges: [Range]) -> Bool {
  every range in ranges {
    every address in range.start..range.end { is_as_requested(windows, range, address) }
  }
}

spec fn is_as_requested(windows: [Window], range: Range, address: Int) -> Bool {
  match board.translate(windows, address) {
    some(access) => access.destination == range.target + (address - range.start)
      and access.permissions == range.permissions
    none => not range.permissions.allow_any()
  }
}

// Every other address faults.
pub spec fn gives_no_more(windows: [Window], ranges: [Range]) -> Bool {
  every address in 0..address_limit {
    is_requested(ranges, address) or board.translate(windows, address) is none
  }
}

spec fn is_requested(ranges: [Range], address: Int) -> Bool {
  any range in ranges { range.start <= address < range.end }
}

pub spec fn is_right(windows: [Window], ranges: [Range], smallest: Level) -> Bool {
  gives_all(windows, ranges)
    and gives_no_more(windows, ranges)
    and every window in windows { board.obeys_limits(window, smallest) }
}

// Returns how many addresses it looked at.
pub fn verify(windows: [Window], ranges: [Range], smallest: Level) -> Int {
  require are_in_order(ranges)

  // It refuses all settings that are wrong, and accepts all that are right.
  claim succeeds == is_right(windows, ranges, smallest)
  claim terminates
  claim never panics

  proof memory_map.order_is_total(ranges)

  for number, window in windows {
    if not window.is_legal(smallest) { fail Fault.illegal_window(number) }
  }

  var checked_to: Edge = 0, boundaries = 0
  for index, range in ranges {
    invariant checked_to == if index == 0 { 0 } else { ranges[index - 1].end }
    invariant 0 <= boundaries <= checked_to

    // The ranges so far are right, and so are the gaps before them.
    invariant gives_all(windows, ranges[..index])
    invariant every address in 0..checked_to {
      is_requested(ranges, address) or board.translate(windows, address) is none
    }

    boundaries += verify_span(windows, checked_to, range.start, no_access)
    boundaries += verify_span(windows, range.start, range.end, range.mapping())
    checked_to = range.end
  }

  boundaries + verify_span(windows, checked_to, address_limit, no_access)
}

fn verify_span(windows: [Window], start: Edge, end: Edge, wanted: Mapping) -> Int {
  claim succeeds == every address in start..end { behaves_as(windows, address, wanted) }
  claim if succeeds { 0 <= result <= max(end - start, 0) }

  var at = start, boundaries = 0
  while at < end {
    stretch = stretch_from(windows, at)
    if stretch.mapping != wanted { fail Fault.wrong_at(at) }
    at = stretch.end
    boundaries += 1
  }

  boundaries
}

spec fn behaves_as(windows: [Window], address: Int, mapping: Mapping) -> Bool {
  match board.translate(windows, address) {
    some(access) => access.destination == address + mapping.offset
      and access.permissions == mapping.permissions
      and mapping.permissions.allow_any()
    none => mapping == no_access
  }
}

data Stretch { end: Edge, mapping: Mapping }

// Returns what the windows do from `start` up to the next boundary of a slice.
fn stretch_from(windows: [Window], start: Address) -> Stretch {
  claim start < result.end
  claim every address in start..result.end { behaves_as(windows, address, result.mapping) }

  var end = address_limit, mapping = no_access
  for number, window in windows {
    invariant start < end <= address_limit
    invariant every address in start..end { behaves_as(windows[..number], address, mapping) }

    (is_taken, boundary) = locate(window, start)
    end = min(end, boundary)
    if is_taken { mapping = window.mapping() }
  }

  Stretch { end, mapping }
}

// Returns whether the window takes `start`, and the next address at which that might change.
fn locate(window: Window, start: Address) -> (Bool, Int) {
  claim start < result.1
  claim every address in start..result.1 { board.takes(window, address) == result.0 }

  if not window.is_on() { return (false, address_limit) }
  if start < window.base { return (false, Int(window.base)) }
  for slice in 0..slice_count {
    slice_end = window.base + (slice + 1) * window.slice_size()
    if start < slice_end { return (window.is_slice_on(slice), slice_end) }
  }

  (false, address_limit)
}
