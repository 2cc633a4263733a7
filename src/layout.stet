// A task's whole address space as runs of addresses that are treated alike, which is what the
// search works on. Some ranges can't be given windows however many there are, and those are refused
// here.
import ./board { Address, Level, Mapping, address_bits, address_limit, slice_bits, window_count }
import ./memory_map { Range, are_in_order }

// A position in a layout's list of mappings. Each mapping needs a window of its own, apart from
// `board.no_access`.
pub type Kind = u8 where it <= window_count

pub const blocked: Kind = 0

// A run lasts until the next one starts, which is of another kind.
pub data Run { start: Address, kind: Kind }

pub type Layout { pub readonly mappings: List<Mapping>, pub readonly runs: List<Run> }

pub type Obstacle =
  | misaligned_target(Range)  // not even the smallest window can relocate this range
  | too_many_mappings
  | ragged_edge(Range, edge: Int)  // this end of the range is partway through the smallest slice

// How far some ranges are supposed to be moved, by their lines, in place of what their targets say.
pub type Offsets = Map<Int, Int>

// Supposes that the lines' ranges can have windows up to this level, and are moved like each other
// and unlike any other. None of the lines may have an offset yet.
//
// To count windows, the search only asks two things of an offset: which is its lowest bit that's
// set, and whether it equals another. So the offset is made up. Its lowest bit is that of `level`.
// Its bits above any level's hold a number that grows with each call, so it differs from all that
// were assumed before, and is larger than any real one.
pub fn assume(edit offsets: Offsets, lines: [Int], level: Int) {
  unique_part = (offsets.size + 1) << (address_bits + 1)
  for line in lines { offsets[line] = unique_part + (1 << level) }
}

fn mapping_of(range: Range, offsets: Offsets) -> Mapping {
  offset = offsets.get(range.line) else return range.mapping()
  Mapping { offset, permissions: range.permissions }
}

pub fn Layout.new(ranges: [Range], smallest: Level, offsets: Offsets = Map()) -> Layout {
  require are_in_order(ranges)

  var layout = Layout { mappings: [board.no_access], runs: [Run { start: 0, kind: blocked }] }
  for range in ranges {
    mapping = mapping_of(range, offsets)
    if largest_level(mapping) < smallest { fail Obstacle.misaligned_target(range) }
    layout.start_run(range.start, layout.kind_of(mapping))
    if range.end < address_limit { layout.start_run(range.end, blocked) }
  }

  // This comes last, since padding can mend it and can't mend the others.
  for run in layout.runs {
    if run.start % finest_slice(smallest) != 0 {
      fail Obstacle.ragged_edge(range_with_edge(ranges, run.start), run.start)
    }
  }

  layout
}

pub fn finest_slice(smallest: Level) -> Int { 1 << (smallest - slice_bits) }

// The level of the smallest window that holds `start..end`. A larger one can do no more for them.
pub fn covering_level(start: Int, end: Int, smallest: Level) -> Int {
  max((start ^ (end - 1)).bit_width(), smallest)
}

// Splits the ranges that give access into groups that have no use for each other's windows, so that
// each group's can be counted alone. The ranges have to be in order of address.
pub fn independent_groups(ranges: [Range], offsets: Offsets, smallest: Level) -> List<List<Range>> {
  giving = ranges.filter(range => range.permissions.allow_any())

  // A mapping's own windows needn't reach beyond the one that covers it. One that blocks part of
  // that has smaller slices, and so is at most four times as large.
  zones = giving.group_by(range => mapping_of(range, offsets)).values().map(alike => {
    size = 4 << covering_level(alike[0].start, alike[alike.size - 1].end, smallest)
    (alike[0].start.round_down(size), alike[0].start.round_down(size) + size)
  })

  // Zones are aligned, so of two that overlap, one holds the other.
  var groups = List<List<Range>>(), taken = 0
  for (_, end) in zones.sorted_by(((start, end)) => (start, -end)) {
    count = giving.partition_point(range => range.start < end)
    if count <= taken { continue }
    groups.push(copy giving[taken..count])
    taken = count
  }

  groups
}

// A window's base and target are both multiples of its size, so their difference is too.
pub fn largest_level(mapping: Mapping) -> Int {
  if mapping.offset == 0 { address_bits } else { mapping.offset.trailing_zeros() }
}

fn Layout.kind_of(edit self, mapping: Mapping) -> Kind {
  if @mappings.find(mapping) is some(known) { return u8(known) }
  if @mappings.size > window_count { fail Obstacle.too_many_mappings }
  @mappings.push(mapping)
  u8(@mappings.size - 1)
}

fn Layout.start_run(edit self, start: Address, kind: Kind) {
  if @runs.last()?.start == start { _ = @runs.pop() }
  if @runs.last()?.kind != kind { @runs.push(Run { start, kind }) }
}

fn range_with_edge(ranges: [Range], edge: Int) -> Range {
  ranges.first_where(range => {
    range.permissions.allow_any() and (range.start == edge or range.end == edge)
  }) else panic("a run starts only where a range that gives access starts or ends")
}
