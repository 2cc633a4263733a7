// Finds the fewest windows that give one task exactly its ranges.
//
// A larger window never has to outrank a smaller one, since each of the smaller one's slices that
// it would hide could be switched off instead. So think of the address space as a binary tree of
// aligned blocks, which is painted from the root down. A window belongs to one block, and paints
// any of the eight blocks three levels below that.
//
// The search goes up the tree from the blocks that are all of one kind. For each block it keeps
// every way to paint it that might be part of a best plan. Those differ in what they need from
// outside: a kind that has to show through, and slices of windows in the three blocks above, which
// a neighbor may be able to share. It drops only what another way does as well or what exceeds the
// limit, so if it finishes, nothing takes fewer windows.
import ./board { Level, Window, address_bits, slice_bits }
import ./budget { Budget }
import ./layout { Kind, Layout, Obstacle, Offsets, Run, blocked }
import ./memory_map { Range }

// For a task that doesn't fit, this is how far we count the windows that it would need.
pub const most_counted = 64

pub type TooManyWindows {}

// The 2^level addresses from `start`, which is a multiple of their number.
pub type Block { start: Int, level: Int }

const everything = Block { start: 0, level: address_bits }

// The smallest block that holds the ranges, which takes fewer steps to search than everything does.
// There has to be a range, and they have to be in order of address.
pub fn Block.around(ranges: [Range], smallest: Level) -> Block {
  level = layout.covering_level(ranges[0].start, ranges[ranges.size - 1].end, smallest)
  Block { start: ranges[0].start.round_down(1 << level), level }
}

fn Block.halves(self) -> (Block, Block) {
  level = @level - 1
  (Block { start: @start, level }, Block { start: @start + (1 << level), level })
}

// A whole block is painted with this kind, by slices of windows of this level.
data Paint { kind: Kind, level: u8 }

// A set of windows in the three blocks above a given one. It has a lane of bits for each of those
// blocks, the nearest lowest, and a bit in each lane for each kind.
type Above = u32

const lane_bits = board.window_count + 1

// A way to paint a block.
data Way {
  windows: Int,  // how many it takes, counting those in `above`
  above: Above = 0,
  shows: Kind? = none,  // what has to lie beneath the addresses that it leaves unpainted
  paint: Paint? = none,
  halves: (u32, u32)? = none,  // the positions of the ways that then paint each half
}

// Whether this can replace `other` in any plan without adding a window. At worst, the neighbors
// still need each window above that `other` could have shared with them.
fn Way.is_as_good_as(self, other: Way) -> Bool {
  @windows + (other.above & ~@above).count_ones() <= other.windows
    and (@shows is none or @shows == other.shows)
}

type Search {
  smallest: Level,
  largest: List<Int>,  // for each kind, the level of the largest window that can have it
  limit: Int,
  ways: List<Way> = [],  // each block's are together, and come after those of its halves
}

// Returns the windows from the lowest priority to the highest, or fails if it would take more than
// `limit`. The ranges have to be in order of address.
pub fn fewest_windows(
  ranges: [Range],
  smallest: Level,
  limit: Int,
  edit budget: Budget,
) -> List<Window> {
  wanted = Layout(ranges, smallest)
  var search = Search(wanted, smallest, limit), slices = Slices()
  best = search.best_way(everything, wanted, edit budget)
  search.collect(everything, best, edit slices)
  slices.windows(wanted, smallest)
}

// Returns how many windows it would take if some of the ranges were moved by `offsets`, or none if
// `limit` wouldn't do. It only searches `top`, which has to hold all of the ranges.
pub fn count_windows(
  ranges: [Range],
  offsets: Offsets,
  smallest: Level,
  limit: Int,
  edit budget: Budget,
  top: Block = everything,
) -> Int? {
  wanted = Layout(ranges, smallest, offsets) catch Obstacle(_) { return none }
  var search = Search(wanted, smallest, limit)
  best = search.best_way(top, wanted, edit budget) catch TooManyWindows(_) { return none }
  best.windows
}

fn Search.new(wanted: Layout, smallest: Level, limit: Int) -> Search {
  Search { smallest, largest: wanted.mappings.map(layout.largest_level), limit }
}

// All addresses outside `top` have to be blocked.
fn Search.best_way(edit self, top: Block, wanted: Layout, edit budget: Budget) -> Way {
  first_run = wanted.runs.partition_point(run => run.start <= top.start) - 1
  end_run = wanted.runs.partition_point(run => run.start < top.start + (1 << top.level))
  first = @solve(top, wanted.runs[first_run..end_run], edit budget)
  complete = @ways[first..].filter(way => way.shows is none or way.shows == blocked)
  complete.min_by(way => way.windows) else fail TooManyWindows {}
}

// Adds the ways to paint a block that holds parts of these runs, and returns the first's position.
fn Search.solve(edit self, block: Block, runs: [Run], edit budget: Budget) -> Size {
  if runs is [run] { return @solve_uniform(block, run.kind) }

  (low, high) = block.halves()
  split = runs.partition_point(run => run.start < high.start)
  starts_at_split = runs.get(split)?.start == high.start
  low_first = @solve(low, runs[..split], edit budget)
  low_end = @ways.size
  high_first = @solve(high, runs[if starts_at_split { split } else { split - 1 }..], edit budget)

  first = @ways.size
  for low_way in low_first..low_end {
    for high_way in high_first..first {
      way = @join(low_way, high_way) else continue
      @offer(first, block, way)
      if way.shows is some(kind) {
        @offer_painted(first, block, way, kind, block.level + slice_bits)
      }
    }

    budget.spend((first - high_first) * (@ways.size - first + 1))
  }

  if @ways.size == first { fail TooManyWindows {} }
  first
}

fn Search.solve_uniform(edit self, block: Block, kind: Kind) -> Size {
  first = @ways.size
  bare = Way { windows: 0, shows: kind }
  @offer(first, block, bare)

  // It's only worth using several windows if the kind can't have one that's large enough.
  for level in min(block.level, @largest[kind])..=block.level + slice_bits {
    @offer_painted(first, block, bare, kind, level)
  }

  if @ways.size == first { fail TooManyWindows {} }
  first
}

// Combines a way for each half of a block, unless they need different kinds beneath them.
fn Search.join(self, low_way: Int, high_way: Int) -> Way? {
  (low, high) = (@ways[low_way], @ways[high_way])
  if low.shows is some(a) and high.shows is some(b) and a != b { return none }
  Way {
    windows: low.windows + high.windows - (low.above & high.above).count_ones(),
    above: (low.above | high.above) >> lane_bits,
    shows: if low.shows is none { high.shows } else { low.shows },
    halves: (u32(low_way), u32(high_way)),
  }
}

// Offers `way` with the whole block painted first, if the board has such windows.
fn Search.offer_painted(edit self, first: Size, block: Block, way: Way, kind: Kind, level: Int) {
  if level < @smallest or level > @largest[kind] { return }
  var painted = Way { ..way, shows: none, paint: Paint { kind, level: u8(level) } }
  if level > block.level {
    painted.windows += 1
    painted.above |= 1 << ((level - block.level - 1) * lane_bits + kind)
  } else {
    painted.windows += 1 << (block.level - level)
  }

  @offer(first, block, painted)
}

// Adds a way to the block's, which begin at `first`, if it may be of use. Drops any that it beats.
fn Search.offer(edit self, first: Size, block: Block, way: Way) {
  if way.windows > @limit { return }
  if way.shows is some(kind) and kind != blocked and block.level + slice_bits > @largest[kind] {
    return  // Only a slice that's at least as large as the block could show through.
  }

  if @ways[first..].any(kept => kept.is_as_good_as(way)) { return }
  var count = first
  for index in first..@ways.size {
    if way.is_as_good_as(@ways[index]) { continue }
    @ways[count] = @ways[index]
    count += 1
  }

  @ways.truncate(count)
  @ways.push(way)
}

fn Search.collect(self, block: Block, way: Way, edit slices: Slices) {
  if way.paint is some(paint) { slices.paint(block, paint) }
  if way.halves is some((low_way, high_way)) {
    (low, high) = block.halves()
    @collect(low, @ways[low_way], edit slices)
    @collect(high, @ways[high_way], edit slices)
  }
}

// The slices that are on in each window, as a bit for each.
type Slices { on: Map<(Block, Kind), u8> }

fn Slices.new() -> Slices { Slices { on: Map() } }

fn Slices.paint(edit self, block: Block, paint: Paint) {
  level = Int(paint.level)
  slice_size = 1 << (level - slice_bits)
  for start in block.start..block.start + (1 << block.level) by slice_size {
    window = Block { start: start.round_down(1 << level), level }
    @on.get_or_insert((window, paint.kind), 0) |= 1 << ((start - window.start) / slice_size)
  }
}

fn Slices.windows(self, wanted: Layout, smallest: Level) -> List<Window> {
  largest_first = @on.entry_list().sorted_by(entry => -entry.key.0.level)
  largest_first.map(entry => {
    (block, kind) = entry.key
    (tight, slices_on) = tighten(block, entry.value, smallest)
    Window(u32(tight.start), tight.level, slices_on, wanted.mappings[kind])
  })
}

// Returns the smallest window that takes the same addresses. A range that several tasks need is
// then likely to get the same registers in each of them.
fn tighten(block: Block, slices_on: u8, smallest: Level) -> (Block, u8) {
  if block.level == smallest { return (block, slices_on) }
  (low, high) = block.halves()
  if slices_on >> 4 == 0 { return tighten(low, doubled(slices_on), smallest) }
  if slices_on & 0xf == 0 { return tighten(high, doubled(slices_on >> 4), smallest) }
  (block, slices_on)
}

// Repeats each of the low four bits.
fn doubled(bits: u8) -> u8 {
  (bits & 1) * 3 + (bits & 2) * 6 + (bits & 4) * 12 + (bits & 8) * 24
}
