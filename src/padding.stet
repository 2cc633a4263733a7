// Looks for a small amount of padding that makes one task fit.
//
// It keeps the least padding that it has found for each number of windows. It starts from paddings
// that round every edge alike, works down from the most windows by small changes that each save at
// least one, and then gives back whatever the result doesn't need. That may miss the least padding.
import ./board { Level, address_bits, slice_bits, window_count }
import ./budget { Budget, OutOfSteps }
import ./joining { Guess }
import ./memory_map { Range }
import ./room { Margin }
import ./search { most_counted }

// One of the task's ranges, with the margin that it already has and the most that it may have.
pub data Paddable { range: Range, least: Margin, most: Margin }

// A margin for each of the task's ranges.
type Padding = List<Margin>

fn bytes_in(padding: [Margin]) -> Int { padding.sum(margin => margin.bytes()) }

type Padder {
  ranges: List<Paddable>,
  guess: read Guess,
  smallest: Level,
  budget: Budget,
  tried: Set<Padding> = Set(),

  // By number of windows. Any padding that fits counts as taking `window_count`.
  best: List<Padding?> = List.filled(most_counted + 1, none),
}

// The ranges have to be in order of address. If the steps run out, it returns the best so far.
pub fn find(
  take ranges: List<Paddable>,
  guess: Guess,
  smallest: Level,
  edit budget: Budget,
) -> List<Margin>? {
  var padder = Padder { ranges, guess, smallest, budget }
  padder.run() catch OutOfSteps(_) {}
  budget = padder.budget
  padder.best[window_count]
}

fn Padder.run(edit self) {
  least = @ranges.map(paddable => paddable.least)
  everything = List.filled_by(@ranges.size, index => index)
  for level in @finest_level()..=address_bits {
    @consider(@rounded(least, everything, level), most_counted)
  }

  // Trimming now leaves a good answer in case the steps run out, and rules out more of what
  // follows.
  @trim()
  for count in reverse window_count + 1..=most_counted {
    if copy @best[count] is some(padding) { @save_windows(padding, count - 1) }
  }

  @trim()
}

fn Padder.finest_level(self) -> Int { @smallest - slice_bits }

// Tries rounding each range, rounding together those that could then share a window, and growing
// each as far as it can go.
fn Padder.save_windows(edit self, padding: Padding, limit: Int) {
  for level in @finest_level()..=address_bits {
    for index in 0..padding.size {
      @consider_each_side(padding, index, @rounded_margin(padding, index, level), limit)
      @consider(@rounded(padding, @window_mates(index, level), level), limit)
    }
  }

  for index in 0..padding.size {
    @consider_each_side(padding, index, @room_for(padding, index), limit)
  }
}

// Tries a new margin below a range, above it, and on both sides.
fn Padder.consider_each_side(edit self, padding: Padding, index: Int, margin: Margin, limit: Int) {
  @consider(with_margin(padding, index, Margin { ..padding[index], below: margin.below }), limit)
  @consider(with_margin(padding, index, Margin { ..padding[index], above: margin.above }), limit)
  @consider(with_margin(padding, index, margin), limit)
}

// Takes each edge of the padding that fits back to the finest rounding that still does.
fn Padder.trim(edit self) {
  for index in 0..@ranges.size {
    for level in 0..=address_bits {
      padding = copy @best[window_count] else return
      bare = with_margin(padding, index, @ranges[index].least)
      @consider_each_side(padding, index, @rounded_margin(bare, index, level), window_count)
    }
  }
}

fn with_margin(padding: Padding, index: Int, margin: Margin) -> Padding {
  var changed = copy padding
  changed[index] = margin
  changed
}

// Keeps the padding if it takes at most `limit` windows, and is the least yet for its number of
// them.
fn Padder.consider(edit self, take padding: Padding, limit: Int) {
  @budget.spend(padding.size)
  bytes = bytes_in(padding)

  // It's only of use if it takes fewer windows than each padding that's as small.
  as_small = @best.find_where(best => best is some(other) and bytes_in(other) <= bytes)
  if as_small == window_count or @tried.has(padding) { return }
  useful_limit = if as_small is some(count) { min(limit, count - 1) } else { limit }

  @tried.add(padding)
  ranges = List.filled_by(padding.size, index => room.padded(@ranges[index].range, padding[index]))
  offsets = @guess.offsets(ranges, @smallest)
  windows = search.count_windows(ranges, offsets, @smallest, useful_limit, edit @budget) else return
  @best[max(windows, window_count)] = padding
}

// Returns the ranges that are treated like this one, and start in the same window with slices of
// 2^level bytes.
fn Padder.window_mates(self, index: Int, level: Int) -> List<Int> {
  range = @ranges[index].range
  var mates = List<Int>()
  for position, other in @ranges {
    is_in_window = (other.range.start ^ range.start) >> (level + slice_bits) == 0
    if is_in_window and could_share_windows(other.range, range) { mates.push(position) }
  }

  mates
}

fn Padder.rounded(edit self, padding: Padding, indexes: [Int], level: Int) -> Padding {
  var wider = copy padding
  for index in indexes { wider[index] = @rounded_margin(wider, index, level) }
  wider
}

// Widens a range's margin so that its edges are at multiples of 2^level, or as round as there's
// room for. An edge that would pass a neighbor that's treated the same stops there, and so
// vanishes.
fn Padder.rounded_margin(edit self, padding: Padding, index: Int, level: Int) -> Margin {
  most = @room_for(padding, index)
  range = @ranges[index].range
  merges_below = @would_merge(padding, index - 1, range, range.start - most.below)
  merges_above = @would_merge(padding, index + 1, range, range.end + most.above)
  var margin = padding[index]
  for finer in 0..=level {
    below = range.start - range.start.round_down(1 << finer)
    above = range.end.round_up(1 << finer) - range.end
    if below <= most.below or merges_below {
      margin.below = max(margin.below, min(below, most.below))
    }

    if above <= most.above or merges_above {
      margin.above = max(margin.above, min(above, most.above))
    }
  }

  margin
}

fn Padder.would_merge(self, padding: Padding, neighbor: Int, range: Range, edge: Int) -> Bool {
  other = room.padded((@ranges.get(neighbor) else return false).range, padding[neighbor])
  could_share_windows(other, range) and (edge == other.start or edge == other.end)
}

// Two buffers could, since they can be placed as one once they touch.
fn could_share_windows(a: Range, b: Range) -> Bool {
  if a.pooled is none and b.pooled is none { return a.mapping() == b.mapping() }
  joining.could_be_joined(a, b)
}

fn Padder.room_for(edit self, padding: Padding, index: Int) -> Margin {
  @budget.spend(padding.size)
  range = @ranges[index].range
  var most = @ranges[index].most
  for position, other in @ranges {
    if position == index { continue }
    most = most
      .within(room.beside_addresses(range, other.range, padding[position]))
      .within(room.beside_memory(range, other.range, padding[position]))
  }

  most
}
