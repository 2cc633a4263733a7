import random
import ./budget { budget_of }
import ./check
import ./model { ranges_given_by, requested, window_of }
import ./samples { crowded_windows, ranges_in }

// Returns what the search finds, once that has passed the check. It gets a hundredth of the default
// steps, to show that those are plenty.
fn checked_search(ranges: [Range], smallest: Level, limit: Int) -> List<Window> {
  var budget = budget_of(2_000_000)
  windows = fewest_windows(ranges, smallest, limit, edit budget)
  _ = check.verify(windows, ranges, smallest)
  budget = budget_of(2_000_000)
  if count_windows(ranges, Map(), smallest, limit, edit budget) != windows.size {
    panic("miscounted")
  }

  windows
}

fn windows_for(lines: Str) -> List<Window> { checked_search(ranges_in(lines), 8, 8) }

test "nothing, everything, and the last slice of all" {
  expect windows_for("").is_empty()
  expect windows_for("a 0 4G rwx") == [window_of(0, 0, 32, 0, 7)]
  expect windows_for("a 0xffffffe0 32 r-- -> 0xe0") == [window_of(0xffff_ff00, 0, 8, 0x7f, 1)]
}

test "slices let one window hold several ranges" {
  expect windows_for("a 1K 2K rw-\nb 4K 1K rw-\nc 7K 1K rw-") == [window_of(0, 0, 13, 0x69, 3)]
}

test "a small window makes a hole or an island in a large one" {
  large = window_of(0, 0, 20, 0, 3)
  expect windows_for("a 32 0xfffe0 rw-") == [large, window_of(0, 0, 8, 0xfe, 0)]
  expect windows_for("a 0 4K r--\nb 4K 1020K rw-") == [large, window_of(0, 0, 12, 0, 1)]
}

test "a target's alignment limits the size of its windows" {
  expect windows_for("a 0 8K r-- -> 1K").size == 8
  expect windows_for("a 0 9K r-- -> 1K") fails TooManyWindows {}
  expect windows_for("a 0 2G r-- -> 256") fails TooManyWindows {}
}

test "it stops when its steps run out" {
  var budget = budget_of(10)
  expect fewest_windows(ranges_in("a 0 1K r--"), 8, 8, edit budget) fails budget.OutOfSteps {}
}

test "it does as well as any eight windows" (seed: u32) {
  var rng = random.new(seed)
  windows = crowded_windows(edit rng, 8)
  for count in 1..=8 {
    expect checked_search(ranges_given_by(windows[..count]), 8, count) succeeds
  }
}

// The plain version, for ranges within the first 32 addresses. It tries every sequence of windows,
// from the highest priority down, and makes no assumption about their order. A state is the set of
// addresses that the windows so far have taken, and a slice is on if it would be right for the
// rest.
fn plain_fewest(ranges: [Range], smallest: Level) -> Int {
  effects = List.filled_by(32, at => requested(ranges, at).map(found => (found.0 - at, found.1)))
  bits_of = Map.of(effects, effect => (effect, addresses_where(at => effects[at] == effect)))
  needed = addresses_where(at => effects[at] is not none)

  var states = Set.of([0]), count = 0
  while not states.any(taken => needed & ~taken == 0) {
    var next = Set<Int>()
    for taken in states {
      for effect, right in bits_of {
        for level in smallest..=8 {
          if effect is some((offset, _)) and offset % (1 << level) != 0 { break }
          for base in 0..32 by 1 << level { next.add(after_window(taken, right, base, level)) }
        }
      }
    }

    states = next
    count += 1
  }

  count
}

fn addresses_where(holds: fn(Int) -> Bool) -> Int {
  var bits = 0
  for at in 0..32 {
    if holds(at) { bits |= 1 << at }
  }

  bits
}

fn after_window(taken: Int, right: Int, base: Int, level: Int) -> Int {
  size = 1 << (level - 3)
  var after = taken
  for start in base..min(base + 8 * size, 32) by size {
    slice = ((1 << size) - 1) << start
    if slice & ~taken & ~right == 0 { after |= slice }
  }

  after
}

test "it takes exactly as few windows as trying every sequence does" (seed: u32, is_coarse: Bool) {
  var rng = random.new(seed)
  smallest = if is_coarse { 4 } else { 3 }
  var lines = "", start = 0
  while start < 32 {
    size = min(rng.between(1, 6) << (smallest - 3), 32 - start)
    (rights, offset) = [("---", 0), ("r--", 0), ("rw-", 32), ("r--", 16)][rng.below(4)]
    lines.add("a {start} {size} {rights} -> {start + offset}\n")
    start += size
  }

  ranges = ranges_in(lines)
  fewest = plain_fewest(ranges, smallest)
  expect checked_search(ranges, smallest, 64).size == fewest
  expect checked_search(ranges, smallest, fewest).size == fewest
  if fewest > 0 {
    expect checked_search(ranges, smallest, fewest - 1) fails TooManyWindows {}
  }
}

test "groups that are counted alone add up to the fewest windows" (seed: u32) {
  var rng = random.new(seed), lines = "", end = rng.below(1 << 31).round_down(256)
  for _ in 0..rng.between(1, 7) {
    start = end + 32 * rng.below(1 << rng.below(12))
    end = start + 32 * rng.between(1, 2 << rng.below(8))
    rights = ["rw-", "r--", "r-x", "---"][rng.below(4)]
    lines.add(
      "r {start} {end - start} {rights} -> {start + [0, 0, 1 << 10, 1 << 20][rng.below(4)]}\n"
    )
  }

  ranges = ranges_in(lines)
  var budget = budget_of(1 << 40), total = 0
  for group in layout.independent_groups(ranges, Map(), 8) {
    total += count_windows(group, Map(), 8, most_counted, edit budget, Block.around(group, 8))
      else panic("a group has too many to count")
  }

  expect total == count_windows(ranges, Map(), 8, most_counted, edit budget)
}
