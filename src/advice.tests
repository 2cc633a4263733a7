import random
import ./map_file
import ./samples { crowded_map, fillers, misfits_in }

const plenty = 10_000_000

// Returns each change as (line, below, above), and the tasks that it doesn't help.
fn advice_for(text: Str) -> (List<(Int, Int, Int)>, List<Size>) {
  map = map_file.parse(text)
  var effort = Effort()
  advice = advise(map, misfits_in(map, plenty), plenty, edit effort)
  changes = advice.changes.values().map(change => {
    (change.range.line, change.margin().below, change.margin().above)
  })

  (changes, advice.unhelped)
}

test "padding stays out of another task's memory, and out of a guard" {
  expect advice_for("task a\nx 0 1000 rw-\ntask b\ny 0 256 rw- -> 1K") == ([(2, 0, 24)], [])
  expect advice_for("task a\nx 0 1000 rw-\ntask b\ny 1010 1 ---") == ([], [0])
  expect advice_for("task a\nx 0 1000 rw-\nguard 1023 1 --- -> 1M") == ([], [0])
}

test "two tasks aren't given the same spare memory, unless it's for the same buffer" {
  expect advice_for("task a\nx 0 1000 rw-\ntask b\ny 1010 14 rw-") == ([], [0, 1])
  expect advice_for("task a\nx 0 1000 rw-\ntask b\ny 4K 1000 r-- -> 0")
    == ([(2, 0, 24), (4, 0, 24)], [])
}

test "a shared range is padded once, and not into any task's addresses" {
  expect advice_for("shared\nx 0 1000 r--\ntask a\ntask b") == ([(2, 0, 24)], [])
  expect advice_for("shared\nx 0 1000 r--\ntask a\ntask b\ny 1010 1 --- -> 1M") == ([], [0, 1])
}

test "a task's own range is padded if another task leaves a shared one no room" {
  first = "shared\nx 1M 0xffe0 r--\ntask a\ny 2M 0xff00 rw-\n{fillers(5)}"
  expect advice_for(first) == ([(2, 0, 32)], [])

  second = "task b\nz 0x10ffe0 32 rw-\n"
  expect advice_for(first + second) == ([(4, 0, 256)], [])
}

// Each task needs nine windows. Task a alone would have y padded, but only x can help task b.
test "a task's own range isn't padded if a later task's shared padding makes it fit anyway" {
  first = "shared\nx 1M 0xff00 r--\ntask a\ny 2M 0xffe0 rw-\n{fillers(5)}"
  expect advice_for(first) == ([(4, 0, 32)], [])
  expect advice_for("{first}task b\n{fillers(7)}") == ([(2, 0, 256)], [])
}

// This map was generated. Line 8's padding is needed until a later line's has been dropped.
test "padding is dropped even if it takes a second look to see that it isn't needed" {
  text = """
    shared
      r  11520       96   r--
      r  12512       480  --x  -> 274656
      r  4294966624  672  --x
      r  9824        96   rw-
    task a
      r  11616       768  r--
      r  535904      768  r--  -> 11616
      r  535808      96   rw-  -> 11520
      r  2784        72   r--
      r  3632        264  rw-
      r  992         32   rw-
    """
  (changes, unhelped) = advice_for(text)
  expect changes.map(change => change.0) == [2, 3, 4, 5, 7, 10, 11, 12] and unhelped == []
}

// Task a needs nine windows, one of them just to block the 32 bytes after x. The guard stops y from
// growing into those, so the least padding is for x to. Any other task then needs two windows for
// x. The next best is 256 bytes after v.
fn gap_beside_shared() -> Text {
  """
    shared
      x      0         8K      rw-
    task a
      y      0x2020    32      r--  -> 0x10_2020
      w      0x2040    32      rw-
      z      0x2060    0xdfa0  r--  -> 0x10_2060
      guard  1M        32      ---  -> 0x10_2000
      v      2M        0xff00  rwx
    {fillers(3)}
    """
}

test "a shared range isn't padded if that would take a window that another task can't spare" {
  expect advice_for("{gap_beside_shared()}task b\n{fillers(6)}") == ([(2, 0, 32)], [])
  expect advice_for("{gap_beside_shared()}task b\n{fillers(7)}") == ([(8, 0, 256)], [])
}

test "nor if that would undo what padding did for an earlier task" {
  earlier = "task b\nu 4M 1000 r-x\n{fillers(6)}"
  expect advice_for(earlier + gap_beside_shared()) == ([(2, 0, 24), (16, 0, 256)], [])
}

test "but a task that wouldn't fit anyway doesn't stand in its way" {
  expect advice_for("{gap_beside_shared()}task b\nu 4M 256 r-- -> 0x40_0001\n{fillers(7)}")
    == ([(2, 0, 32)], [1])
}

fn meets(a: (Int, Int), b: (Int, Int)) -> Bool { max(a.0, b.0) < min(a.1, b.1) }

test "advice helps the tasks that it says, breaks none, and takes no memory in use" (seed: u32) {
  var rng = random.new(seed)
  text = crowded_map(edit rng)
  map = map_file.parse(text)
  steps = 200_000
  misfits = misfits_in(map, steps)
  var effort = Effort()
  advice = advise(map, misfits, steps, edit effort)

  var lines = text.lines().map(line => "{line}"), memory = Map<Int, (Int, Int)>()
  ranges = map.shared + map.tasks.flat_map(task => task.ranges)
  for range in ranges {
    memory[range.line] = (range.target, range.target + range.end - range.start)
  }

  before = copy memory
  for _, change in advice.changes {
    (range, below, above) = (change.range, change.margin().below, change.margin().above)
    expect below >= 0 and above >= 0
    size = below + range.end - range.start + above
    lines[range.line - 1] =
      "r {range.start - below} {size} {range.permissions.letters()}" + " -> {range.target - below}"
    memory[range.line] = (range.target - below, range.target - below + size)
  }

  // Parsing would fail if a range had grown into another's addresses.
  padded = map_file.parse(lines.join("\n"))
  expect misfits_in(padded, steps).map(misfit => misfit.task) == advice.unhelped
  expect advice.unhelped.all(task => misfits.any(misfit => misfit.task == task))
  for line, grown in memory {
    own = before[line]
    for other_line, other in memory {
      if before[other_line] == own { continue }
      expect not meets((grown.0, own.0), other) and not meets((own.1, grown.1), other)
    }
  }
}

test "a buffer is padded up to all that its pool has, and its neighbors move over" {
  expect advice_for("pool p 0 3K\ntask a\nx 1M 1000 rw- in p\ntask b\ny 1M 2K rw- in p")
    == ([(3, 0, 24)], [])
}

test "only the largest ranges of a named buffer grow, and only upward" {
  text = "pool p 0 8K\ntask a\nx 1M 1000 rw- in p as b\ntask b\ny 2M SIZE r-- in p as b"
  expect advice_for(text.replace("SIZE", "1000")) == ([(3, 0, 24), (5, 0, 24)], [])
  expect advice_for(text.replace("SIZE", "512")) == ([(3, 0, 24)], [])
  expect advice_for(text.replace("SIZE", "2K")) == ([], [0])
  expect advice_for("pool p 0 8K\ntask a\nx 8 1016 rw- in p") == ([(3, 8, 0)], [])
  expect advice_for("pool p 0 8K\ntask a\nx 8 1016 rw- in p as b") == ([], [0])
}

// Task a needs a window of 4K, and the pool has just enough bytes.
test "padding isn't hidden by where the buffer happened to go" {
  text = "pool p 3K 8K\ntask a\nx 1M 3000 rw- in p\n{fillers(7)}task b\ny 1M 4K rw- in p\nz 2M 1K rw- in p"
  expect advice_for(text) == ([(3, 0, 72)], [])
}

// In the smaller pool, task b needs the only spot that allows a window of 4K, which leaves x 1K.
test "a buffer gets more padding if it has to make do with a poorer target" {
  others = "task b\ny 1M 3K rw- in p\n{fillers(7)}"
  text = "task a\nx 1M 2840 rw- in p\n{fillers(5)}{others}"
  expect advice_for("{text}pool p 0 64K") == ([(2, 0, 8)], [])
  expect advice_for("{text}pool p 0 6K") == ([(2, 0, 104)], [])
}

// Either x or y would save a window, and x takes fewer bytes.
test "padding that a pool has no room for gives way to padding elsewhere" {
  tasks = "task a\nx 1M 0xff00 rw- MEMORY\ny 2M 0xfe00 r-x\n{fillers(5)}task b\nz 1M 512 rw- in p\n"
  pooled = tasks.replace("MEMORY", "in p")
  expect advice_for("{pooled}pool p 0 65K") == ([(2, 0, 256)], [])
  expect advice_for("{pooled}pool p 0 0x1_0300\nguard 0xff00 256 ---") == ([(3, 0, 512)], [])

  fixed = tasks.replace("MEMORY", "-> 0")
  expect advice_for("{fixed}pool p 0xff00 768") == ([(2, 0, 256)], [])
  expect advice_for("{fixed}pool p 0xff00 512") == ([(3, 0, 512)], [])
}

test "if a pool has room to pad only some tasks, the first are padded" {
  tasks = List.filled_by(3, i => "task t{i}\nx 1M 0xff00 rw- in p\n{fillers(7)}").join("")
  expect advice_for("{tasks}pool p 0 0x2_ff00") == ([(2, 0, 256), (11, 0, 256)], [2])
}

// Task b fits as it is, but only in the one spot where task a could.
test "a task that fits is padded, if it can then give up its place to another" {
  tasks = "task a\nx 1M 5024 rw- in p\n{fillers(6)}task b\ny 1M 1440 rw- in p\n{fillers(6)}"
  expect advice_for("{tasks}pool p 4K 6656") == ([(2, 0, 96), (10, 0, 96)], [])
}

test "buffers that have to be placed end to end are padded at their outer edges" {
  ranges = "stack 1M 1000 rw- in p\nheap 0x10_03e8 3090 rw- in p"
  expect advice_for("pool p 0 64K\ntask a\n{ranges}") == ([(4, 0, 6)], [])
}

// Closing the gaps and rounding the end leaves one run of under 32K, which takes a few windows.
test "a linker's sections get no more padding than it takes to make them one" (seed: u32) {
  var rng = random.new(seed), text = "pool p 0 1M\ntask a\nstack 2M 3K rw- in p\n", end = 1 << 20
  var gaps = 0
  alignment = [1, 8, 16][rng.below(3)]
  for index in 0..rng.between(2, 12) {
    start = end.round_up(alignment)
    gaps += start - end
    end = start + [4, 256][rng.below(2)] * rng.between(1, 8) + 256 * rng.below(4)
    line = "s {start} {end - start} rw- in p{if rng.chance(0.2) { " as b{index}" } else { "" }}\n"
    text = if index == 0 and rng.chance(0.3) { "shared\n{line}{text}" } else { text + line }
  }

  (changes, unhelped) = advice_for(text)
  expect unhelped == []
  expect changes.sum(((_, below, above)) => below + above) <= gaps + end.round_up(32) - end
}
