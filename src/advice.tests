import random
import ./map_file
import ./samples { crowded_map, fillers }

const steps = 200_000

fn misfits_in(map: MemoryMap) -> List<Misfit> {
  _ = plan.make(map, steps) catch plan.NoPlan(no_plan) { return no_plan.misfits }
  []
}

// Returns each change as (line, below, above), and the tasks that it doesn't help.
fn advice_for(text: Str) -> (List<(Int, Int, Int)>, List<Size>) {
  map = map_file.parse(text)
  advice = advise(map, misfits_in(map), 10_000_000)
  changes = advice.changes.values().map(change => {
    (change.range.line, change.margin().below, change.margin().above)
  })

  (changes, advice.unhelped)
}

test "padding stays out of another task's memory, and out of a guard" {
  expect advice_for("task a\nx 0 1000 rw-\ntask b\ny 0 256 rw- -> 1K") == ([(2, 0, 24)], [])
  expect advice_for("task a\nx 0 1000 rw-\ntask b\ny 1010 1 ---") == ([], [0])
  expect advice_for("task a\nx 0 1000 rw-\nguard 1023 1 --- -> 1M") == ([], [0])
}

test "two tasks aren't given the same spare memory, unless it's for the same buffer" {
  expect advice_for("task a\nx 0 1000 rw-\ntask b\ny 1010 14 rw-") == ([], [0, 1])
  expect advice_for("task a\nx 0 1000 rw-\ntask b\ny 4K 1000 r-- -> 0")
    == ([(2, 0, 24), (4, 0, 24)], [])
}

test "a shared range is padded once, and not into any task's addresses" {
  expect advice_for("shared\nx 0 1000 r--\ntask a\ntask b") == ([(2, 0, 24)], [])
  expect advice_for("shared\nx 0 1000 r--\ntask a\ntask b\ny 1010 1 --- -> 1M") == ([], [0, 1])
}

test "a task's own range is padded if another task leaves a shared one no room" {
  first = "shared\nx 1M 0xffe0 r--\ntask a\ny 2M 0xff00 rw-\n{fillers(5)}"
  expect advice_for(first) == ([(2, 0, 32)], [])

  second = "task b\nz 0x10ffe0 32 rw-\n"
  expect advice_for(first + second) == ([(4, 0, 256)], [])
}

// Each task needs nine windows. Task a alone would have y padded, but only x can help task b.
test "a task's own range isn't padded if a later task's shared padding makes it fit anyway" {
  first = "shared\nx 1M 0xff00 r--\ntask a\ny 2M 0xffe0 rw-\n{fillers(5)}"
  expect advice_for(first) == ([(4, 0, 32)], [])
  expect advice_for("{first}task b\n{fillers(7)}") == ([(2, 0, 256)], [])
}

// This map was generated. Line 8's padding is needed until a later line's has been dropped.
test "padding is dropped even if it takes a second look to see that it isn't needed" {
  text = """
    shared
      r  11520       96   r--
      r  12512       480  --x  -> 274656
      r  4294966624  672  --x
      r  9824        96   rw-
    task a
      r  11616       768  r--
      r  535904      768  r--  -> 11616
      r  535808      96   rw-  -> 11520
      r  2784        72   r--
      r  3632        264  rw-
      r  992         32   rw-
    """
  (changes, unhelped) = advice_for(text)
  expect changes.map(change => change.0) == [2, 3, 4, 5, 7, 10, 11, 12] and unhelped == []
}

// Task a needs nine windows, one of them just to block the 32 bytes after x. The guard stops y from
// growing into those, so the least padding is for x to. Any other task then needs two windows for
// x. The next best is 256 bytes after v.
fn gap_beside_shared() -> Text {
  """
    shared
      x      0         8K      rw-
    task a
      y      0x2020    32      r--  -> 0x10_2020
      w      0x2040    32      rw-
      z      0x2060    0xdfa0  r--  -> 0x10_2060
      guard  1M        32      ---  -> 0x10_2000
      v      2M        0xff00  rwx
    {fillers(3)}
    """
}

test "a shared range isn't padded if that would take a window that another task can't spare" {
  expect advice_for("{gap_beside_shared()}task b\n{fillers(6)}") == ([(2, 0, 32)], [])
  expect advice_for("{gap_beside_shared()}task b\n{fillers(7)}") == ([(8, 0, 256)], [])
}

test "nor if that would undo what padding did for an earlier task" {
  earlier = "task b\nu 4M 1000 r-x\n{fillers(6)}"
  expect advice_for(earlier + gap_beside_shared()) == ([(2, 0, 24), (16, 0, 256)], [])
}

test "but a task that wouldn't fit anyway doesn't stand in its way" {
  expect advice_for("{gap_beside_shared()}task b\nu 4M 256 r-- -> 0x40_0001\n{fillers(7)}")
    == ([(2, 0, 32)], [1])
}

fn meets(a: (Int, Int), b: (Int, Int)) -> Bool { max(a.0, b.0) < min(a.1, b.1) }

test "advice helps the tasks that it says, breaks none, and takes no memory in use" (seed: u32) {
  var rng = random.new(seed)
  text = crowded_map(edit rng)
  map = map_file.parse(text)
  misfits = misfits_in(map)
  advice = advise(map, misfits, steps)

  var lines = text.lines().map(line => "{line}"), memory = Map<Int, (Int, Int)>()
  ranges = map.shared + map.tasks.flat_map(task => task.ranges)
  for range in ranges {
    memory[range.line] = (range.target, range.target + range.end - range.start)
  }

  before = copy memory
  for _, change in advice.changes {
    (range, below, above) = (change.range, change.margin().below, change.margin().above)
    expect below >= 0 and above >= 0
    size = below + range.end - range.start + above
    lines[range.line - 1] =
      "r {range.start - below} {size} {range.permissions.letters()}" + " -> {range.target - below}"
    memory[range.line] = (range.target - below, range.target - below + size)
  }

  // Parsing would fail if a range had grown into another's addresses.
  expect misfits_in(map_file.parse(lines.join("\n"))).map(misfit => misfit.task) == advice.unhelped
  expect advice.unhelped.all(task => misfits.any(misfit => misfit.task == task))
  for line, grown in memory {
    own = before[line]
    for other_line, other in memory {
      if before[other_line] == own { continue }
      expect not meets((grown.0, own.0), other) and not meets((own.1, grown.1), other)
    }
  }
}
