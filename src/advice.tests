import random
import ./map_file

const steps = 200_000

fn misfits_in(map: MemoryMap) -> List<Misfit> {
  _ = plan.make(map, steps) catch plan.NoPlan(no_plan) { return no_plan.misfits }
  []
}

// Returns each change as (line, below, above), and the tasks that it doesn't help.
fn advice_for(text: Str) -> (List<(Int, Int, Int)>, List<Size>) {
  map = map_file.parse(text)
  advice = advise(map, misfits_in(map), 10_000_000)
  changes = advice.changes.map(change => {
    (change.range.line, change.margin.below, change.margin.above)
  })

  (changes, advice.unhelped)
}

test "padding stays out of another task's memory, and out of a guard" {
  expect advice_for("task a\nx 0 1000 rw-\ntask b\ny 0 256 rw- -> 1K") == ([(2, 0, 24)], [])
  expect advice_for("task a\nx 0 1000 rw-\ntask b\ny 1010 1 ---") == ([], [0])
  expect advice_for("task a\nx 0 1000 rw-\nguard 1023 1 --- -> 1M") == ([], [0])
}

test "two tasks aren't given the same spare memory, unless it's for the same buffer" {
  expect advice_for("task a\nx 0 1000 rw-\ntask b\ny 1010 14 rw-") == ([], [0, 1])
  expect advice_for("task a\nx 0 1000 rw-\ntask b\ny 4K 1000 r-- -> 0")
    == ([(2, 0, 24), (4, 0, 24)], [])
}

test "a shared range is padded once, and not into any task's addresses" {
  expect advice_for("shared\nx 0 1000 r--\ntask a\ntask b") == ([(2, 0, 24)], [])
  expect advice_for("shared\nx 0 1000 r--\ntask a\ntask b\ny 1010 1 --- -> 1M") == ([], [0, 1])
}

test "a task's own range is padded if another task leaves a shared one no room" {
  fillers =
    List.filled_by(5, i => "f {0x8000_0000 + i * 512} 256 r-- -> {(i + 1) << 28}\n").join("")
  first = "shared\nx 1M 0xffe0 r--\ntask a\ny 2M 0xff00 rw-\n{fillers}"
  expect advice_for(first) == ([(2, 0, 32)], [])

  second = "task b\nz 0x10ffe0 32 rw-\n"
  expect advice_for(first + second) == ([(4, 0, 256)], [])
}

// A few tasks whose ranges are crowded together, at their addresses and in memory.
fn crowded_map(edit rng: random.Rng) -> Text {
  var sections: List<Text> = ["shared\n", "task a\n", "task b\n", "task c\n"], start = 0
  for _ in 0..rng.between(4, 24) {
    grain = [8, 32, 32, 256][rng.below(4)]
    start = (start + rng.below(3000)).round_up(grain)
    size = grain * rng.between(1, 40)
    rights = ["r--", "rw-", "rw-", "r-x", "---"][rng.below(5)]
    target = start + [0, 0, 0, 0x4000, 0x10_0000][rng.below(5)]
    line = "r {start} {size} {rights} -> {target}\n"
    section = rng.below(4)
    sections[section].add(line)
    if section == 1 and rng.chance(0.2) { sections[2].add(line) }
    start += size
  }

  sections.join("")
}

fn meets(a: (Int, Int), b: (Int, Int)) -> Bool { max(a.0, b.0) < min(a.1, b.1) }

test "advice helps the tasks that it says, breaks none, and takes no memory in use" (seed: u32) {
  var rng = random.new(seed)
  text = crowded_map(edit rng)
  map = map_file.parse(text)
  misfits = misfits_in(map)
  advice = advise(map, misfits, steps)

  var lines = text.lines().map(line => "{line}"), memory = Map<Int, (Int, Int)>()
  ranges = map.shared + map.tasks.flat_map(task => task.ranges)
  for range in ranges {
    memory[range.line] = (range.target, range.target + range.end - range.start)
  }

  before = copy memory
  for change in advice.changes {
    (range, below, above) = (change.range, change.margin.below, change.margin.above)
    expect below >= 0 and above >= 0
    size = below + range.end - range.start + above
    lines[range.line - 1] =
      "r {range.start - below} {size} {range.permissions.letters()}" + " -> {range.target - below}"
    memory[range.line] = (range.target - below, range.target - below + size)
  }

  // Parsing would fail if a range had grown into another's addresses.
  expect misfits_in(map_file.parse(lines.join("\n"))).map(misfit => misfit.task) == advice.unhelped
  expect advice.unhelped.all(task => misfits.any(misfit => misfit.task == task))
  for line, grown in memory {
    own = before[line]
    for other_line, other in memory {
      if before[other_line] == own { continue }
      expect not meets((grown.0, own.0), other) and not meets((own.1, grown.1), other)
    }
  }
}
