// Helpers that write maps for tests, and read them.
import random
import ./board { Window }
import ./budget { Effort }
import ./map_file
import ./memory_map { MemoryMap, Range }
import ./model { window_of }
import ./padding_check
import ./plan { Misfit, Plan }

// Reads ranges as they're written in a map, and puts them in order as the planner does.
pub fn ranges_in(lines: Str) -> List<Range> {
  map = map_file.parse("task t\n{lines}")
  map.ranges_of(map.tasks[0])
}

// Plans a map whose buffers have been placed.
pub fn plan_for(placed: MemoryMap, steps: Int) -> Plan {
  var effort = Effort()
  plan.make(placed, steps, edit effort)
}

// Places the map's buffers, if it has any, and returns the tasks that then don't fit.
pub fn misfits_in(map: MemoryMap, steps: Int) -> List<Misfit> {
  placed = padding_check.as_placed(map, steps) else panic("a pool failed")
  _ = plan_for(placed, steps) catch plan.NoPlan(no_plan) { return no_plan.misfits }
  []
}

pub fn map_lines(ranges: [Range]) -> Text {
  var lines = ""
  for range in ranges {
    lines.add("{range.name} {range.start} {range.size()} {range.permissions.letters()}")
    lines.add(" -> {range.target}\n")
  }

  lines
}

// Returns legal windows that are near one address, so that they overlap.
pub fn crowded_windows(edit rng: random.Rng, count: Size) -> List<Window> {
  levels = rng.between(1, if rng.chance(0.5) { 6 } else { 25 })
  lowest = rng.between(8, 33 - levels)
  center = rng.below(1 << 32)
  offsets = [0, 0, 1 << 31, rng.below(1 << 32)]
  List.filled_by(count, _ => {
    level = lowest + rng.below(levels)
    base = ((center >> level) ^ rng.below(min(3, 1 << (32 - level)))) << level
    target = base ^ offsets[rng.below(4)].round_down(1 << level)
    window_of(base, target, level, rng.below(256) & rng.below(256), rng.below(4))
  })
}

// A few tasks whose ranges are crowded together, at their addresses and in memory.
pub fn crowded_map(edit rng: random.Rng) -> Text {
  var sections: List<Text> = ["shared\n", "task a\n", "task b\n", "task c\n"], start = 0
  for _ in 0..rng.between(4, 24) {
    grain = [8, 32, 32, 256][rng.below(4)]
    start = (start + rng.below(3000)).round_up(grain)
    size = grain * rng.between(1, 40)
    rights = ["r--", "rw-", "rw-", "r-x", "---"][rng.below(5)]
    target = start + [0, 0, 0, 0x4000, 0x10_0000][rng.below(5)]
    line = "r {start} {size} {rights} -> {target}\n"
    section = rng.below(4)
    sections[section].add(line)
    if section == 1 and rng.chance(0.2) { sections[2].add(line) }
    start += size
  }

  sections.join("")
}

// Each of these lines takes a window, and no padding could make two of them share one.
pub fn fillers(count: Size) -> Text {
  List.filled_by(count, i => "f {0x8000_0000 + i * 512} 256 r-- -> {(i + 1) << 28}\n").join("")
}

// A few tasks with buffers in two pools, and fixed ranges in and beside those. A `grain` of 32
// keeps every edge on a slice's.
pub fn pooled_map(edit rng: random.Rng, grain: Int) -> Text {
  var sections: List<Text> = ["shared\n", "task a\n", "task b\n", "task c\n"]
  for index in 0..rng.between(2, 10) {
    start = ((index + 1) << 20) + [0, 0, 0, 0x400, 0xf00, 0x120 - grain][rng.below(6)]
    size =
      [1024, 3072, 1024 - grain, 256 * rng.between(1, 20), grain * rng.between(1, 99)][rng.below(5)]
    fixed = 0x2000_0000 + 256 * rng.below(48) + start % 256
    memory = ["in p", "in p", "in q", "in p as x", "in q as y", "-> {fixed}"][rng.below(6)]
    rights = if memory.starts_with("->") and rng.chance(0.3) {
      "---"
    } else {
      ["rw-", "r--"][rng.below(2)]
    }

    sections[if rng.chance(0.1) { 0 } else { rng.between(1, 3) }].add(
      "r {start} {size} {rights} {memory}\n"
    )
  }

  // These may be placed as one.
  if rng.chance(0.3) {
    size = grain * rng.between(1, 99)
    sections[2].add("r 0 {size} rw- in p\nr {size} {grain * rng.between(1, 99)} rw- in p\n")
  }

  sections[1].add(fillers(rng.below(6)))
  sections.join("")
    + "pool p {0x2000_0000 + 256 * rng.below(9)} {256 * rng.between(16, 80)}\n"
    + "pool q {0x3000_0000 + 8 * rng.below(99)} {8 * rng.between(256, 2000)}\n"
}

// The lines of some buffers in the pool p, which follow each other from `start` as a linker's
// sections do. Each size is a multiple of `grain`, and the last ends at a multiple of 256.
pub fn sections(edit rng: random.Rng, start: Int, count: Size, grain: Int) -> List<Text> {
  var end = start
  List.filled_by(count, index => {
    from = end
    end = from + grain * rng.between(1, 2048 / grain)
    if index == count - 1 { end = end.round_up(256) }
    "s {from} {end - from} rw- in p"
  })
}

// A few tasks with buffers that may touch or be named, in a pool with little to spare.
pub fn tight_map(edit rng: random.Rng) -> Text {
  var text = ""
  for task in 0..rng.between(1, 4) {
    text.add("task t{task}\n{fillers(rng.below(6))}x 2M {8 * rng.between(1, 400)} rw- in p\n")
    for index, line in sections(edit rng, 1 << 20, rng.below(4), [4, 256][rng.below(2)]) {
      text.add(if rng.chance(0.3) { "{line} as b{task}.{index}\n" } else { "{line}\n" })
    }
  }

  bytes = map_file.parse("pool p 0 1\n{text}").pooled_ranges().sum(range => range.size())
  size = bytes + 256 * rng.between(1, 8)
  "pool p 0 {size}\n{text}shared\nguard 3M 256 --- -> {rng.below(size).round_down(256)}\n"
}
