// Helpers that write requests for tests.
import random
import ./board { Window }
import ./map_file
import ./memory_map { Range }
import ./model { window_of }

// Reads ranges as they're written in a map, and puts them in order as the planner does.
pub fn ranges_in(lines: Str) -> List<Range> {
  map = map_file.parse("task t\n{lines}")
  map.ranges_of(map.tasks[0])
}

pub fn map_lines(ranges: [Range]) -> Text {
  var lines = ""
  for range in ranges {
    lines.add("{range.name} {range.start} {range.size()} {range.permissions.letters()}")
    lines.add(" -> {range.target}\n")
  }

  lines
}

// Returns legal windows that are near one address, so that they overlap.
pub fn crowded_windows(edit rng: random.Rng, count: Size) -> List<Window> {
  levels = rng.between(1, if rng.chance(0.5) { 6 } else { 25 })
  lowest = rng.between(8, 33 - levels)
  center = rng.below(1 << 32)
  offsets = [0, 0, 1 << 31, rng.below(1 << 32)]
  List.filled_by(count, _ => {
    level = lowest + rng.below(levels)
    base = ((center >> level) ^ rng.below(min(3, 1 << (32 - level)))) << level
    target = base ^ offsets[rng.below(4)].round_down(1 << level)
    window_of(base, target, level, rng.below(256) & rng.below(256), rng.below(4))
  })
}

// A few tasks whose ranges are crowded together, at their addresses and in memory.
pub fn crowded_map(edit rng: random.Rng) -> Text {
  var sections: List<Text> = ["shared\n", "task a\n", "task b\n", "task c\n"], start = 0
  for _ in 0..rng.between(4, 24) {
    grain = [8, 32, 32, 256][rng.below(4)]
    start = (start + rng.below(3000)).round_up(grain)
    size = grain * rng.between(1, 40)
    rights = ["r--", "rw-", "rw-", "r-x", "---"][rng.below(5)]
    target = start + [0, 0, 0, 0x4000, 0x10_0000][rng.below(5)]
    line = "r {start} {size} {rights} -> {target}\n"
    section = rng.below(4)
    sections[section].add(line)
    if section == 1 and rng.chance(0.2) { sections[2].add(line) }
    start += size
  }

  sections.join("")
}
