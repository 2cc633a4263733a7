import random
import ./map_file
import ./memory_map { Range }
import ./pool_check { Targets }
import ./samples { fillers, plan_for, pooled_map, sections }

const steps = 200_000_000

fn outcome_for(text: Str) -> Outcome { place(map_file.parse(text), steps).answer }

// Returns none if a pool fails. The targets have to pass their check.
fn placed_map(text: Str) -> MemoryMap? {
  :placed(choice) = outcome_for(text) else return none
  pool_check.accept(map_file.parse(text), choice.targets)
}

fn targets_for(text: Str) -> List<Int> {
  placed = placed_map(text) else panic("a pool failed")
  placed.pooled_ranges().map(range => Int(range.target))
}

test "with room to spare, the largest buffer goes first, and ties go in the map's order" {
  text = "pool p 0 64K\ntask a\nx 1M 1K rw- in p\ny 2M 3K rw- in p\nshared\nz 3M 3K r-- in p"
  expect targets_for(text) == [3072, 0, 4096]
}

test "a buffer's first range is relocated by a round amount, wherever it starts" {
  expect targets_for("pool p 0 64K\ntask a\nx 0x10_0120 1K rw- in p") == [0x120]
  expect targets_for("pool p 0 4G\ntask a\nx 0 4G rw- in p") == [0]
}

test "a named buffer is as large as its largest range" {
  text = "pool p 0 4K\ntask a\nx 1M 1K rw- in p as b\ny 2M 2K r-- in p as b\nz 3M 1K rw- in p"
  expect targets_for(text) == [0, 0, 2048]
}

test "a pool fails if it's a byte short, or if no window could reach its memory" {
  expect outcome_for("pool p 0 1023\ntask a\nx 1M 1K rw- in p")
    == :no_room([FailedPool { pool: 0, trouble: :too_small(1024, 1023) }])
  expect outcome_for("pool p 0 1K\npool q 0x1010 1K\ntask a\nx 1M 1K rw- in q")
    == :no_room([FailedPool { pool: 1, trouble: :no_placement }])
}

// Returns none if there's no plan.
fn windows_in(placed: MemoryMap) -> Int? {
  accepted = plan_for(placed, steps) catch plan.NoPlan(_) { return none }
  accepted.settings.sum(settings => settings.count(window => window.is_on()))
}

fn windows_for(text: Str) -> Int? { windows_in(try placed_map(text)) }

fn misfits_for(text: Str) -> Int {
  placed = placed_map(text) else panic("a pool failed")
  placed.tasks.count(task => not plan.fits(placed, task, steps))
}

// Each task has a 3K stack in the pool p, and this many windows left for it.
fn stacks(spare_windows: [Size]) -> Text {
  var text = ""
  for task, spare in spare_windows {
    text.add("task t{task}\ns 1M 3K rw- in p\n{fillers(8 - spare)}")
  }

  text
}

test "three tasks' 3K stacks fit a pool of 9K, and each gets the alignment that it needs" {
  expect targets_for("pool p 0 9K\n{stacks([8, 8, 8])}") == [0, 3072, 6144]
  expect targets_for("pool p 0 9K\n{stacks([2, 3, 1])}") == [6144, 3072, 0]
  expect targets_for("pool p 1K 9K\n{stacks([1, 3, 3])}")[0] == 4096
}

test "where not every task can fit, no more are given up than have to be" {
  expect misfits_for("pool p 0 9K\n{stacks([1, 1, 1])}") == 2
  expect misfits_for("pool p 0 38K\n{stacks(List.filled(10, 1))}") == 1
  expect misfits_for("pool p 0 12K\n{stacks([0, 3, 2, 1])}") == 1
}

test "a range that crosses a round address may need more alignment than its size" {
  expect windows_for("pool p 2K 62K\ntask a\nx 3K 2K rw- in p\n{fillers(7)}") == 8
}

test "a named buffer is aligned for the range that needs it, even if that isn't the first" {
  text = "pool p 0 64K\ntask a\nx 1K 1K r-- in p as b\ntask b\ny 1M 16K rw- in p as b"
  expect windows_for(text) == 2
}

test "buffers are shared out among a pool's gaps, even if the largest can't go in the first" {
  ranges =
    "shared\nguard 6K 1K ---\ntask a\nx 1M 4K rw- in p\ntask b\ny 1M 3K rw- in p\nz 2M 3K rw- in p"
  expect targets_for("pool p 0 11K\n{ranges}")[0] == 7168
}

test "the steps bound the search" {
  searched = place(map_file.parse("pool p 0 9K\n{stacks([8, 8, 8])}"), 1)
  expect searched.answer == :no_room([FailedPool { pool: 0, trouble: :no_placement }])
  expect searched.effort.was_cut_short
}

fn buffer_name(range: Range) -> Text { range.pooled?.buffer else "line {range.line}" }

// The way by hand that NOTES.md describes under "Pools", word for word. It returns none if a
// buffer finds no room.
fn plainly_by_hand(map: MemoryMap) -> MemoryMap? {
  ranges = map.all_ranges().sorted_by(range => range.line)
  var taken =
    ranges.filter(range => range.pooled is none).map(range => (Int(range.target), range.size()))
  firsts = ranges.filter(range => {
    range.pooled is not none
      and not ranges.any(
        other => other.line < range.line and buffer_name(other) == buffer_name(range)
      )
  })

  buffers = firsts.map(first => ranges.filter(range => buffer_name(range) == buffer_name(first)))
  var targets = Targets()
  for buffer in buffers.sorted_by(buffer => -largest_size(buffer)) {
    size = largest_size(buffer)
    var rounded = 1 << map.smallest
    while rounded < size { rounded *= 2 }

    pool = try map.pools.first_where(pool => buffer[0].pooled?.pool == pool.name)
    var at = pool.start + (buffer[0].start - pool.start).floor_mod(rounded)
    while taken.any(((start, bytes)) => at < start + bytes and start < at + size) { at += rounded }
    if at + size > pool.end { return none }
    taken.push((at, size))
    for range in buffer { targets[range.line] = at }
  }

  pool_check.with_targets(map, targets)
}

fn largest_size(ranges: [Range]) -> Int { ranges.map(range => range.size()).max() else 0 }

test "it does at least as well as placing the buffers by hand" (seed: u32) {
  var rng = random.new(seed)
  text = pooled_map(edit rng, 32)
  planned = windows_for(text)
  by_hand = windows_in(plainly_by_hand(map_file.parse(text)) else return) else return
  expect planned is some(windows) and windows <= by_hand
}

// The buffers are laid end to end in some order, and each task is left no spare window.
test "it finds a placement that fills the pool exactly" (seed: u32) {
  var rng = random.new(seed), text = "", end = 0x0200_0000 + 1024 * rng.below(4)
  start = end
  var tasks =
    List<(Text, Text)>.filled_by(rng.between(2, 5), task => ("task t{task}\n", "task t\n"))
  for index in 0..tasks.size + 2 {
    if rng.chance(0.2) {
      text.add("shared\nguard {end} 1K ---\n")
      end += 1024
    }

    size = 1024 * [1, 2, 3, 3, 4][rng.below(5)]
    edit task = tasks[index % tasks.size]
    task.0.add("b {index + 1}M {size} rw- in p\n")
    task.1.add("b {index + 1}M {size} rw- -> {end}\n")
    end += size
  }

  rng.shuffle(edit tasks)
  for (pooled, fixed) in tasks {
    text.add(pooled + fillers(8 - (windows_for(fixed) else panic("8K takes at most 8 windows"))))
  }

  expect windows_for("pool p {start} {end - start}\n{text}") is not none
}

test "buffers that meet partway through a slice are placed end to end" {
  ranges = "heap 0x10_03e8 3096 rw- in p\nstack 1M 1000 rw- in p"
  expect targets_for("pool p 0 64K\n{each("task a", "task a\nshared")}\n{ranges}") == [1000, 0]
}

test "more buffers than windows fit if they touch, and so can share one" {
  ranges = List.filled_by(12, i => "x {0x10_0000 + i * 768} 768 rw- in p\n").join("")
  expect windows_for("pool p 0 64K\ntask a\n{ranges}") is not none
}

// If there are none, the targets have to pass their check.
fn failed_pools_for(text: Str) -> List<Size> {
  match outcome_for(text) {
    :no_room(failed_pools) => failed_pools.map(failed => failed.pool)
    :placed(choice) => {
      _ = pool_check.accept(map_file.parse(text), choice.targets)
      []
    }
  }
}

// A pool with buffers that were laid end to end in it, and are listed in another order.
fn full_pool(edit rng: random.Rng, name: Str, start: Int, count: Size) -> Text {
  var end = start, text = "", tasks = List<Text>()
  for index in 0..count {
    if rng.chance(0.3) {
      text.add("shared\nguard {end} 96 ---\n")
      end += 96
    }

    size = 32 * rng.between(1, 40)
    tasks.push("task {name}{index}\nx {0x3000_0000 + end % 256} {size} rw- in {name}\n")
    end += size
  }

  rng.shuffle(edit tasks)
  "pool {name} {start} {end - start}\n{text}{tasks.join("")}"
}

test "a pool of up to twelve buffers that can be placed doesn't fail, even if another does" (
  seed: u32,
) {
  var rng = random.new(seed)
  text = full_pool(edit rng, "p", 32 * rng.below(8), [rng.between(1, 12), 12][rng.below(2)])
  if rng.chance(0.8) {
    expect failed_pools_for(text) == []
  } else {
    // Each of these has to begin at a multiple of 256, and the search spends its steps on them.
    others = List.filled_by(20, i => "task q{i}\nx 1M 288 rw- in q\n").join("")
    expect failed_pools_for("{text}pool q 2M 8K\n{others}") == [1]
  }
}

// Tries each buffer first, at the lowest target from `at` that a window could reach.
fn fit_in_some_order(buffers: [Range], at: Int, guard: Range, end: Int) -> Bool {
  buffers.is_empty() or buffers.any(first => {
    var target = at + (first.start - at).floor_mod(256)
    while target < guard.end and guard.start < target + first.size() { target += 256 }
    rest = buffers.filter(other => other.line != first.line)
    target + first.size() <= end and fit_in_some_order(rest, target + first.size(), guard, end)
  })
}

test "a small pool fails just when no order of its buffers would do" (seed: u32) {
  var rng = random.new(seed), text = "shared\nguard {rng.below(4000)} 40 ---\n", end = 40
  for task in 0..rng.between(1, 7) {
    size = 32 * rng.between(1, 30)
    text.add("task t{task}\nx {0x10_0000 + 32 * rng.below(8)} {size} rw- in p\n")
    end += size + rng.below(200)
  }

  text.add("pool p 0 {end}")
  map = map_file.parse(text)
  expect failed_pools_for(text).is_empty()
    == fit_in_some_order(map.pooled_ranges(), 0, map.shared[0], end)
}

// The pool is often tight, and cut in two, so that not all that touch can be placed as one.
test "an `as` that no other range gives never costs a plan" (seed: u32) {
  var rng = random.new(seed), lines = List<Text>()
  for task in 0..rng.between(1, 3) {
    lines.push("task t{task}\nstack 2M 3K rw- in p\n{fillers(rng.below(4))}")
    lines.append(sections(edit rng, 1 << 20, rng.between(2, 6), [4, 256][rng.below(2)]))
  }

  bytes = map_file.parse("pool p 0 1\n{lines.join("\n")}").pooled_ranges().sum(r => r.size())
  size = bytes + 256 * [1, 4, 999][rng.below(3)]
  pool = "pool p 0 {size}\nshared\nguard {rng.below(size).round_down(256)} 256 ---\n"
  var had_plan = windows_for(pool + lines.join("\n")) is not none
  for index in rng.sample(List<Size>.filled_by(lines.size, index => index), 3) {
    if not lines[index].ends_with("in p") { continue }
    lines[index].add(" as b{index}")
    has_plan = windows_for(pool + lines.join("\n")) is not none
    expect has_plan or not had_plan
    had_plan = has_plan
  }
}

test "buffers that touch get a plan in a roomy pool, whichever are shared or named" (seed: u32) {
  var rng = random.new(seed), parts: List<Text> = ["shared\n", "task a\n", "task b\n"]
  lines = sections(edit rng, 1 << 20, rng.between(2, 12), [4, 256][rng.below(2)])

  // Task b has them all too, as the same buffers, or there's no task b.
  has_twin = rng.chance(0.5)
  for index, line in lines {
    section = rng.below(2)
    name = if has_twin or rng.chance(0.5) { " as b{index}" } else { "" }
    parts[section].add("{line}{name}\n")
    if section == 1 { parts[2].add("{line}{name}\n") }
  }

  expect windows_for("pool p 0 1M\n{parts[..2 + Int(has_twin)].join("")}") is not none
}

test "one task may have a buffer below a named one, and another above it" {
  first = "task a\nx 1M 1K rw- in p\nlog 0x10_0400 1K rw- in p as log\n{fillers(7)}"
  second = "task b\nlog 0x20_0400 1K rw- in p as log\ny 0x20_0800 1K rw- in p\n{fillers(7)}"
  expect windows_for("pool p 0 1M\n{first}{second}task c\nz 3M 2K rw- in p") == 17
}

test "buffers aren't joined in a ring, or partway through a named one" {
  ring = "task a\nx 0 1000 rw- in p as x\ny 1000 24 rw- in p as y\n"
    + "task b\ny 1000 24 rw- in p as y\nx 1024 1000 rw- in p as x"
  expect misfits_for("pool p 0 1M\n{ring}") == 1

  inside = "task a\nx 0 1000 rw- in p as x\ny 1000 24 rw- in p\ntask b\nx 0 2K rw- in p as x"
  expect misfits_for("pool p 0 1M\n{inside}") == 1
}

// The guard leaves room for one buffer below it and three above, which have to be placed as one.
test "a run that's too long for its pool is cut, wherever the names are" {
  first = each("", " as first")
  ranges = "w 0 768 rw- in p{first}\nx 768 768 rw- in p\ny 1536 768 rw- in p\nz 2304 768 rw- in p"
  expect windows_for("pool p 0 3328\ntask a\nguard 1M 256 --- -> 768\n{fillers(2)}{ranges} as z")
    is not none
}
