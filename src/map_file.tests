import random
import tasks
import ./board { Permissions }

const sample = """
  smallest-window 32  # as on an ARMv7-M
  switch radio -> idle
  task radio
    stack 0x2000_0000 6K rw- -> 0x2001_0000
  shared
    code  0 192K r-x
  task idle
  switch radio -> idle
  """

const pooled_sample = "pool p 0 8K\ntask a\nx 0 1K rw- in p\ny 1K 1K r-- in p as b\n"

test "a map with every kind of line" {
  code = Range {
    name: "code",
    line: 6,
    start: 0,
    end: 0x3_0000,
    target: 0,
    permissions: Permissions { can_read: true, can_execute: true },
  }

  stack = Range {
    name: "stack",
    line: 4,
    start: 0x2000_0000,
    end: 0x2000_1800,
    target: 0x2001_0000,
    permissions: Permissions { can_read: true, can_write: true },
  }

  map = parse(each(sample, "\u{feff}" + sample.replace("\n", "\r\n")))
  expect map.smallest == 5 and map.shared == [code]
  expect map.tasks == [Task { name: "radio", ranges: [stack] }, Task { name: "idle", ranges: [] }]
  expect map.switches == [Switch { from: 0, to: 1 }]
  expect map.ranges_of(map.tasks[0]) == [code, stack]
}

test "by default, windows start at 256 bytes and any task may follow any other" {
  map = parse("task a\ntask b\ntask c")
  expect map.smallest == 8
  expect map.switches.map(switch => (switch.from, switch.to))
    == [(0, 1), (0, 2), (1, 0), (1, 2), (2, 0), (2, 1)]
}

test "* may stand before a switch's arrow, and not after it" {
  map = parse("switch * -> b\ntask a\ntask b\nswitch a -> b\nswitch * -> b")
  expect map.switches == [Switch { from: none, to: 1 }, Switch { from: 0, to: 1 }]
  expect refusal("task a\nswitch {each("a", "*")} -> *") == "line 2: there's no task called '*'"
  expect refusal("task a\nswitch ** -> a") == "line 2: there's no task called '**'"
  expect parse("task *") fails :on_line(1, :bad_name(_))
}

test "ranges may touch, fill the address space, share memory and be named like keywords" {
  expect parse("task a\n task 0 1 r--\n switch 1 1 r-- -> 0\ntask b\n shared 0 4G rwx") succeeds
}

test "a pool may stand anywhere, touch another, and doesn't end a section" {
  map = parse("pool a 0 1K\ntask a\npool b 1K 0xffff_fc00\npool 0 1K rw-\npool 1K 1K ---")
  expect map.pools == [
    Pool { name: "a", line: 1, start: 0, end: 1024 },
    Pool { name: "b", line: 3, start: 1024, end: 1 << 32 },
  ]

  expect map.tasks[0].ranges.map(range => range.line) == [4, 5]
}

test "a range may be in a pool that comes later, and may name its buffer" {
  map = parse("task a\npool 0 1K rw- in in\nshared\nx 1K 1K r-- in in as as\npool in 1M 1K")
  expect map.pooled_ranges().map(range => (range.line, range.pooled)) == [
    (2, Frozen.of(Pooled { pool: "in", buffer: none })),
    (4, Frozen.of(Pooled { pool: "in", buffer: "as" })),
  ]
}

fn any_spelling(edit rng: random.Rng, number: Int) -> Text {
  match rng.below(4) {
    0 => "{number}"
    1 => "0x{(number >> 16).hex(4)}_{(number & 0xffff).hex(4).upper_ascii()}"
    2 if number % 1024 == 0 => "{number / 1024}K"
    else => "0x{number.hex(1)}"
  }
}

// The claims say what an accepted map means, but a reader that refused every map would meet them.
test "a valid map is accepted, however it's laid out" (seed: u32, rights: List<Permissions>) {
  var rng = random.new(seed), lines: List<Text> = ["task t0"], section = 1
  var sections = List.filled(2, List<Range>())  // the shared ranges, and then each task's
  for index, permissions in rights {
    match rng.below(8) {
      0 => lines.push(["", " \t", "# task t0", "#x 0 1 rwx"][rng.below(4)])
      1 => {
        lines.push("shared # again")
        section = 0
      }
      2 => {
        lines.push("task\tt{sections.size - 1}")
        section = sections.size
        sections.push([])
      }
      else => {}
    }

    name = ["task", "shared", "switch", "smallest-window", "A.b_9"][rng.below(5)]
    (start, size) = ((index ^ 5) << 16, rng.between(1, 64) << rng.below(11))
    target = if rng.chance(0.5) { start } else { rng.below((1 << 32) - size + 1) }
    var line = "{name} {any_spelling(edit rng, start)}\t{any_spelling(edit rng, size)}"
    line.add("  {permissions.letters()}")
    if target != start { line.add(" -> {any_spelling(edit rng, target)}") }
    lines.push(line + ["", " ", "# -> 0"][rng.below(3)])
    range = Range { name, line: lines.size, start, end: start + size, target, permissions }
    sections[section].push(range)
  }

  map = parse(lines.join(["\n", "\r\n"][rng.below(2)]))
  expect [map.shared] + map.tasks.map(task => task.ranges) == sections
}

fn refusal(text: Str) -> Text {
  _ = parse(text) catch error { return error.message() }
  "accepted"
}

test refusal {
  "# nothing"                            => "the map has no tasks"
  "x 0 1 r--"                            => "line 1: a range has to come after 'shared' or 'task NAME'"
  "task a/b"                             => "line 1: 'a/b' isn't a name: use letters, digits, _, - and ."
  "task a\ntask a"                       => "line 2: there's already a task called a"
  "task a\nswitch a -> b"                => "line 2: there's no task called 'b'"
  "task a\nx 0 1k r--"                   => "line 2: '1k' isn't a number such as 4096, 0x2000_0000 or 192K"
  "task a\nx 0 1 rw"                     => "line 2: 'rw' isn't permissions such as r-x or rw-"
  "task a\nx 0 0 r--"                    => "line 2: a range can't be empty"
  "task a\nx 1 4G r-- -> 0"              => "line 2: the range or its target goes past 0xffffffff"
  "task a\nx 0 2 r-- -> 0xffffffff"      => "line 2: the range or its target goes past 0xffffffff"
  "task a\nx 8 1 r--\ny 0 9 r--"         => "line 3: the range overlaps x, on line 2"
  "shared\nx 0 9 ---\ntask a\ny 8 1 r--" => "line 4: the range overlaps x, on line 2"
  "smallest-window 8\nsmallest-window 8" => "line 2: the smallest window was already given"
}

test "a pool that's wrong is refused" {
  expect refusal("pool p 0 0") == "line 1: a pool can't be empty"
  expect refusal("pool p {each("1 4G", "4G 1", "1 9223372036854775807")}")
    == "line 1: the pool goes past 0xffffffff"
  expect refusal("pool p 8 8\npool q {each("0 9", "15 1", "0 1K")}")
    == "line 2: the pool overlaps p, on line 1"
  expect refusal("pool p 0 8\npool p 8 8") == "line 2: there's already a pool called p"
  expect parse("pool p/q 0 8") fails :on_line(1, :bad_name(_))
}

test "a pooled range that's wrong is refused" {
  pools = "pool p 0 8K\npool q 8K 8K\ntask a\n"
  expect refusal(pools + "x 0 1K rw- in r") == "line 4: there's no pool called 'r'"
  expect refusal(pools + "x 0 1K --- in p{each("", " as b")}")
    == "line 4: a range with no permissions can't be placed in a pool"
  expect refusal(pools + "x 0 1K rw- in p as b\nshared\ny 1K 1K r-- in q as b")
    == "line 6: b is already in p, on line 4"
  expect parse(pools + "x 0 1K rw- in p as a/b") fails :on_line(4, :bad_name(_))
  for ending in ["in", "in p as", "as b", "in p -> 0", "-> 0 in p", "in p as b c"] {
    expect parse(pools + "x 0 1K rw- {ending}") fails :on_line(4, :unknown_line)
  }
}

test "a smallest window that no board could have, or an unknown line, is refused" {
  expect parse("smallest-window {each("0", "4", "24", "8G")}") fails :on_line(
    1,
    :bad_smallest_window,
  )
  expect parse(each("task", "x 0 1", "x 0 1 r-- => 0")) fails :on_line(1, :unknown_line)
}

test "a line that ends in a lone CR doesn't turn those after it into a comment" {
  expect refusal("task a # the only one\rcode 0 1K r-x\r")
    == "line 1: a comment runs past a carriage return: end lines with LF or CR LF"
  expect parse("task a # the only one\r\r\ncode 0 1K r-x # the last\r").tasks[0].ranges.size == 1
}

test "a damaged map is read or refused, with no panic" (position: u16, new_byte: u8?) {
  var input = copy each(sample, pooled_sample).bytes
  index = Int(position) % input.size
  if new_byte is some(byte) { input[index] = byte } else { input.truncate(index) }
  _ = tasks.isolated(limits: tasks.Limits { cpu: :total(1s) }, () => refusal(input.utf8_lossy()))
}
