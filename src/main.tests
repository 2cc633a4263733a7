// These tests run the real main on a simulated machine.
import random
import server/scenarios { CommandResult, run_command, start_command }
import ./board { Window }
import ./model { can_load, on_the_board, ranges_given_by, requested }
import ./samples { crowded_map, crowded_windows, map_lines, pooled_map, tight_map }

const one_task = """
  task blink
    code  0x0000_0000 192K r-x -> 0x0800_0000
    stack 0x2000_0000 1000 rw-
    heap  0x2000_03e8 3096 rw-
  """

fn with_tool(scene: fn()) {
  scenarios.run(main, autostart: false, files: [("in", one_task)], scene)
}

// What the tool gives for a plan. Each task's table may stop after the last window that matters,
// and the rest then have to be all zeros.
fn planned(stdout: Str) -> CommandResult {
  paragraphs = stdout.split_text("\n\n").map(text => {
    var full = "{text}"
    if text.starts_with("task ") {
      for number in text.lines()[2..].size..8 {
        full.add("\n  W{number}      0x00000000  0x00000000  0x00000000  off")
      }
    }

    full
  })

  CommandResult { stdout: paragraphs.join("\n\n") }
}

test "a plan, from a file or from standard input" with scenarios {
  stdout = """
    task blink: 2 of 8 windows
      window  BASE        TARGET      CONTROL     size  access  slices
      W0      0x00000000  0x08000000  0x0011c051  256K  r-x     ######..
      W1      0x20000000  0x20000000  0x000b0031  4K    rw-     ########
      W2      0x00000000  0x00000000  0x00000000  off
      W3      0x00000000  0x00000000  0x00000000  off
      W4      0x00000000  0x00000000  0x00000000  off
      W5      0x00000000  0x00000000  0x00000000  off
      W6      0x00000000  0x00000000  0x00000000  off
      W7      0x00000000  0x00000000  0x00000000  off

    Checked at 19 boundaries: every address gets exactly what the map asks for.

    """
  with_tool(() => {
    expect run_command("in") == CommandResult { stdout }
    expect run_command("", input: one_task) == CommandResult { stdout }
  })
}

test "a pool that isn't used has only its heading, and changes nothing else" with scenarios {
  with_tool(() => {
    expect run_command("", input: "pool ram 0x2000_0000 16K\n{one_task}").stdout
      == "pool ram: 0 bytes placed, 12,288 free\n\n" + run_command("in").stdout
  })
}

test "a switch lists the writes that it needs" with scenarios {
  input = """
    shared
      code  0 64K r-x
    task a
      stack 1M 1K rw- -> 2M
    task b
      stack 1M 1K rw- -> 3M
    switch a -> b
    switch b -> b
    """
  switches =
    "switch a -> b: 1 write\n  W1.TARGET = 0x00300000\n\nswitch b -> b: 0 writes\n\nChecked"
  with_tool(() => {
    expect run_command("", input: input).stdout.contains(switches)
  })
}

// 0x20003200 is a multiple of 512 and not of 4K, so the window can only have it while it's small.
test "a window shrinks before it's moved, and is moved before it grows" with scenarios {
  input = """
    task big
      stack 0x3000_0000 4K  rw- -> 0x2000_2000
    task small
      stack 0x3000_0000 512 rw- -> 0x2000_3200
    """
  with_tool(() => {
    stdout = run_command("", input: input).stdout
    expect paragraph(stdout, "switch big -> small:")
      == ["  W0.CONTROL = 0x00080031", "  W0.TARGET = 0x20003200"]
    expect paragraph(stdout, "switch small -> big:")
      == ["  W0.TARGET = 0x20002000", "  W0.CONTROL = 0x000b0031"]
  })
}

fn register_value(word: Str) -> u32 {
  u32(word[2..].parse_digits(16) else panic("not hex: {word}"))
}

// Returns the registers in a task's table.
fn printed_settings(stdout: Str, task: Int) -> List<Window> {
  rows = paragraph(stdout, "task t{task}:")[1..]
  rows.map(row => {
    values = row.words().list()[1..4].map(register_value)
    Window { base: values[0], target: values[1], control: values[2] }
  })
}

fn make_printed_writes(stdout: Str, from: Str, to: Int, edit windows: List<Window>) {
  for line in paragraph(stdout, "switch {from} -> t{to}:") {
    [register, "=", value] = line.words().list() else panic("not a write: {line}")
    edit window = windows[register[1] - '0']
    match register[3..] {
      "BASE" => window.base = register_value(value)
      "TARGET" => window.target = register_value(value)
      "CONTROL" => window.control = register_value(value)
      else => panic("not a register: {line}")
    }

    if not can_load(window) { panic("the board can't load the window after {line}") }
  }
}

// Returns the lines under a heading.
fn paragraph(stdout: Str, heading: Str) -> List<Text> {
  found = stdout.split_text("\n\n").first_where(text => text.starts_with(heading))
    else panic("{heading} wasn't printed")
  found.lines()[1..].map(line => "{line}")
}

test "a board that follows the printed plan gives each task just its ranges" (seed: u32)
    with scenarios {
  var rng = random.new(seed)
  pool = crowded_windows(edit rng, 10)
  wanted = List.filled_by(4, _ => ranges_given_by(pool.filter(_ => rng.chance(0.6)).first_items(8)))
  var input = ""
  for task, ranges in wanted { input.add("task t{task}\n{map_lines(ranges)}") }

  var addresses: List<Int> = [0, 0xffff_ffff]
  for range in wanted.flat_map(ranges => ranges) {
    addresses.extend([range.start - 1, range.start, rng.between(range.start, range.end), range.end])
  }

  addresses.retain(address => 0 <= address < 1 << 32)
  with_tool(() => {
    stdout = run_command("", input: input).stdout
    var windows = printed_settings(stdout, 0), running = 0
    for next in [1, 2, 3, 0, 2, 0, 3, 1, 3, 2, 1, 0] {
      make_printed_writes(stdout, "t{running}", next, edit windows)
      running = next
      expect windows == printed_settings(stdout, running)
      expect addresses.all(at => on_the_board(windows, at) == requested(wanted[running], at))
    }
  })
}

test "each reason for having no plan, and no registers even for a task that fits" with scenarios {
  input = """
    task fits
    task moved
      a 0 1K r-- -> 0x80
    task ragged
      a 0 1000 r--
    task split
      a 0 9K r-- -> 1K
    task shattered
      a 0 1M r-- -> 1K
    task varied

    """
    + List.filled_by(9, i => "a {i}K 1K r-- -> 0\n").join("")
  stdout = """
    No plan was found.

    task moved: a (line 3) can't go to 0x00000080, since a window moves addresses by a multiple of 256
    task ragged: a (line 5) has an edge at 0x000003e8, and slices begin at multiples of 32
    task split: needs 9 windows, and the board has 8
      a (line 7) is 9K, but its target's alignment limits its windows to 1K
    task shattered: needs more than the board's 8 windows
      a (line 9) is 1M, but its target's alignment limits its windows to 1K
    task varied: has more than 8 combinations of relocation and permissions, and each needs a window

    No padding was found that would help.

    """
  with_tool(() => {
    expect run_command("", input: input) == CommandResult { exit_code: 1, stdout }
  })
}

test "padding is suggested as lines for the map, and isn't applied" with scenarios {
  input = "task a\nstack 0x2000_0028 1000 rw- -> 0x3000_0028\n"
  line = "  stack  0x20000020  1K  rw-  -> 0x30000020  # line 2: 8 more below, 16 more above"
  stdout = """
    No plan was found.

    task a: stack (line 2) has an edge at 0x20000028, and slices begin at multiples of 32

    With 24 bytes of padding, every task would fit:
    {line}
    Padding gives access to more memory. If that memory is spare, put these lines in the map.

    """
  with_tool(() => {
    expect run_command("", input: input) == CommandResult { exit_code: 1, stdout }
    expect run_command("", input: "task a\n{line}").exit_code == 0
    expect run_command("", input: input + "task b\nx 0 256 r-- -> 1").stdout
      .contains("With 24 bytes of padding, every task but b would fit:")
  })
}

test "several padded lines are lined up, and those that they don't help are named" with scenarios {
  input = """
    task a
      x      0   9K    r-- -> 1K
      spare  1M  1K    rw-
    task b
      buffer 2M  1000  rw-
      y      3M  10000 r-x
    task c
      z      0   256   r-- -> 1
    """
  stdout = """
    No plan was found.

    task a: needs 10 windows, and the board has 8
      x (line 2) is 9K, but its target's alignment limits its windows to 1K
    task b: buffer (line 5) has an edge at 0x002003e8, and slices begin at multiples of 32
    task c: z (line 8) can't go to 0x00000001, since a window moves addresses by a multiple of 256

    With 40 bytes of padding, every task but a, c would fit:
      buffer  0x00200000  1K     rw-  -> 0x00200000  # line 5: 24 more above
      y       0x00300000  10016  r-x  -> 0x00300000  # line 6: 16 more above
    Padding gives access to more memory. If that memory is spare, put these lines in the map.

    """
  with_tool(() => {
    expect run_command("", input: input) == CommandResult { exit_code: 1, stdout }
  })
}

// Returns the names of the tasks that are said not to fit.
fn printed_misfits(stdout: Str) -> List<Text> {
  if not stdout.starts_with("No plan was found.") { return [] }
  stdout.lines().filter_map(line => line.strip_prefix("task ").map(rest => "{rest.cut(':').0}"))
}

fn has_failed_pool(run: CommandResult) -> Bool {
  run.exit_code == 1 and run.stdout.starts_with("No plan was found.\n\npool ")
}

test "with the printed lines in the map, the tasks fit as was said, and need each" (seed: u32)
    with scenarios {
  var rng = random.new(seed)
  input = if each(false, true) { pooled_map(edit rng, 8) } else { crowded_map(edit rng) }
  with_tool(() => {
    first = run_command("--steps 200000", input: input)
    if has_failed_pool(first) { return }

    var lines = input.lines().map(line => "{line}"), unhelped = printed_misfits(first.stdout)
    expect first.exit_code == if unhelped.is_empty() { 0 } else { 1 }
    for line in first.stdout.lines() {
      if line.cut_text("# line ").1 is some(comment) {
        lines[(comment.cut(':').0.to_int() else panic("no line number: {line}")) - 1] = line
      } else if line.cut_text(", every task").1 is some(rest) {
        names = rest.trim_prefix(" but").trim_suffix(" would fit:").replace(",", "")
        unhelped = names.words().map(name => "{name}")
      }
    }

    second = run_command("--steps 200000", input: lines.join("\n"))
    expect printed_misfits(second.stdout) == unhelped and not has_failed_pool(second)
    expect second.exit_code == if unhelped.is_empty() { 0 } else { 1 }
    for index, original in input.lines() {
      if lines[index] == original { continue }
      var without = copy lines
      without[index] = original
      third = run_command("--steps 200000", input: without.join("\n"))
      expect has_failed_pool(third)
        or printed_misfits(third.stdout).any(name => not unhelped.has(name))
    }
  })
}

test "a search that's cut short says so" with scenarios {
  stdout = """
    No plan was found.

    task blink: the search ran out of steps, so a plan may exist. Try a larger --steps

    No padding was found that would help.

    The steps ran out. A larger --steps may do better.

    """
  with_tool(() => {
    expect run_command("in --steps 10") == CommandResult { exit_code: 1, stdout }
  })
}

test "bad input exits with 2" with scenarios {
  with_tool(() => {
    expect run_command("x")
      == CommandResult { exit_code: 2, stderr: "memplan: \"x\": no such file or folder\n" }
    expect run_command("", input: "task a\nx 0 0 r--")
      == CommandResult { exit_code: 2, stderr: "memplan: line 2: a range can't be empty\n" }
    expect run_command("in --steps 0").exit_code == 2
  })
}

test "a reader that goes away ends the tool with 141" with scenarios {
  with_tool(() => {
    process = start_command("in")
    process.close_output()
    expect process.wait_for_exit(1m) == 141
  })
}

test "a buffer's target is printed first, and so is a pool that isn't used" with scenarios {
  input = """
    pool ram 0x2000_1000 4K
    task a
      stack 0x3000_0000 3968 rw- in ram
    pool spare 0x1000_0000 64K
      pool 0x4000_0000 1K rw-
    """
  stdout = """
    pool ram: 3,968 bytes placed, 128 free
      line 3: stack -> 0x20001000

    pool spare: 0 bytes placed, 65,536 free

    task a: 3 of 8 windows
      window  BASE        TARGET      CONTROL     size  access  slices
      W0      0x40000000  0x40000000  0x00090031  1K    rw-     ########
      W1      0x30000000  0x20001000  0x000b0031  4K    rw-     ########
      W2      0x30000f00  0x30000f00  0x00070f01  256   ---     ....####

    Checked at 27 boundaries: every address gets exactly what the map asks for.

    """
  with_tool(() => { expect run_command("", input: input) == planned(stdout) })
}

test "a named buffer has one target, and a shared one is placed once" with scenarios {
  input = """
    shared
      mailbox 0x2800_0000 512 rw- in fast
    task camera
      frame 0x3100_0000 2K rw- in ram as frame
    task radio
      header 0x3200_0000 1K r-- in ram as frame
    switch camera -> radio
    pool ram 0x2000_0800 2K
    pool fast 0x1000_0200 512
    """
  stdout = """
    pool ram: 2,048 bytes placed, 0 free
      line 4: frame -> 0x20000800
      line 6: header -> 0x20000800

    pool fast: 512 bytes placed, 0 free
      line 2: mailbox -> 0x10000200

    task camera: 2 of 8 windows
      window  BASE        TARGET      CONTROL     size  access  slices
      W0      0x31000000  0x20000800  0x000a0031  2K    rw-     ########
      W1      0x28000000  0x10000200  0x00080031  512   rw-     ########

    task radio: 2 of 8 windows
      window  BASE        TARGET      CONTROL     size  access  slices
      W0      0x32000000  0x20000800  0x00090011  1K    r--     ########
      W1      0x28000000  0x10000200  0x00080031  512   rw-     ########

    switch camera -> radio: 2 writes
      W0.CONTROL = 0x00090011
      W0.BASE = 0x32000000

    Checked at 38 boundaries: every address gets exactly what the map asks for.

    """
  with_tool(() => { expect run_command("", input: input) == planned(stdout) })
}

test "each pool that fails is named, and no task is" with scenarios {
  input = """
    pool ram 0x2000_0000 8K
    pool fast 0x1000_0000 4K
    task a
      stack 0x3000_0000 3K rw- in ram
      table 0x3100_0000 3K rw- in fast
      log 0x2000_1000 4K rw-
    task b
      stack 0x3000_0000 2K rw- in ram
      log 0x2000_1000 4K r--
      vectors 0x1000_0400 1K r--
    """
  stdout = """
    No plan was found.

    pool ram: needs 5,120 bytes, and has 4,096 free
    pool fast: no placement was found

    No padding was found that would help.

    """
  with_tool(() => {
    expect run_command("", input: input) == CommandResult { exit_code: 1, stdout }
  })
}

test "a pool with no room for padding gets none" with scenarios {
  input = """
    pool ram 0x2000_0000 1016
    task a
      stack 0x3000_0000 1000 rw- in ram
    """
  stdout = """
    No plan was found.

    task a: stack (line 3) has an edge at 0x300003e8, and slices begin at multiples of 32

    No padding was found that would help.

    """
  with_tool(() => {
    expect run_command("", input: input) == CommandResult { exit_code: 1, stdout }
  })
}

test "an unknown pool, or a buffer in two pools, is refused on its line" with scenarios {
  unknown = "pool ram 0x2000_0000 8K\ntask a\n  stack 0x3000_0000 1K rw- in sram\n"
  twice = """
    pool ram 0x2000_0000 8K
    pool fast 0x1000_0000 8K
    task a
      out 0x3000_0000 1K rw- in ram as queue
    task b
      feed 0x3000_0000 1K r-- in fast as queue
    """
  with_tool(() => {
    expect run_command("", input: unknown)
      == CommandResult { exit_code: 2, stderr: "memplan: line 3: there's no pool called 'sram'\n" }
    expect run_command("", input: twice) == CommandResult {
      exit_code: 2,
      stderr: "memplan: line 6: queue is already in ram, on line 4\n",
    }
  })
}

test "a range that can't share its buffer's target is named, but the target isn't" with scenarios {
  input = "pool ram 0 8K\ntask a\nx 1M 1K rw- in ram as b\ntask b\ny 0x20 1K r-- in ram as b"
  with_tool(() => {
    expect run_command("", input: input).stdout.lines()[2]
      == "task b: y (line 5) can't go to the target of its buffer's first range, "
        + "since a window moves addresses by a multiple of 256"
  })
}

test "buffers go around the memory of ranges with fixed targets" with scenarios {
  input = """
    pool ram 0x2000_0000 16K
    shared
      kernel 0x2000_0000 4K ---
    task a
      stack 0x3000_0000 8K rw- in ram
    task b
      stack 0x3000_0000 2K rw- in ram
      dma 0x5000_0000 2K rw- -> 0x2000_3000
    """
  stdout = """
    pool ram: 10,240 bytes placed, 0 free
      line 5: stack -> 0x20001000
      line 7: stack -> 0x20003800

    task a: 2 of 8 windows
      window  BASE        TARGET      CONTROL     size  access  slices
      W0      0x30000000  0x20001000  0x000b0031  4K    rw-     ########
      W1      0x30001000  0x20002000  0x000b0031  4K    rw-     ########
      W2      0x50000000  0x20003000  0x00000000  off

    task b: 2 of 8 windows
      window  BASE        TARGET      CONTROL     size  access  slices
      W0      0x30000000  0x20003800  0x000a0031  2K    rw-     ########
      W1      0x30001000  0x20002000  0x00000000  off
      W2      0x50000000  0x20003000  0x000a0031  2K    rw-     ########

    switch a -> b: 4 writes
      W0.CONTROL = 0x000a0031
      W0.TARGET = 0x20003800
      W1.CONTROL = 0x00000000
      W2.CONTROL = 0x000a0031

    switch b -> a: 4 writes
      W0.TARGET = 0x20001000
      W0.CONTROL = 0x000b0031
      W1.CONTROL = 0x000b0031
      W2.CONTROL = 0x00000000

    Checked at 41 boundaries: every address gets exactly what the map asks for.

    """
  with_tool(() => { expect run_command("", input: input) == planned(stdout) })
}

test "after the targets, it prints what it would if they were in the map" (seed: u32)
    with scenarios {
  var rng = random.new(seed)
  input = pooled_map(edit rng, 32)
  with_tool(() => {
    pooled = run_command("--steps 2000000", input: input)
    expect pooled == run_command("--steps 2000000", input: input)
    if pooled.exit_code == 1 { return }

    var lines = input.lines().map(line => "{line}"), memory = List<(Text, Int, Int)>()
    for pool in ["p", "q"] {
      for row in paragraph(pooled.stdout, "pool {pool}:") {
        ["line", number, "r", "->", target] = row.words().list() else panic("not a target: {row}")
        edit line = lines[(number.trim_suffix(":").to_int() else panic("no line: {row}")) - 1]
        (range, some(buffer)) = line.cut_text(" in {pool}") else panic("not in {pool}: {line}")
        size = range.words().list()[2].to_int() else panic("no size: {line}")
        memory.push(
          (if buffer == "" { "{number}" } else { "{buffer}" }, register_value(target), size)
        )
        line = "{range} -> {target}"
      }
    }

    fixed = run_command(
      "--steps 2000000",
      input: lines.filter(line => not line.starts_with("pool")).join("\n"),
    )
    expect fixed.exit_code == 0
    expect pooled.stdout.split_text("\n\n").list()[2..].join("\n\n") == fixed.stdout
    for (buffer, start, size) in memory {
      for (other, other_start, other_size) in memory {
        expect if buffer == other {
          start == other_start
        } else {
          start + size <= other_start or other_start + other_size <= start
        }
      }
    }
  })
}

test "a padded line keeps its pool" with scenarios {
  input = """
    pool ram 0x2000_0000 1K
    task a
      stack 0x3000_0000 1000 rw- in ram
    """
  stdout = """
    No plan was found.

    task a: stack (line 3) has an edge at 0x300003e8, and slices begin at multiples of 32

    With 24 bytes of padding, every task would fit:
      stack  0x30000000  1K  rw-  in ram  # line 3: 24 more above
    Padding gives access to more memory. If that memory is spare, put these lines in the map.

    """
  with_tool(() => {
    expect run_command("", input: input) == CommandResult { exit_code: 1, stdout }
  })
}

test "a padded line keeps its buffer's name" with scenarios {
  with_tool(() => {
    expect run_command("", input: "pool ram 0 1K\ntask a\nx 1M 1000 rw- in ram as queue").stdout
      .contains("\n  x  0x00100000  1K  rw-  in ram as queue  # line 3: 24 more above\n")
  })
}

test "with all the steps that there could be, a small pool is still soon given up" with scenarios {
  input = "pool p 0 3K\ntask a\nx 1M 1000 rw- in p\ny 2M 1K rw- in p\nz 1K 1K {each("--- -> 1M", "--- -> 1000")}"
  with_tool(() => {
    expect run_command("--steps {Int.max_value()}", input: input).exit_code == 1
  })
}

test "a switch from * writes what differs in any other task" with scenarios {
  input = """
    shared
      code 0 64K r-x -> 0x0800_0000
    task sensor
      stack 0x3000_0000 1K rw- -> 0x2000_0000
      adc 0x4000_0400 1K rw-
    task radio
      stack 0x3000_0000 1K rw- -> 0x2000_0400
    task fault
      stack 0x3000_0000 1K rw- -> 0x2000_0800
    switch * -> fault
    """
  stdout = """
    task sensor: 3 of 8 windows
      window  BASE        TARGET      CONTROL     size  access  slices
      W0      0x00000000  0x08000000  0x000f0051  64K   r-x     ########
      W1      0x30000000  0x20000000  0x00090031  1K    rw-     ########
      W2      0x40000400  0x40000400  0x00090031  1K    rw-     ########

    task radio: 2 of 8 windows
      window  BASE        TARGET      CONTROL     size  access  slices
      W0      0x00000000  0x08000000  0x000f0051  64K   r-x     ########
      W1      0x30000000  0x20000400  0x00090031  1K    rw-     ########
      W2      0x40000400  0x40000400  0x00000000  off

    task fault: 2 of 8 windows
      window  BASE        TARGET      CONTROL     size  access  slices
      W0      0x00000000  0x08000000  0x000f0051  64K   r-x     ########
      W1      0x30000000  0x20000800  0x00090031  1K    rw-     ########
      W2      0x40000400  0x40000400  0x00000000  off

    switch * -> fault: 2 writes
      W1.TARGET = 0x20000800
      W2.CONTROL = 0x00000000

    Checked at 63 boundaries: every address gets exactly what the map asks for.

    """
  with_tool(() => { expect run_command("", input: input) == planned(stdout) })
}

test "a switch from * is printed once, at its place, beside an ordinary one to the same task"
    with scenarios {
  input = """
    task a
      log 0x2000_0000 1K r--
      table 0x3000_0000 4K rw- -> 0x2000_1000
    task b
      log 0x2000_0000 1K rw-
      table 0x3000_0000 4K rw- -> 0x2000_2000
    task fault
      log 0x2000_0000 1K rw-
      table 0x3000_0000 4K rw- -> 0x2000_1000
    switch fault -> a
    switch * -> fault
    switch a -> fault
    switch * -> fault
    """
  stdout = """
    task a: 2 of 8 windows
      window  BASE        TARGET      CONTROL     size  access  slices
      W0      0x20000000  0x20000000  0x00090011  1K    r--     ########
      W1      0x30000000  0x20001000  0x000b0031  4K    rw-     ########

    task b: 2 of 8 windows
      window  BASE        TARGET      CONTROL     size  access  slices
      W0      0x20000000  0x20000000  0x00090031  1K    rw-     ########
      W1      0x30000000  0x20002000  0x000b0031  4K    rw-     ########

    task fault: 2 of 8 windows
      window  BASE        TARGET      CONTROL     size  access  slices
      W0      0x20000000  0x20000000  0x00090031  1K    rw-     ########
      W1      0x30000000  0x20001000  0x000b0031  4K    rw-     ########

    switch fault -> a: 1 write
      W0.CONTROL = 0x00090011

    switch * -> fault: 2 writes
      W0.CONTROL = 0x00090031
      W1.TARGET = 0x20001000

    switch a -> fault: 1 write
      W0.CONTROL = 0x00090031

    Checked at 57 boundaries: every address gets exactly what the map asks for.

    """
  with_tool(() => { expect run_command("", input: input) == planned(stdout) })
}

test "switches from * use the targets that buffers were given" with scenarios {
  input = """
    pool ram 0x2000_0000 3K
    task a
      stack 0x3000_0000 1K rw- in ram
    task b
      stack 0x3000_0000 1K rw- in ram
    task c
      stack 0x3000_0000 1K rw- in ram
    switch * -> c
    switch * -> a
    """
  stdout = """
    pool ram: 3,072 bytes placed, 0 free
      line 3: stack -> 0x20000000
      line 5: stack -> 0x20000400
      line 7: stack -> 0x20000800

    task a: 1 of 8 windows
      window  BASE        TARGET      CONTROL     size  access  slices
      W0      0x30000000  0x20000000  0x00090031  1K    rw-     ########

    task b: 1 of 8 windows
      window  BASE        TARGET      CONTROL     size  access  slices
      W0      0x30000000  0x20000400  0x00090031  1K    rw-     ########

    task c: 1 of 8 windows
      window  BASE        TARGET      CONTROL     size  access  slices
      W0      0x30000000  0x20000800  0x00090031  1K    rw-     ########

    switch * -> c: 1 write
      W0.TARGET = 0x20000800

    switch * -> a: 1 write
      W0.TARGET = 0x20000000

    Checked at 30 boundaries: every address gets exactly what the map asks for.

    """
  with_tool(() => { expect run_command("", input: input) == planned(stdout) })
}

test "with one other task, a switch from * has the ordinary writes" with scenarios {
  input = """
    task idle
      stack 0x3000_0000 1K rw- -> 0x2000_0000
    task irq
      stack 0x3000_0000 1K rw- -> 0x2000_0400
      uart 0x4000_0000 256 rw-
    switch * -> irq
    """
  stdout = """
    task idle: 1 of 8 windows
      window  BASE        TARGET      CONTROL     size  access  slices
      W0      0x30000000  0x20000000  0x00090031  1K    rw-     ########
      W1      0x40000000  0x40000000  0x00000000  off

    task irq: 2 of 8 windows
      window  BASE        TARGET      CONTROL     size  access  slices
      W0      0x30000000  0x20000400  0x00090031  1K    rw-     ########
      W1      0x40000000  0x40000000  0x00070031  256   rw-     ########

    switch * -> irq: 2 writes
      W0.TARGET = 0x20000400
      W1.CONTROL = 0x00070031

    Checked at 29 boundaries: every address gets exactly what the map asks for.

    """
  with_tool(() => { expect run_command("", input: input) == planned(stdout) })
}

test "with no other task, a switch from * has no writes" with scenarios {
  input = """
    task only
      stack 0x3000_0000 1K rw- -> 0x2000_0000
    switch * -> only
    """
  stdout = """
    task only: 1 of 8 windows
      window  BASE        TARGET      CONTROL     size  access  slices
      W0      0x30000000  0x20000000  0x00090031  1K    rw-     ########

    switch * -> only: 0 writes

    Checked at 10 boundaries: every address gets exactly what the map asks for.

    """
  with_tool(() => { expect run_command("", input: input) == planned(stdout) })
}

test "* after the arrow, or an unknown task after *, is refused on its line" with scenarios {
  with_tool(() => {
    expect run_command("", input: "task a\n  log 0x2000_0000 1K rw-\ntask b\nswitch a -> *\n")
      == CommandResult { exit_code: 2, stderr: "memplan: line 4: there's no task called '*'\n" }
    input = "task a\n  log 0x2000_0000 1K rw-\nswitch * -> a\nswitch * -> fault\n"
    expect run_command("", input: input)
      == CommandResult { exit_code: 2, stderr: "memplan: line 4: there's no task called 'fault'\n" }
  })
}

// The target 0x20000400 doesn't suit big's 4K, and small's 0x20001100 doesn't suit 1K.
test "a switch from * turns a window off first if nothing else keeps it aligned" with scenarios {
  input = """
    task big
      stack 0x3000_0000 4K  rw- -> 0x2000_2000
    task small
      stack 0x3000_0000 256 rw- -> 0x2000_1100
    task fault
      stack 0x3000_0000 1K  rw- -> 0x2000_0400
    switch * -> fault
    """
  with_tool(() => {
    expect paragraph(run_command("", input: input).stdout, "switch * -> fault: 3 writes")
      == ["  W0.CONTROL = 0x00000000", "  W0.TARGET = 0x20000400", "  W0.CONTROL = 0x00090031"]
  })
}

// Five tasks, with windows of various sizes that are often at the same addresses.
fn five_tasks(edit rng: random.Rng) -> Text {
  var input = ""
  for task in 0..5 {
    input.add("task t{task}\n")
    for megabyte in rng.sample([1, 2, 3, 4, 5, 6, 7, 8, 9], rng.below(9)) {
      size = [256, 1024, 4096][rng.below(3)]
      input.add("r {megabyte}M {size} rw- -> {size * rng.below(3)}\n")
    }
  }

  input
}

test "a board that follows the list for * gets the task's registers, whichever was running" (
  seed: u32,
) with scenarios {
  var rng = random.new(seed)
  to = rng.below(5)
  input = five_tasks(edit rng) + "switch * -> t{to}"
  with_tool(() => {
    stdout = run_command("", input: input).stdout
    wanted = printed_settings(stdout, to)
    var differing = Set<Text>()
    for running in 0..5 {
      var windows = printed_settings(stdout, running)
      for number, window in windows {
        if window.base != wanted[number].base { differing.add("W{number}.BASE") }
        if window.target != wanted[number].target { differing.add("W{number}.TARGET") }
        if window.control != wanted[number].control { differing.add("W{number}.CONTROL") }
      }

      make_printed_writes(stdout, "*", to, edit windows)
      expect windows == wanted
    }

    written = paragraph(stdout, "switch * -> t{to}:").map(line => "{line.trim().cut(' ').0}")
    expect Set.of(written) == differing
  })
}

test "tasks get the registers that they would if * were spelled out" (seed: u32) with scenarios {
  var rng = random.new(seed)
  var starred = five_tasks(edit rng)
  var spelled_out = copy starred
  for _ in 0..rng.between(1, 8) {
    to = rng.below(5)
    if rng.chance(0.3) {
      starred.add("switch * -> t{to}\n")
      for from in 0..5 {
        if from != to { spelled_out.add("switch t{from} -> t{to}\n") }
      }
    } else {
      line = "switch t{rng.below(5)} -> t{to}\n"
      starred.add(line)
      spelled_out.add(line)
    }
  }

  with_tool(() => {
    (first, second) = (run_command("", input: starred), run_command("", input: spelled_out))
    expect first.exit_code == 0
    expect first.stdout.cut_text("\nswitch ").0 == second.stdout.cut_text("\nswitch ").0
  })
}

test "six buffers that fill their pool in only one order are placed" with scenarios {
  input = """
    pool ram 0x20000000 3296
    task a
      x 0x30000000 320 rw- in ram
    task b
      x 0x340000c0 608 rw- in ram
    task c
      x 0x35000020 704 rw- in ram
    task d
      x 0x31000040 512 rw- in ram
    task e
      x 0x32000040 672 rw- in ram
    task f
      x 0x330000e0 480 rw- in ram
    switch a -> b
    """
  stdout = """
    pool ram: 3,296 bytes placed, 0 free
      line 3: x -> 0x20000000
      line 5: x -> 0x200007c0
      line 7: x -> 0x20000a20
      line 9: x -> 0x20000140
      line 11: x -> 0x20000340
      line 13: x -> 0x200005e0

    task a: 1 of 8 windows
      window  BASE        TARGET      CONTROL     size  access  slices
      W0      0x30000000  0x20000000  0x0008e031  512   rw-     #####...
      W1      0x34000000  0x20000700  0x00000000  off
      W2      0x34000100  0x20000800  0x00000000  off
      W3      0x34000200  0x20000900  0x00000000  off
      W4      0x34000300  0x20000a00  0x00000000  off
      W5      0x35000000  0x35000000  0x00000000  off
      W6      0x35000200  0x20000c00  0x00000000  off
      W7      0x31000200  0x20000300  0x00000000  off

    task b: 4 of 8 windows
      window  BASE        TARGET      CONTROL     size  access  slices
      W0      0x30000000  0x20000000  0x00000000  off
      W1      0x34000000  0x20000700  0x00073f31  256   rw-     ......##
      W2      0x34000100  0x20000800  0x00070031  256   rw-     ########
      W3      0x34000200  0x20000900  0x00070031  256   rw-     ########
      W4      0x34000300  0x20000a00  0x0007fe31  256   rw-     #.......
      W5      0x35000000  0x35000000  0x00000000  off
      W6      0x35000200  0x20000c00  0x00000000  off
      W7      0x31000200  0x20000300  0x00000000  off

    task c: 3 of 8 windows
      window  BASE        TARGET      CONTROL     size  access  slices
      W0      0x30000000  0x20000000  0x00000000  off
      W1      0x34000000  0x20000700  0x00000000  off
      W2      0x34000100  0x20000800  0x00000000  off
      W3      0x34000200  0x20000900  0x00000000  off
      W4      0x35000000  0x20000a00  0x00080031  512   rw-     ########
      W5      0x35000000  0x35000000  0x0007fe01  256   ---     #.......
      W6      0x35000200  0x20000c00  0x00078031  256   rw-     #######.
      W7      0x31000200  0x20000300  0x00000000  off

    task d: 3 of 8 windows
      window  BASE        TARGET      CONTROL     size  access  slices
      W0      0x30000000  0x20000000  0x00000000  off
      W1      0x34000000  0x20000700  0x00000000  off
      W2      0x34000100  0x20000800  0x00000000  off
      W3      0x34000200  0x20000900  0x00000000  off
      W4      0x31000000  0x20000100  0x00070331  256   rw-     ..######
      W5      0x31000100  0x20000200  0x00070031  256   rw-     ########
      W6      0x35000200  0x20000c00  0x00000000  off
      W7      0x31000200  0x20000300  0x0007fc31  256   rw-     ##......

    task e: 3 of 8 windows
      window  BASE        TARGET      CONTROL     size  access  slices
      W0      0x30000000  0x20000000  0x00000000  off
      W1      0x34000000  0x20000700  0x00000000  off
      W2      0x34000100  0x20000800  0x00000000  off
      W3      0x34000200  0x20000900  0x00000000  off
      W4      0x32000000  0x20000300  0x00070331  256   rw-     ..######
      W5      0x32000100  0x20000400  0x00070031  256   rw-     ########
      W6      0x35000200  0x20000c00  0x00000000  off
      W7      0x32000200  0x20000500  0x00078031  256   rw-     #######.

    task f: 3 of 8 windows
      window  BASE        TARGET      CONTROL     size  access  slices
      W0      0x30000000  0x20000000  0x00000000  off
      W1      0x33000200  0x20000700  0x0007c031  256   rw-     ######..
      W2      0x34000100  0x20000800  0x00000000  off
      W3      0x34000200  0x20000900  0x00000000  off
      W4      0x32000000  0x20000300  0x00000000  off
      W5      0x33000100  0x20000600  0x00070031  256   rw-     ########
      W6      0x35000200  0x20000c00  0x00000000  off
      W7      0x33000000  0x20000500  0x00077f31  256   rw-     .......#

    switch a -> b: 5 writes
      W0.CONTROL = 0x00000000
      W1.CONTROL = 0x00073f31
      W2.CONTROL = 0x00070031
      W3.CONTROL = 0x00070031
      W4.CONTROL = 0x0007fe31

    Checked at 144 boundaries: every address gets exactly what the map asks for.

    """
  with_tool(() => {
    expect run_command("", input: input) == CommandResult { stdout }
  })
}

test "a pool fails if its bytes would suffice, but are out of a window's reach" with scenarios {
  input = """
    pool ram 0x20000000 640
    task a
      x 0x30000000 320 rw- in ram
    task b
      x 0x30000000 320 rw- in ram
    """
  stdout = """
    No plan was found.

    pool ram: no placement was found

    No padding was found that would help.

    """
  with_tool(() => {
    expect run_command("", input: input) == CommandResult { exit_code: 1, stdout }
  })
}

test "a named buffer is placed end to end with the one that it touches" with scenarios {
  input = """
    pool ram 0x20000000 1M
    task a
      data  0x30000000 1500 rw- in ram as log
      bss   0x300005dc 548  rw- in ram
      stack 0x31000000 3K   rw- in ram
    """
  stdout = """
    pool ram: 5,120 bytes placed, 1,043,456 free
      line 3: data -> 0x20001000
      line 4: bss -> 0x200015dc
      line 5: stack -> 0x20000000

    task a: 2 of 8 windows
      window  BASE        TARGET      CONTROL     size  access  slices
      W0      0x31000000  0x20000000  0x000bc031  4K    rw-     ######..
      W1      0x30000000  0x20001000  0x000a0031  2K    rw-     ########

    Checked at 20 boundaries: every address gets exactly what the map asks for.

    """
  with_tool(() => { expect run_command("", input: input) == planned(stdout) })
}

test "a shared buffer is placed end to end with a task's" with scenarios {
  input = """
    pool ram 0x20000000 1M
    shared
      data  0x30000000 1500 rw- in ram
    task a
      bss   0x300005dc 548  rw- in ram
      stack 0x31000000 3K   rw- in ram
    """
  stdout = """
    pool ram: 5,120 bytes placed, 1,043,456 free
      line 3: data -> 0x20001000
      line 5: bss -> 0x200015dc
      line 6: stack -> 0x20000000

    task a: 2 of 8 windows
      window  BASE        TARGET      CONTROL     size  access  slices
      W0      0x31000000  0x20000000  0x000bc031  4K    rw-     ######..
      W1      0x30000000  0x20001000  0x000a0031  2K    rw-     ########

    Checked at 20 boundaries: every address gets exactly what the map asks for.

    """
  with_tool(() => { expect run_command("", input: input) == planned(stdout) })
}

test "a section is padded up to the next, a few bytes on" with scenarios {
  input = """
    pool ram 0x20000000 1M
    task a
      data 0x30000000 1004 rw- in ram
      bss  0x300003f0 1040 rw- in ram
    """
  stdout = """
    No plan was found.

    task a: data (line 3) has an edge at 0x300003ec, and slices begin at multiples of 32

    With 4 bytes of padding, every task would fit:
      data  0x30000000  1008  rw-  in ram  # line 3: 4 more above
    Padding gives access to more memory. If that memory is spare, put these lines in the map.

    """
  with_tool(() => {
    expect run_command("", input: input) == CommandResult { exit_code: 1, stdout }
  })
}

test "nine buffers that touch are padded as one" with scenarios {
  input = """
    pool ram 0x20000000 1M
    task a
      b0 0x30000000 1024 rw- in ram
      b1 0x30000400 1024 rw- in ram
      b2 0x30000800 1024 rw- in ram
      b3 0x30000c00 1024 rw- in ram
      b4 0x30001000 1024 rw- in ram
      b5 0x30001400 1024 rw- in ram
      b6 0x30001800 1024 rw- in ram
      b7 0x30001c00 1024 rw- in ram
      b8 0x30002000 1000 rw- in ram
    """
  stdout = """
    No plan was found.

    task a: b8 (line 11) has an edge at 0x300023e8, and slices begin at multiples of 32

    With 24 bytes of padding, every task would fit:
      b8  0x30002000  1K  rw-  in ram  # line 11: 24 more above
    Padding gives access to more memory. If that memory is spare, put these lines in the map.

    """
  with_tool(() => {
    expect run_command("", input: input) == CommandResult { exit_code: 1, stdout }
  })
}

test "a refusal ends by saying that the steps ran out" with scenarios {
  input = """
    task a
      stack 0x30000000 3K rw- -> 0x20000000
    """
  stdout = """
    No plan was found.

    task a: the search ran out of steps, so a plan may exist. Try a larger --steps

    No padding was found that would help.

    The steps ran out. A larger --steps may do better.

    """
  with_tool(() => {
    expect run_command("--steps 1", input: input) == CommandResult { exit_code: 1, stdout }
  })
}

const ran_out = "\n\nThe steps ran out. A larger --steps may do better.\n"

test "a count of windows isn't given as final if other targets weren't tried" with scenarios {
  var input = "pool ram 0x20000000 79616\nshared\nguard 0x20009300 512 ---\n"
  sizes = [(6144, 14336), (7168, 1536), (6912, 8704), (10240, 5120), (10240, 768), (1792, 6144)]
  for task, (x, y) in sizes {
    input.add("task t{task}\nx 0x30000000 {x} rw- in ram\ny 0x31000000 {y} rw- in ram\n")
  }

  with_tool(() => {
    stdout = run_command("", input: input).stdout
    expect stdout.starts_with("No plan was found.\n\ntask t0: needs 62 windows")
    expect stdout.ends_with(ran_out)
    expect run_command("--steps 2000000000", input: input).exit_code == 0
  })
}

test "a refusal that doesn't say that the steps ran out is the same with more" (seed: u32)
    with scenarios {
  var rng = random.new(seed)
  input = match rng.below(3) {
    0 => crowded_map(edit rng)
    1 => pooled_map(edit rng, [8, 32][rng.below(2)])
    else => tight_map(edit rng)
  }

  with_tool(() => {
    var final: CommandResult? = none, steps = rng.between(1, 8)
    while steps < 50_000_000 {
      run = run_command("--steps {steps}", input: input)
      expect run.exit_code <= 1 and (final is none or final == run)
      if run.exit_code == 0 {
        expect not run.stdout.contains("steps")
        return
      }

      if not run.stdout.ends_with(ran_out) { final = run }
      steps *= 8
    }
  })
}
