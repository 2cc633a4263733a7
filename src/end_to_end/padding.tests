// The padding that's suggested when there's no plan.
import random
import server/scenarios { CommandResult, run_command }
import ../main { with_tool }
import ../samples { crowded_map, pooled_map }
import ./output { has_failed_pool, printed_misfits }

test "padding is suggested as lines for the map, and isn't applied" with scenarios {
  input = "task a\nstack 0x2000_0028 1000 rw- -> 0x3000_0028\n"
  line = "  stack  0x20000020  1K  rw-  -> 0x30000020  # line 2: 8 more below, 16 more above"
  stdout = """
    No plan was found.

    task a: stack (line 2) has an edge at 0x20000028, and slices begin at multiples of 32

    With 24 bytes of padding, every task would fit:
    {line}
    Padding gives access to more memory. If that memory is spare, put these lines in the map.

    """
  with_tool(() => {
    expect run_command("", input: input) == CommandResult { exit_code: 1, stdout }
    expect run_command("", input: "task a\n{line}").exit_code == 0
    expect run_command("", input: input + "task b\nx 0 256 r-- -> 1").stdout
      .contains("With 24 bytes of padding, every task but b would fit:")
  })
}

test "several padded lines are lined up, and those that they don't help are named" with scenarios {
  input = """
    task a
      x      0   9K    r-- -> 1K
      spare  1M  1K    rw-
    task b
      buffer 2M  1000  rw-
      y      3M  10000 r-x
    task c
      z      0   256   r-- -> 1
    """
  stdout = """
    No plan was found.

    task a: needs 10 windows, and the board has 8
      x (line 2) is 9K, but its target's alignment limits its windows to 1K
    task b: buffer (line 5) has an edge at 0x002003e8, and slices begin at multiples of 32
    task c: z (line 8) can't go to 0x00000001, since a window moves addresses by a multiple of 256

    With 40 bytes of padding, every task but a, c would fit:
      buffer  0x00200000  1K     rw-  -> 0x00200000  # line 5: 24 more above
      y       0x00300000  10016  r-x  -> 0x00300000  # line 6: 16 more above
    Padding gives access to more memory. If that memory is spare, put these lines in the map.

    """
  with_tool(() => {
    expect run_command("", input: input) == CommandResult { exit_code: 1, stdout }
  })
}

test "a shared range is padded once, though a guard keeps one of its tasks from fitting"
    with scenarios {
  input = """
    shared
      config 0x1000_0008 1000 r--
    task a
      stack 0x3000_0000 1K rw- -> 0x2000_0000
    task b
      uart 0x4000_0000 20 rw-
      dma  0x4000_0018 8 ---
    """
  stdout = """
    No plan was found.

    task a: config (line 2) has an edge at 0x10000008, and slices begin at multiples of 32
    task b: config (line 2) has an edge at 0x10000008, and slices begin at multiples of 32

    With 24 bytes of padding, every task but b would fit:
      config  0x10000000  1K  r--  -> 0x10000000  # line 2: 8 more below, 16 more above
    Padding gives access to more memory. If that memory is spare, put these lines in the map.

    """
  with_tool(() => {
    expect run_command("", input: input) == CommandResult { exit_code: 1, stdout }
  })
}

test "with the printed lines in the map, the tasks fit as was said, and need each" (seed: u32)
    with scenarios {
  var rng = random.new(seed)
  input = if each(false, true) { pooled_map(edit rng, 8) } else { crowded_map(edit rng) }
  with_tool(() => {
    first = run_command("--steps 200000", input: input)
    if has_failed_pool(first) { return }

    var lines = input.lines().map(line => "{line}"), unhelped = printed_misfits(first.stdout)
    expect first.exit_code == if unhelped.is_empty() { 0 } else { 1 }
    for line in first.stdout.lines() {
      if line.cut_text("# line ").1 is some(comment) {
        lines[(comment.cut(':').0.to_int() else panic("no line number: {line}")) - 1] = line
      } else if line.cut_text(", every task").1 is some(rest) {
        names = rest.trim_prefix(" but").trim_suffix(" would fit:").replace(",", "")
        unhelped = names.words().map(name => "{name}")
      }
    }

    second = run_command("--steps 200000", input: lines.join("\n"))
    expect printed_misfits(second.stdout) == unhelped and not has_failed_pool(second)
    expect second.exit_code == if unhelped.is_empty() { 0 } else { 1 }
    for index, original in input.lines() {
      if lines[index] == original { continue }
      var without = copy lines
      without[index] = original
      third = run_command("--steps 200000", input: without.join("\n"))
      expect has_failed_pool(third)
        or printed_misfits(third.stdout).any(name => not unhelped.has(name))
    }
  })
}

// Padding for buffers.

test "a padded line keeps its pool" with scenarios {
  input = """
    pool ram 0x2000_0000 1K
    task a
      stack 0x3000_0000 1000 rw- in ram
    """
  stdout = """
    No plan was found.

    task a: stack (line 3) has an edge at 0x300003e8, and slices begin at multiples of 32

    With 24 bytes of padding, every task would fit:
      stack  0x30000000  1K  rw-  in ram  # line 3: 24 more above
    Padding gives access to more memory. If that memory is spare, put these lines in the map.

    """
  with_tool(() => {
    expect run_command("", input: input) == CommandResult { exit_code: 1, stdout }
  })
}

test "a padded line keeps its buffer's name" with scenarios {
  with_tool(() => {
    expect run_command("", input: "pool ram 0 1K\ntask a\nx 1M 1000 rw- in ram as queue").stdout
      .contains("\n  x  0x00100000  1K  rw-  in ram as queue  # line 3: 24 more above\n")
  })
}

test "a named buffer's largest ranges are padded, and a smaller one isn't" with scenarios {
  input = """
    pool ram 0x2000_0000 64K
    task writer
      queue 0x3000_0000 1000 rw- in ram as queue
    task reader
      queue 0x3100_0000 1000 r-- in ram as queue
    task peek
      head 0x3200_0000 100 r-- in ram as queue
    """
  stdout = """
    No plan was found.

    task writer: queue (line 3) has an edge at 0x300003e8, and slices begin at multiples of 32
    task reader: queue (line 5) has an edge at 0x310003e8, and slices begin at multiples of 32
    task peek: head (line 7) has an edge at 0x32000064, and slices begin at multiples of 32

    With 48 bytes of padding, every task but peek would fit:
      queue  0x30000000  1K  rw-  in ram as queue  # line 3: 24 more above
      queue  0x31000000  1K  r--  in ram as queue  # line 5: 24 more above
    Padding gives access to more memory. If that memory is spare, put these lines in the map.

    """
  with_tool(() => {
    expect run_command("", input: input) == CommandResult { exit_code: 1, stdout }
  })
}

test "a pool with no room for padding gets none" with scenarios {
  input = """
    pool ram 0x2000_0000 1016
    task a
      stack 0x3000_0000 1000 rw- in ram
    """
  stdout = """
    No plan was found.

    task a: stack (line 3) has an edge at 0x300003e8, and slices begin at multiples of 32

    No padding was found that would help.

    """
  with_tool(() => {
    expect run_command("", input: input) == CommandResult { exit_code: 1, stdout }
  })
}

test "a pool with room to pad one of two tasks pads the first" with scenarios {
  input = """
    pool ram 0x2000_0000 2040
    task a
      stack 0x3000_0000 1000 rw- in ram
    task b
      stack 0x3000_0000 1000 rw- in ram
    """
  stdout = """
    No plan was found.

    task a: stack (line 3) has an edge at 0x300003e8, and slices begin at multiples of 32
    task b: stack (line 5) has an edge at 0x300003e8, and slices begin at multiples of 32

    With 24 bytes of padding, every task but b would fit:
      stack  0x30000000  1K  rw-  in ram  # line 3: 24 more above
    Padding gives access to more memory. If that memory is spare, put these lines in the map.

    """
  with_tool(() => {
    expect run_command("", input: input) == CommandResult { exit_code: 1, stdout }
  })
}

test "a section is padded up to the next, a few bytes on" with scenarios {
  input = """
    pool ram 0x20000000 1M
    task a
      data 0x30000000 1004 rw- in ram
      bss  0x300003f0 1040 rw- in ram
    """
  stdout = """
    No plan was found.

    task a: data (line 3) has an edge at 0x300003ec, and slices begin at multiples of 32

    With 4 bytes of padding, every task would fit:
      data  0x30000000  1008  rw-  in ram  # line 3: 4 more above
    Padding gives access to more memory. If that memory is spare, put these lines in the map.

    """
  with_tool(() => {
    expect run_command("", input: input) == CommandResult { exit_code: 1, stdout }
  })
}

test "nine buffers that touch are padded as one" with scenarios {
  input = """
    pool ram 0x20000000 1M
    task a
      b0 0x30000000 1024 rw- in ram
      b1 0x30000400 1024 rw- in ram
      b2 0x30000800 1024 rw- in ram
      b3 0x30000c00 1024 rw- in ram
      b4 0x30001000 1024 rw- in ram
      b5 0x30001400 1024 rw- in ram
      b6 0x30001800 1024 rw- in ram
      b7 0x30001c00 1024 rw- in ram
      b8 0x30002000 1000 rw- in ram
    """
  stdout = """
    No plan was found.

    task a: b8 (line 11) has an edge at 0x300023e8, and slices begin at multiples of 32

    With 24 bytes of padding, every task would fit:
      b8  0x30002000  1K  rw-  in ram  # line 11: 24 more above
    Padding gives access to more memory. If that memory is spare, put these lines in the map.

    """
  with_tool(() => {
    expect run_command("", input: input) == CommandResult { exit_code: 1, stdout }
  })
}
