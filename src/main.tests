// These tests run the real main on a simulated machine, for its input, options and exit codes.
// Those in end_to_end/ do the same for each thing that it prints.
import server/scenarios { CommandResult, run_command, start_command }

pub const one_task = """
  task blink
    code  0x0000_0000 192K r-x -> 0x0800_0000
    stack 0x2000_0000 1000 rw-
    heap  0x2000_03e8 3096 rw-
  """

pub fn with_tool(scene: fn()) {
  scenarios.run(main, autostart: false, files: [("in", one_task)], scene)
}

test "a plan, from a file or from standard input" with scenarios {
  stdout = """
    task blink: 2 of 8 windows
      window  BASE        TARGET      CONTROL     size  access  slices
      W0      0x00000000  0x08000000  0x0011c051  256K  r-x     ######..
      W1      0x20000000  0x20000000  0x000b0031  4K    rw-     ########
      W2      0x00000000  0x00000000  0x00000000  off
      W3      0x00000000  0x00000000  0x00000000  off
      W4      0x00000000  0x00000000  0x00000000  off
      W5      0x00000000  0x00000000  0x00000000  off
      W6      0x00000000  0x00000000  0x00000000  off
      W7      0x00000000  0x00000000  0x00000000  off

    Checked at 19 boundaries: every address gets exactly what the map asks for.

    """
  with_tool(() => {
    expect run_command("in") == CommandResult { stdout }
    expect run_command("", input: one_task) == CommandResult { stdout }
  })
}

test "bad input exits with 2" with scenarios {
  with_tool(() => {
    expect run_command("x")
      == CommandResult { exit_code: 2, stderr: "memplan: \"x\": no such file or folder\n" }
    expect run_command("", input: "task a\nx 0 0 r--")
      == CommandResult { exit_code: 2, stderr: "memplan: line 2: a range can't be empty\n" }
    expect run_command("in --steps 0").exit_code == 2
  })
}

test "a shared range that overlaps an earlier task's is refused on its line" with scenarios {
  input = "task a\n  stack 0x2000_0000 2K rw-\nshared\n  mailbox 0x2000_07ff 256 rw-\n"
  stderr = "memplan: line 4: the range overlaps stack, on line 2\n"
  with_tool(() => {
    expect run_command("", input: input) == CommandResult { exit_code: 2, stderr }
  })
}

test "an unknown pool, or a buffer in two pools, is refused on its line" with scenarios {
  unknown = "pool ram 0x2000_0000 8K\ntask a\n  stack 0x3000_0000 1K rw- in sram\n"
  twice = """
    pool ram 0x2000_0000 8K
    pool fast 0x1000_0000 8K
    task a
      out 0x3000_0000 1K rw- in ram as queue
    task b
      feed 0x3000_0000 1K r-- in fast as queue
    """
  with_tool(() => {
    expect run_command("", input: unknown)
      == CommandResult { exit_code: 2, stderr: "memplan: line 3: there's no pool called 'sram'\n" }
    expect run_command("", input: twice) == CommandResult {
      exit_code: 2,
      stderr: "memplan: line 6: queue is already in ram, on line 4\n",
    }
  })
}

test "* after the arrow, or an unknown task after *, is refused on its line" with scenarios {
  with_tool(() => {
    expect run_command("", input: "task a\n  log 0x2000_0000 1K rw-\ntask b\nswitch a -> *\n")
      == CommandResult { exit_code: 2, stderr: "memplan: line 4: there's no task called '*'\n" }
    input = "task a\n  log 0x2000_0000 1K rw-\nswitch * -> a\nswitch * -> fault\n"
    expect run_command("", input: input)
      == CommandResult { exit_code: 2, stderr: "memplan: line 4: there's no task called 'fault'\n" }
  })
}

test "a reader that goes away ends the tool with 141" with scenarios {
  with_tool(() => {
    process = start_command("in")
    process.close_output()
    expect process.wait_for_exit(1m) == 141
  })
}
