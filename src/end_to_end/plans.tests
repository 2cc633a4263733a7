// The registers and writes that a plan has, and the reasons for having none.
import random
import server/scenarios { CommandResult, run_command, write_file }
import ../main { with_tool }
import ../model { on_the_board, ranges_given_by, requested }
import ../samples { crowded_windows, map_lines }
import ./output { make_printed_writes, paragraph, planned, printed_settings }

test "a map may give the board a finer smallest window" with scenarios {
  input = """
    smallest-window 32  # a finer board
    task a
      heap  0x2000_0004  4092  rw-

    """
  stdout = """
    task a: 2 of 8 windows
      window  BASE        TARGET      CONTROL     size  access  slices
      W0      0x20000000  0x20000000  0x000b0031  4K    rw-     ########
      W1      0x20000000  0x20000000  0x0004fe01  32    ---     #.......

    Checked at 18 boundaries: every address gets exactly what the map asks for.

    """
  with_tool(() => {
    write_file("board.map", input)
    expect run_command("board.map") == planned(stdout)
  })
}

test "a switch lists the writes that it needs" with scenarios {
  input = """
    shared
      code  0 64K r-x
    task a
      stack 1M 1K rw- -> 2M
    task b
      stack 1M 1K rw- -> 3M
    switch a -> b
    switch b -> b
    """
  switches =
    "switch a -> b: 1 write\n  W1.TARGET = 0x00300000\n\nswitch b -> b: 0 writes\n\nChecked"
  with_tool(() => {
    expect run_command("", input: input).stdout.contains(switches)
  })
}

// 0x20003200 is a multiple of 512 and not of 4K, so the window can only have it while it's small.
test "a window shrinks before it's moved, and is moved before it grows" with scenarios {
  input = """
    task big
      stack 0x3000_0000 4K  rw- -> 0x2000_2000
    task small
      stack 0x3000_0000 512 rw- -> 0x2000_3200
    """
  with_tool(() => {
    stdout = run_command("", input: input).stdout
    expect paragraph(stdout, "switch big -> small:")
      == ["  W0.CONTROL = 0x00080031", "  W0.TARGET = 0x20003200"]
    expect paragraph(stdout, "switch small -> big:")
      == ["  W0.TARGET = 0x20002000", "  W0.CONTROL = 0x000b0031"]
  })
}

test "a board that follows the printed plan gives each task just its ranges" (seed: u32)
    with scenarios {
  var rng = random.new(seed)
  pool = crowded_windows(edit rng, 10)
  wanted = List.filled_by(4, _ => ranges_given_by(pool.filter(_ => rng.chance(0.6)).first_items(8)))
  var input = ""
  for task, ranges in wanted { input.add("task t{task}\n{map_lines(ranges)}") }

  var addresses: List<Int> = [0, 0xffff_ffff]
  for range in wanted.flat_map(ranges => ranges) {
    addresses.extend([range.start - 1, range.start, rng.between(range.start, range.end), range.end])
  }

  addresses.retain(address => 0 <= address < 1 << 32)
  with_tool(() => {
    stdout = run_command("", input: input).stdout
    var windows = printed_settings(stdout, 0), running = 0
    for next in [1, 2, 3, 0, 2, 0, 3, 1, 3, 2, 1, 0] {
      make_printed_writes(stdout, "t{running}", next, edit windows)
      running = next
      expect windows == printed_settings(stdout, running)
      expect addresses.all(at => on_the_board(windows, at) == requested(wanted[running], at))
    }
  })
}

test "each reason for having no plan, and no registers even for a task that fits" with scenarios {
  input = """
    task fits
    task moved
      a 0 1K r-- -> 0x80
    task ragged
      a 0 1000 r--
    task split
      a 0 9K r-- -> 1K
    task shattered
      a 0 1M r-- -> 1K
    task varied

    """
    + List.filled_by(9, i => "a {i}K 1K r-- -> 0\n").join("")
  stdout = """
    No plan was found.

    task moved: a (line 3) can't go to 0x00000080, since a window moves addresses by a multiple of 256
    task ragged: a (line 5) has an edge at 0x000003e8, and slices begin at multiples of 32
    task split: needs 9 windows, and the board has 8
      a (line 7) is 9K, but its target's alignment limits its windows to 1K
    task shattered: needs more than the board's 8 windows
      a (line 9) is 1M, but its target's alignment limits its windows to 1K
    task varied: has more than 8 combinations of relocation and permissions, and each needs a window

    No padding was found that would help.

    """
  with_tool(() => {
    expect run_command("", input: input) == CommandResult { exit_code: 1, stdout }
  })
}

test "a target that's poorly aligned is named, whether it allows no window or small ones"
    with scenarios {
  input = """
    task fits
      log 0x2000_0000 1K rw-
    task moved
      table 0x1000_0000 1K r-- -> 0x0800_0080
    task split
      image 0x1000_0000 9K r-- -> 0x0801_0400
    """
  stdout = """
    No plan was found.

    task moved: table (line 4) can't go to 0x08000080, since a window moves addresses by a multiple of 256
    task split: needs 9 windows, and the board has 8
      image (line 6) is 9K, but its target's alignment limits its windows to 1K

    No padding was found that would help.

    """
  with_tool(() => {
    expect run_command("", input: input) == CommandResult { exit_code: 1, stdout }
  })
}
