// The targets that buffers get, and the pools that fail.
import random
import server/scenarios { CommandResult, run_command }
import ../main { one_task, with_tool }
import ../samples { pooled_map }
import ./output { paragraph, planned, register_value }

test "a buffer's target is printed first, and so is a pool that isn't used" with scenarios {
  input = """
    pool ram 0x2000_1000 4K
    task a
      stack 0x3000_0000 3968 rw- in ram
    pool spare 0x1000_0000 64K
      pool 0x4000_0000 1K rw-
    """
  stdout = """
    pool ram: 3,968 bytes placed, 128 free
      line 3: stack -> 0x20001000

    pool spare: 0 bytes placed, 65,536 free

    task a: 3 of 8 windows
      window  BASE        TARGET      CONTROL     size  access  slices
      W0      0x40000000  0x40000000  0x00090031  1K    rw-     ########
      W1      0x30000000  0x20001000  0x000b0031  4K    rw-     ########
      W2      0x30000f00  0x30000f00  0x00070f01  256   ---     ....####

    Checked at 27 boundaries: every address gets exactly what the map asks for.

    """
  with_tool(() => { expect run_command("", input: input) == planned(stdout) })
}

test "a pool that isn't used has only its heading, and changes nothing else" with scenarios {
  with_tool(() => {
    expect run_command("", input: "pool ram 0x2000_0000 16K\n{one_task}").stdout
      == "pool ram: 0 bytes placed, 12,288 free\n\n" + run_command("in").stdout
  })
}

test "a named buffer has one target, and a shared one is placed once" with scenarios {
  input = """
    shared
      mailbox 0x2800_0000 512 rw- in fast
    task camera
      frame 0x3100_0000 2K rw- in ram as frame
    task radio
      header 0x3200_0000 1K r-- in ram as frame
    switch camera -> radio
    pool ram 0x2000_0800 2K
    pool fast 0x1000_0200 512
    """
  stdout = """
    pool ram: 2,048 bytes placed, 0 free
      line 4: frame -> 0x20000800
      line 6: header -> 0x20000800

    pool fast: 512 bytes placed, 0 free
      line 2: mailbox -> 0x10000200

    task camera: 2 of 8 windows
      window  BASE        TARGET      CONTROL     size  access  slices
      W0      0x31000000  0x20000800  0x000a0031  2K    rw-     ########
      W1      0x28000000  0x10000200  0x00080031  512   rw-     ########

    task radio: 2 of 8 windows
      window  BASE        TARGET      CONTROL     size  access  slices
      W0      0x32000000  0x20000800  0x00090011  1K    r--     ########
      W1      0x28000000  0x10000200  0x00080031  512   rw-     ########

    switch camera -> radio: 2 writes
      W0.CONTROL = 0x00090011
      W0.BASE = 0x32000000

    Checked at 38 boundaries: every address gets exactly what the map asks for.

    """
  with_tool(() => { expect run_command("", input: input) == planned(stdout) })
}

test "buffers go around the memory of ranges with fixed targets" with scenarios {
  input = """
    pool ram 0x2000_0000 16K
    shared
      kernel 0x2000_0000 4K ---
    task a
      stack 0x3000_0000 8K rw- in ram
    task b
      stack 0x3000_0000 2K rw- in ram
      dma 0x5000_0000 2K rw- -> 0x2000_3000
    """
  stdout = """
    pool ram: 10,240 bytes placed, 0 free
      line 5: stack -> 0x20001000
      line 7: stack -> 0x20003800

    task a: 2 of 8 windows
      window  BASE        TARGET      CONTROL     size  access  slices
      W0      0x30000000  0x20001000  0x000b0031  4K    rw-     ########
      W1      0x30001000  0x20002000  0x000b0031  4K    rw-     ########
      W2      0x50000000  0x20003000  0x00000000  off

    task b: 2 of 8 windows
      window  BASE        TARGET      CONTROL     size  access  slices
      W0      0x30000000  0x20003800  0x000a0031  2K    rw-     ########
      W1      0x30001000  0x20002000  0x00000000  off
      W2      0x50000000  0x20003000  0x000a0031  2K    rw-     ########

    switch a -> b: 4 writes
      W0.CONTROL = 0x000a0031
      W0.TARGET = 0x20003800
      W1.CONTROL = 0x00000000
      W2.CONTROL = 0x000a0031

    switch b -> a: 4 writes
      W0.TARGET = 0x20001000
      W0.CONTROL = 0x000b0031
      W1.CONTROL = 0x000b0031
      W2.CONTROL = 0x00000000

    Checked at 41 boundaries: every address gets exactly what the map asks for.

    """
  with_tool(() => { expect run_command("", input: input) == planned(stdout) })
}

test "six buffers that fill their pool in only one order are placed" with scenarios {
  input = """
    pool ram 0x20000000 3296
    task a
      x 0x30000000 320 rw- in ram
    task b
      x 0x340000c0 608 rw- in ram
    task c
      x 0x35000020 704 rw- in ram
    task d
      x 0x31000040 512 rw- in ram
    task e
      x 0x32000040 672 rw- in ram
    task f
      x 0x330000e0 480 rw- in ram
    switch a -> b
    """
  stdout = """
    pool ram: 3,296 bytes placed, 0 free
      line 3: x -> 0x20000000
      line 5: x -> 0x200007c0
      line 7: x -> 0x20000a20
      line 9: x -> 0x20000140
      line 11: x -> 0x20000340
      line 13: x -> 0x200005e0

    task a: 1 of 8 windows
      window  BASE        TARGET      CONTROL     size  access  slices
      W0      0x30000000  0x20000000  0x0008e031  512   rw-     #####...
      W1      0x34000000  0x20000700  0x00000000  off
      W2      0x34000100  0x20000800  0x00000000  off
      W3      0x34000200  0x20000900  0x00000000  off
      W4      0x34000300  0x20000a00  0x00000000  off
      W5      0x35000000  0x35000000  0x00000000  off
      W6      0x35000200  0x20000c00  0x00000000  off
      W7      0x31000200  0x20000300  0x00000000  off

    task b: 4 of 8 windows
      window  BASE        TARGET      CONTROL     size  access  slices
      W0      0x30000000  0x20000000  0x00000000  off
      W1      0x34000000  0x20000700  0x00073f31  256   rw-     ......##
      W2      0x34000100  0x20000800  0x00070031  256   rw-     ########
      W3      0x34000200  0x20000900  0x00070031  256   rw-     ########
      W4      0x34000300  0x20000a00  0x0007fe31  256   rw-     #.......
      W5      0x35000000  0x35000000  0x00000000  off
      W6      0x35000200  0x20000c00  0x00000000  off
      W7      0x31000200  0x20000300  0x00000000  off

    task c: 3 of 8 windows
      window  BASE        TARGET      CONTROL     size  access  slices
      W0      0x30000000  0x20000000  0x00000000  off
      W1      0x34000000  0x20000700  0x00000000  off
      W2      0x34000100  0x20000800  0x00000000  off
      W3      0x34000200  0x20000900  0x00000000  off
      W4      0x35000000  0x20000a00  0x00080031  512   rw-     ########
      W5      0x35000000  0x35000000  0x0007fe01  256   ---     #.......
      W6      0x35000200  0x20000c00  0x00078031  256   rw-     #######.
      W7      0x31000200  0x20000300  0x00000000  off

    task d: 3 of 8 windows
      window  BASE        TARGET      CONTROL     size  access  slices
      W0      0x30000000  0x20000000  0x00000000  off
      W1      0x34000000  0x20000700  0x00000000  off
      W2      0x34000100  0x20000800  0x00000000  off
      W3      0x34000200  0x20000900  0x00000000  off
      W4      0x31000000  0x20000100  0x00070331  256   rw-     ..######
      W5      0x31000100  0x20000200  0x00070031  256   rw-     ########
      W6      0x35000200  0x20000c00  0x00000000  off
      W7      0x31000200  0x20000300  0x0007fc31  256   rw-     ##......

    task e: 3 of 8 windows
      window  BASE        TARGET      CONTROL     size  access  slices
      W0      0x30000000  0x20000000  0x00000000  off
      W1      0x34000000  0x20000700  0x00000000  off
      W2      0x34000100  0x20000800  0x00000000  off
      W3      0x34000200  0x20000900  0x00000000  off
      W4      0x32000000  0x20000300  0x00070331  256   rw-     ..######
      W5      0x32000100  0x20000400  0x00070031  256   rw-     ########
      W6      0x35000200  0x20000c00  0x00000000  off
      W7      0x32000200  0x20000500  0x00078031  256   rw-     #######.

    task f: 3 of 8 windows
      window  BASE        TARGET      CONTROL     size  access  slices
      W0      0x30000000  0x20000000  0x00000000  off
      W1      0x33000200  0x20000700  0x0007c031  256   rw-     ######..
      W2      0x34000100  0x20000800  0x00000000  off
      W3      0x34000200  0x20000900  0x00000000  off
      W4      0x32000000  0x20000300  0x00000000  off
      W5      0x33000100  0x20000600  0x00070031  256   rw-     ########
      W6      0x35000200  0x20000c00  0x00000000  off
      W7      0x33000000  0x20000500  0x00077f31  256   rw-     .......#

    switch a -> b: 5 writes
      W0.CONTROL = 0x00000000
      W1.CONTROL = 0x00073f31
      W2.CONTROL = 0x00070031
      W3.CONTROL = 0x00070031
      W4.CONTROL = 0x0007fe31

    Checked at 144 boundaries: every address gets exactly what the map asks for.

    """
  with_tool(() => {
    expect run_command("", input: input) == CommandResult { stdout }
  })
}

test "after the targets, it prints what it would if they were in the map" (seed: u32)
    with scenarios {
  var rng = random.new(seed)
  input = pooled_map(edit rng, 32)
  with_tool(() => {
    pooled = run_command("--steps 2000000", input: input)
    expect pooled == run_command("--steps 2000000", input: input)
    if pooled.exit_code == 1 { return }

    var lines = input.lines().map(line => "{line}"), memory = List<(Text, Int, Int)>()
    for pool in ["p", "q"] {
      for row in paragraph(pooled.stdout, "pool {pool}:") {
        ["line", number, "r", "->", target] = row.words().list() else panic("not a target: {row}")
        edit line = lines[(number.trim_suffix(":").to_int() else panic("no line: {row}")) - 1]
        (range, some(buffer)) = line.cut_text(" in {pool}") else panic("not in {pool}: {line}")
        size = range.words().list()[2].to_int() else panic("no size: {line}")
        memory.push(
          (if buffer == "" { "{number}" } else { "{buffer}" }, register_value(target), size)
        )
        line = "{range} -> {target}"
      }
    }

    fixed = run_command(
      "--steps 2000000",
      input: lines.filter(line => not line.starts_with("pool")).join("\n"),
    )
    expect fixed.exit_code == 0
    expect pooled.stdout.split_text("\n\n").list()[2..].join("\n\n") == fixed.stdout
    for (buffer, start, size) in memory {
      for (other, other_start, other_size) in memory {
        expect if buffer == other {
          start == other_start
        } else {
          start + size <= other_start or other_start + other_size <= start
        }
      }
    }
  })
}

// Buffers that touch.

test "a named buffer is placed end to end with the one that it touches" with scenarios {
  input = """
    pool ram 0x20000000 1M
    task a
      data  0x30000000 1500 rw- in ram as log
      bss   0x300005dc 548  rw- in ram
      stack 0x31000000 3K   rw- in ram
    """
  stdout = """
    pool ram: 5,120 bytes placed, 1,043,456 free
      line 3: data -> 0x20001000
      line 4: bss -> 0x200015dc
      line 5: stack -> 0x20000000

    task a: 2 of 8 windows
      window  BASE        TARGET      CONTROL     size  access  slices
      W0      0x31000000  0x20000000  0x000bc031  4K    rw-     ######..
      W1      0x30000000  0x20001000  0x000a0031  2K    rw-     ########

    Checked at 20 boundaries: every address gets exactly what the map asks for.

    """
  with_tool(() => { expect run_command("", input: input) == planned(stdout) })
}

test "a shared buffer is placed end to end with a task's" with scenarios {
  input = """
    pool ram 0x20000000 1M
    shared
      data  0x30000000 1500 rw- in ram
    task a
      bss   0x300005dc 548  rw- in ram
      stack 0x31000000 3K   rw- in ram
    """
  stdout = """
    pool ram: 5,120 bytes placed, 1,043,456 free
      line 3: data -> 0x20001000
      line 5: bss -> 0x200015dc
      line 6: stack -> 0x20000000

    task a: 2 of 8 windows
      window  BASE        TARGET      CONTROL     size  access  slices
      W0      0x31000000  0x20000000  0x000bc031  4K    rw-     ######..
      W1      0x30000000  0x20001000  0x000a0031  2K    rw-     ########

    Checked at 20 boundaries: every address gets exactly what the map asks for.

    """
  with_tool(() => { expect run_command("", input: input) == planned(stdout) })
}

// Refusals.

test "each pool that fails is named, and no task is" with scenarios {
  input = """
    pool ram 0x2000_0000 8K
    pool fast 0x1000_0000 4K
    task a
      stack 0x3000_0000 3K rw- in ram
      table 0x3100_0000 3K rw- in fast
      log 0x2000_1000 4K rw-
    task b
      stack 0x3000_0000 2K rw- in ram
      log 0x2000_1000 4K r--
      vectors 0x1000_0400 1K r--
    """
  stdout = """
    No plan was found.

    pool ram: needs 5,120 bytes, and has 4,096 free
    pool fast: no placement was found

    No padding was found that would help.

    """
  with_tool(() => {
    expect run_command("", input: input) == CommandResult { exit_code: 1, stdout }
  })
}

test "a pool fails if its bytes would suffice, but are out of a window's reach" with scenarios {
  input = """
    pool ram 0x20000000 640
    task a
      x 0x30000000 320 rw- in ram
    task b
      x 0x30000000 320 rw- in ram
    """
  stdout = """
    No plan was found.

    pool ram: no placement was found

    No padding was found that would help.

    """
  with_tool(() => {
    expect run_command("", input: input) == CommandResult { exit_code: 1, stdout }
  })
}

test "a range that can't share its buffer's target is named, but the target isn't" with scenarios {
  input = "pool ram 0 8K\ntask a\nx 1M 1K rw- in ram as b\ntask b\ny 0x20 1K r-- in ram as b"
  with_tool(() => {
    expect run_command("", input: input).stdout.lines()[2]
      == "task b: y (line 5) can't go to the target of its buffer's first range, "
        + "since a window moves addresses by a multiple of 256"
  })
}

test "of two tasks whose buffers touch a shared one, the second is named" with scenarios {
  input = """
    pool ram 0x2000_0000 1M
    shared
      data 0x3000_0000 1500 rw- in ram
    task a
      bss 0x3000_05dc 548 rw- in ram
    task b
      bss 0x3000_05dc 548 rw- in ram
    """
  stdout = """
    No plan was found.

    task b: data (line 3) has an edge at 0x300005dc, and slices begin at multiples of 32

    No padding was found that would help.

    """
  with_tool(() => {
    expect run_command("", input: input) == CommandResult { exit_code: 1, stdout }
  })
}
