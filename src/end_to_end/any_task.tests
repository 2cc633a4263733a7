// `switch * -> TASK`, which has to work whichever task was running.
import random
import server/scenarios { CommandResult, run_command }
import ../main { with_tool }
import ./output { make_printed_writes, paragraph, planned, printed_settings }

// Five tasks, with windows of various sizes that are often at the same addresses.
fn five_tasks(edit rng: random.Rng) -> Text {
  var input = ""
  for task in 0..5 {
    input.add("task t{task}\n")
    for megabyte in rng.sample([1, 2, 3, 4, 5, 6, 7, 8, 9], rng.below(9)) {
      size = [256, 1024, 4096][rng.below(3)]
      input.add("r {megabyte}M {size} rw- -> {size * rng.below(3)}\n")
    }
  }

  input
}

test "a switch from * writes what differs in any other task" with scenarios {
  input = """
    shared
      code 0 64K r-x -> 0x0800_0000
    task sensor
      stack 0x3000_0000 1K rw- -> 0x2000_0000
      adc 0x4000_0400 1K rw-
    task radio
      stack 0x3000_0000 1K rw- -> 0x2000_0400
    task fault
      stack 0x3000_0000 1K rw- -> 0x2000_0800
    switch * -> fault
    """
  stdout = """
    task sensor: 3 of 8 windows
      window  BASE        TARGET      CONTROL     size  access  slices
      W0      0x00000000  0x08000000  0x000f0051  64K   r-x     ########
      W1      0x30000000  0x20000000  0x00090031  1K    rw-     ########
      W2      0x40000400  0x40000400  0x00090031  1K    rw-     ########

    task radio: 2 of 8 windows
      window  BASE        TARGET      CONTROL     size  access  slices
      W0      0x00000000  0x08000000  0x000f0051  64K   r-x     ########
      W1      0x30000000  0x20000400  0x00090031  1K    rw-     ########
      W2      0x40000400  0x40000400  0x00000000  off

    task fault: 2 of 8 windows
      window  BASE        TARGET      CONTROL     size  access  slices
      W0      0x00000000  0x08000000  0x000f0051  64K   r-x     ########
      W1      0x30000000  0x20000800  0x00090031  1K    rw-     ########
      W2      0x40000400  0x40000400  0x00000000  off

    switch * -> fault: 2 writes
      W1.TARGET = 0x20000800
      W2.CONTROL = 0x00000000

    Checked at 63 boundaries: every address gets exactly what the map asks for.

    """
  with_tool(() => { expect run_command("", input: input) == planned(stdout) })
}

test "with one other task, a switch from * has the ordinary writes" with scenarios {
  input = """
    task idle
      stack 0x3000_0000 1K rw- -> 0x2000_0000
    task irq
      stack 0x3000_0000 1K rw- -> 0x2000_0400
      uart 0x4000_0000 256 rw-
    switch * -> irq
    """
  stdout = """
    task idle: 1 of 8 windows
      window  BASE        TARGET      CONTROL     size  access  slices
      W0      0x30000000  0x20000000  0x00090031  1K    rw-     ########
      W1      0x40000000  0x40000000  0x00000000  off

    task irq: 2 of 8 windows
      window  BASE        TARGET      CONTROL     size  access  slices
      W0      0x30000000  0x20000400  0x00090031  1K    rw-     ########
      W1      0x40000000  0x40000000  0x00070031  256   rw-     ########

    switch * -> irq: 2 writes
      W0.TARGET = 0x20000400
      W1.CONTROL = 0x00070031

    Checked at 29 boundaries: every address gets exactly what the map asks for.

    """
  with_tool(() => { expect run_command("", input: input) == planned(stdout) })
}

test "with no other task, a switch from * has no writes" with scenarios {
  input = """
    task only
      stack 0x3000_0000 1K rw- -> 0x2000_0000
    switch * -> only
    """
  stdout = """
    task only: 1 of 8 windows
      window  BASE        TARGET      CONTROL     size  access  slices
      W0      0x30000000  0x20000000  0x00090031  1K    rw-     ########

    switch * -> only: 0 writes

    Checked at 10 boundaries: every address gets exactly what the map asks for.

    """
  with_tool(() => { expect run_command("", input: input) == planned(stdout) })
}

test "a switch from * is printed once, at its place, beside an ordinary one to the same task"
    with scenarios {
  input = """
    task a
      log 0x2000_0000 1K r--
      table 0x3000_0000 4K rw- -> 0x2000_1000
    task b
      log 0x2000_0000 1K rw-
      table 0x3000_0000 4K rw- -> 0x2000_2000
    task fault
      log 0x2000_0000 1K rw-
      table 0x3000_0000 4K rw- -> 0x2000_1000
    switch fault -> a
    switch * -> fault
    switch a -> fault
    switch * -> fault
    """
  stdout = """
    task a: 2 of 8 windows
      window  BASE        TARGET      CONTROL     size  access  slices
      W0      0x20000000  0x20000000  0x00090011  1K    r--     ########
      W1      0x30000000  0x20001000  0x000b0031  4K    rw-     ########

    task b: 2 of 8 windows
      window  BASE        TARGET      CONTROL     size  access  slices
      W0      0x20000000  0x20000000  0x00090031  1K    rw-     ########
      W1      0x30000000  0x20002000  0x000b0031  4K    rw-     ########

    task fault: 2 of 8 windows
      window  BASE        TARGET      CONTROL     size  access  slices
      W0      0x20000000  0x20000000  0x00090031  1K    rw-     ########
      W1      0x30000000  0x20001000  0x000b0031  4K    rw-     ########

    switch fault -> a: 1 write
      W0.CONTROL = 0x00090011

    switch * -> fault: 2 writes
      W0.CONTROL = 0x00090031
      W1.TARGET = 0x20001000

    switch a -> fault: 1 write
      W0.CONTROL = 0x00090031

    Checked at 57 boundaries: every address gets exactly what the map asks for.

    """
  with_tool(() => { expect run_command("", input: input) == planned(stdout) })
}

// The target 0x20000400 doesn't suit big's 4K, and small's 0x20001100 doesn't suit 1K.
test "a switch from * turns a window off first if nothing else keeps it aligned" with scenarios {
  input = """
    task big
      stack 0x3000_0000 4K rw- -> 0x2000_2000
    task small
      stack 0x3000_0000 256 rw- -> 0x2000_1100
    task fault
      stack 0x3000_0000 1K rw- -> 0x2000_0400
    switch * -> fault
    """
  stdout = """
    task big: 1 of 8 windows
      window  BASE        TARGET      CONTROL     size  access  slices
      W0      0x30000000  0x20002000  0x000b0031  4K    rw-     ########

    task small: 1 of 8 windows
      window  BASE        TARGET      CONTROL     size  access  slices
      W0      0x30000000  0x20001100  0x00070031  256   rw-     ########

    task fault: 1 of 8 windows
      window  BASE        TARGET      CONTROL     size  access  slices
      W0      0x30000000  0x20000400  0x00090031  1K    rw-     ########

    switch * -> fault: 3 writes
      W0.CONTROL = 0x00000000
      W0.TARGET = 0x20000400
      W0.CONTROL = 0x00090031

    Checked at 30 boundaries: every address gets exactly what the map asks for.

    """
  with_tool(() => { expect run_command("", input: input) == planned(stdout) })
}

test "switches from * use the targets that buffers were given" with scenarios {
  input = """
    pool ram 0x2000_0000 3K
    task a
      stack 0x3000_0000 1K rw- in ram
    task b
      stack 0x3000_0000 1K rw- in ram
    task c
      stack 0x3000_0000 1K rw- in ram
    switch * -> c
    switch * -> a
    """
  stdout = """
    pool ram: 3,072 bytes placed, 0 free
      line 3: stack -> 0x20000000
      line 5: stack -> 0x20000400
      line 7: stack -> 0x20000800

    task a: 1 of 8 windows
      window  BASE        TARGET      CONTROL     size  access  slices
      W0      0x30000000  0x20000000  0x00090031  1K    rw-     ########

    task b: 1 of 8 windows
      window  BASE        TARGET      CONTROL     size  access  slices
      W0      0x30000000  0x20000400  0x00090031  1K    rw-     ########

    task c: 1 of 8 windows
      window  BASE        TARGET      CONTROL     size  access  slices
      W0      0x30000000  0x20000800  0x00090031  1K    rw-     ########

    switch * -> c: 1 write
      W0.TARGET = 0x20000800

    switch * -> a: 1 write
      W0.TARGET = 0x20000000

    Checked at 30 boundaries: every address gets exactly what the map asks for.

    """
  with_tool(() => { expect run_command("", input: input) == planned(stdout) })
}

test "a board that follows the list for * gets the task's registers, whichever was running" (
  seed: u32,
) with scenarios {
  var rng = random.new(seed)
  to = rng.below(5)
  input = five_tasks(edit rng) + "switch * -> t{to}"
  with_tool(() => {
    stdout = run_command("", input: input).stdout
    wanted = printed_settings(stdout, to)
    var differing = Set<Text>()
    for running in 0..5 {
      var windows = printed_settings(stdout, running)
      for number, window in windows {
        if window.base != wanted[number].base { differing.add("W{number}.BASE") }
        if window.target != wanted[number].target { differing.add("W{number}.TARGET") }
        if window.control != wanted[number].control { differing.add("W{number}.CONTROL") }
      }

      make_printed_writes(stdout, "*", to, edit windows)
      expect windows == wanted
    }

    written = paragraph(stdout, "switch * -> t{to}:").map(line => "{line.trim().cut(' ').0}")
    expect Set.of(written) == differing
  })
}

test "tasks get the registers that they would if * were spelled out" (seed: u32) with scenarios {
  var rng = random.new(seed)
  var starred = five_tasks(edit rng)
  var spelled_out = copy starred
  for _ in 0..rng.between(1, 8) {
    to = rng.below(5)
    if rng.chance(0.3) {
      starred.add("switch * -> t{to}\n")
      for from in 0..5 {
        if from != to { spelled_out.add("switch t{from} -> t{to}\n") }
      }
    } else {
      line = "switch t{rng.below(5)} -> t{to}\n"
      starred.add(line)
      spelled_out.add(line)
    }
  }

  with_tool(() => {
    (first, second) = (run_command("", input: starred), run_command("", input: spelled_out))
    expect first.exit_code == 0
    expect first.stdout.cut_text("\nswitch ").0 == second.stdout.cut_text("\nswitch ").0
  })
}
