import ./map_file
import ./samples { misfits_in }

const steps = 1_000_000

// Checks the changes that would turn one map into the other, and returns the unhelped tasks.
fn verdict(before: Str, after: Str) -> List<Size> {
  map = map_file.parse(before)
  var changes = Changes()
  for range in map.all_ranges() {
    line = after.lines()[range.line - 1]
    alone = map_file.parse("pool p 0 1K\npool q 1K 1K\ntask t\n{line}")
    padded = Range { ..alone.tasks[0].ranges[0], line: range.line }
    if padded != range { changes[range.line] = Change { range, padded } }
  }

  accept(map, changes, misfits_in(map, steps), steps).unhelped
}

// Puts 24 more bytes on each side of x.
fn padding_x(text: Str) -> List<Size> {
  verdict(text.replace("X", "x 1048 976 rw-"), text.replace("X", "x 1K 1K rw-"))
}

test "padding may reach right up to another range's memory, but not a byte into it" {
  expect padding_x("task a\nX\ntask b\ny 0 1K r--\nz 2K 1K r--") == []
  for other in ["1024 1", "1047 1", "2024 1", "2047 1", "0 1M"] {
    expect padding_x("task a\nX\ntask b\ny {other} ---") fails :takes_memory(2, 4)
  }

  expect padding_x("shared\ny 1M 1 --- -> 2047\ntask a\nX") fails :takes_memory(4, 2)
}

test "two ranges can't be given the same spare memory, unless they're the same buffer" {
  expect verdict(
    "task a\nx 0 8 r--\ntask b\ny 24 8 r--",
    "\nx 0 17 r--\n\ny 16 16 r--",
  ) fails :takes_memory(2, 4)
  expect padding_x("task a\nX\ntask b\nX") == []
}

test "padding can't take a task's other addresses, though another task's are free" {
  guard = "y 2047 1 --- -> 1M"
  expect padding_x("task a\nX\n{guard}") fails :takes_addresses("a")
  expect padding_x("shared\nX\ntask a\ntask b\n{guard}") fails :takes_addresses("b")
  expect padding_x("task a\nX\ntask b\n{guard}") == []
}

test "a change has to keep all that the range had, and can't be to a guard" {
  for line in ["x 0 1K rwx", "y 0 1K rw-", "x 0 1K rw- -> 1K", "x 64 1K rw-", "x 0 992 rw-"] {
    expect verdict("task a\nx 32 968 rw-", "\n{line}") fails :not_padding(2)
  }

  expect verdict("task a\nx 0 1000 ---", "\nx 0 1K ---") fails :not_padding(2)
}

test "padding has to help a task, and can't stop one from fitting" {
  before = "task a\nx 0 1000 r--\ntask b\ny 1M 1K r--"
  expect verdict(before, before) == [0]
  expect verdict(before, "\nx 0 1001 r--\n\ny 1M 1K r--") fails :helps_no_task
  expect verdict(before, "\nx 0 1K r--\n\ny 1M 1K r--") == []
  expect verdict(before, "\nx 0 1K r--\n\ny 1M 1025 r--") fails :breaks("b")
}

test "each line has to be needed by a task that then fits" {
  before = "task a\nx 0 1000 r--\ntask b\ny 1M 1K r--"
  expect verdict(before, "\nx 0 1K r--\n\ny 1M 2K r--") fails :needless(4)

  // Task b doesn't fit either way.
  ragged = "task a\nx 0 1000 r--\ntask b\ny 1M 1000 r--"
  expect verdict(ragged, "\nx 0 1K r--\n\ny 1M 1001 r--") fails :needless(4)

  // Only the second task needs the gap after x to be closed.
  shared = "shared\nx 0 0xffe0 r--\ntask a\ntask b\ny 1M 7K r-- -> 1025K"
  expect verdict(shared, shared.replace("0xffe0", "64K")) == []
}

// Replaces X with one line and then with another.
fn changing(text: Str, line: Str, padded: Str) -> List<Size> {
  verdict(text.replace("X", line), text.replace("X", padded))
}

test "a padded buffer stays in its pool, which has to have room for it" {
  line = "x 1048 976 rw- in p"
  expect changing("pool p 0 1K\ntask a\nX", line, "x 1K 1K rw- in p") == []
  expect changing("pool p 0 1023\ntask a\nX", line, "x 1K 1K rw- in p") fails :cannot_be_placed
  for ending in ["", "in q", "in p as b"] {
    expect changing("pool p 0 1K\ntask a\nX", line, "x 1K 1K rw- {ending}") fails :not_padding(3)
  }
}

test "a fixed range may be padded into a pool, if the buffers can move over" {
  tasks = "task a\nX\ntask b\ny 0x3f0 16 r-- in p"
  expect changing("pool p 1000 280\n{tasks}", "x 0 1000 rw-", "x 0 1K rw-") == [1]
  expect changing("pool p 1000 279\n{tasks}", "x 0 1000 rw-", "x 0 1K rw-") fails :cannot_be_placed
}

test "a named buffer's range only grows upward, and not into a larger one's memory" {
  text = "pool p 0 8K\ntask a\nX\ntask b\ny 1M SIZE r-- in p as b"
  (line, padded) = ("x 0 1000 rw- in p as b", "x 0 1K rw- in p as b")
  expect changing(text.replace("SIZE", "992"), line, padded) == []
  expect changing(text.replace("SIZE", "1000"), line, padded) == [1]
  expect changing(text.replace("SIZE", each("1001", "2K")), line, padded) fails :takes_memory(3, 5)
  expect changing("pool p 0 8K\ntask a\nX", "x 8 1016 rw- in p as b", padded) fails :not_padding(3)
}

// Its pool limits x to windows of 1K, so it takes nine as it is, and eight with 32 more bytes.
test "a line may be needed only because of where its buffer has to go" {
  (line, padded) = ("x 1M 0x1fe0 rw- in p", "x 1M 8K rw- in p")
  expect changing("pool p 1K 8K\ntask a\nX", line, padded) == []

  ragged = "pool p 0 8K\ntask a\nX\ntask b\ny 2M SIZE r--"
  expect verdict(
    ragged.replace("X", line).replace("SIZE", "1000"),
    ragged.replace("X", padded).replace("SIZE", "1K"),
  ) fails :needless(3)
}
