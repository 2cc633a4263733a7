import ./board { Level }
import ./model { window_of }

type Rights = Int where 0 <= it < 8

// The claims stop at the registers, and say nothing of these.
test "the columns after CONTROL explain it" (level: Level, slices_off: u8, rights: Rights) {
  var settings = [board.unused; window_count]
  settings[7] = window_of(0, 0, level, slices_off, rights)
  lines = task_text("t", settings).lines().map(line => "{line}")
  expect lines[0] == "task t: 1 of 8 windows"

  size = "{1 << (level % 10)}{["", "K", "M", "G"][level / 10]}"
  access = ["---", "r--", "-w-", "rw-", "--x", "r-x", "-wx", "rwx"][rights]
  slices = List.filled_by(8, slice => ["#", "."][(slices_off >> slice) & 1]).join("")
  expect lines[9].words().list()[4..] == [size[..], access, slices[..]]
  expect lines[9].bytes.find_bytes(slices) == lines[1].bytes.find_bytes("slices")
}

test "a switch names each register that it writes" {
  writes = [
    Write { window: 0, register: :base, value: 0xffff_ffff },
    Write { window: 7, register: :target, value: 0 },
    Write { window: 7, register: :control, value: 0x1f_0071 },
  ]

  expect switch_text("a", "b", writes) == """
    switch a -> b: 3 writes
      W0.BASE = 0xffffffff
      W7.TARGET = 0x00000000
      W7.CONTROL = 0x001f0071


    """
}
