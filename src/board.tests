const read_execute = Permissions { can_read: true, can_execute: true }

test "the registers, worked by hand" {
  flash = Window(0x4_0000, 18, 0b0011_1111, Mapping.between(0, 0x800_0000, read_execute))
  expect flash == Window { base: 0x4_0000, target: 0x804_0000, control: 0x0011_c051 }
  expect flash.permissions().letters() == "r-x"

  writable = Mapping.between(0, 0, Permissions { can_write: true })
  expect Window(0, 32, 0xff, writable).control == 0x001f_0021
  expect not unused.is_on()
}

test "a window's fields read back" (level: Level, slices_on: u8, permissions: Permissions) {
  window = Window(0, level, slices_on, Mapping.between(0, 0, permissions))
  expect window.is_on() and window.size() == 1 << level and window.permissions() == permissions
  for slice in 0..8 {
    expect window.is_slice_on(slice) == ((slices_on >> slice) & 1 == 1)
  }
}

test "a window has to be large enough, and aligned at both ends" {
  window = Window(0x1000, 12, 0xff, Mapping.between(0, 0x2000, read_execute))
  expect window.is_legal(12) and not window.is_legal(13)
  expect not Window { ..window, base: 0x1800 }.is_legal(8)
  expect not Window { ..window, target: 0x3001 }.is_legal(8)
  expect Window { base: 1, target: 1, control: 0 }.is_legal(8)
}
