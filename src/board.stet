// The board's translation hardware: its registers, and what it does with an address.

pub const window_count = 8
pub const address_bits = 32
pub const address_limit = 1 << address_bits

// A window is divided into 2^3 equal slices.
pub const slice_bits = 3
pub const slice_count = 1 << slice_bits

pub type Address = Int where 0 <= it < address_limit

// The start or the end of some addresses, so it may be one past the last address.
pub type Edge = Int where 0 <= it <= address_limit

// A window of level n is 2^n bytes long.
pub type Level = Int where slice_bits <= it <= address_bits

pub data Permissions { can_read: Bool = false, can_write: Bool = false, can_execute: Bool = false }

pub fn Permissions.allow_any(self) -> Bool {
  // The claims about plans use this to say which addresses fault.
  claim result == (self != Permissions { can_read: false, can_write: false, can_execute: false })

  @can_read or @can_write or @can_execute
}

// Spells the permissions as `ls` does, as in r-x.
pub fn Permissions.letters(self) -> Text {
  var letters = ""
  letters.push(if @can_read { 'r' } else { '-' })
  letters.push(if @can_write { 'w' } else { '-' })
  letters.push(if @can_execute { 'x' } else { '-' })
  letters
}

// What's done with an address: `offset` is added to it, and these kinds of access are allowed.
pub data Mapping { offset: Int, permissions: Permissions }

// Where an address faults, its destination doesn't matter, so there's just one such mapping.
pub const no_access = Mapping { offset: 0, permissions: Permissions {} }

pub fn Mapping.between(from: Address, to: Address, permissions: Permissions) -> Mapping {
  if permissions.allow_any() { Mapping { offset: to - from, permissions } } else { no_access }
}

// The fields of the CONTROL register.
const on_bit: u32 = 1 << 0
const read_bit: u32 = 1 << 4
const write_bit: u32 = 1 << 5
const execute_bit: u32 = 1 << 6
const slices_off_shift = 8  // 8 bits, the lowest of which switches off the lowest slice
const size_shift = 16       // 5 bits, which hold one less than the level

// One window's three registers.
pub data Window { base: u32, target: u32, control: u32 }

pub const unused = Window { base: 0, target: 0, control: 0 }

// All of the board's registers.
pub type Settings = [Window; window_count]

// Bit n of `slices_on` says whether slice n is on.
pub fn Window.new(base: u32, level: Level, slices_on: u8, mapping: Mapping) -> Window {
  var control = on_bit | (u32(~slices_on) << slices_off_shift) | (u32(level - 1) << size_shift)
  if mapping.permissions.can_read { control |= read_bit }
  if mapping.permissions.can_write { control |= write_bit }
  if mapping.permissions.can_execute { control |= execute_bit }
  Window { base, target: u32(Int(base) + mapping.offset), control }
}

pub fn Window.is_on(self) -> Bool { @control & on_bit != 0 }

pub fn Window.size(self) -> Int {
  claim 2 <= result <= address_limit and result.is_power_of_two()

  2 << Int((@control >> size_shift) & 31)
}

pub fn Window.slice_size(self) -> Int { @size() / slice_count }

pub fn Window.is_slice_on(self, slice: Int) -> Bool {
  require 0 <= slice < slice_count

  (@control >> (slices_off_shift + slice)) & 1 == 0
}

pub fn Window.permissions(self) -> Permissions {
  Permissions {
    can_read: @control & read_bit != 0,
    can_write: @control & write_bit != 0,
    can_execute: @control & execute_bit != 0,
  }
}

pub fn Window.mapping(self) -> Mapping { Mapping.between(@base, @target, @permissions()) }

// Whether the board can load the window, if its smallest windows are of the level `smallest`.
pub fn Window.is_legal(self, smallest: Level) -> Bool {
  claim result == obeys_limits(self, smallest)

  size = @size()
  is_aligned = Int(@base) & (size - 1) == 0 and Int(@target) & (size - 1) == 0
  not @is_on() or (size >= 1 << smallest and is_aligned)
}

// The rest of this file is the hardware's behavior, one address at a time. The claims about plans
// are stated in these terms.

// The number in the bits `low..=high` of a register.
spec fn field(register: u32, low: Int, high: Int) -> Int {
  require 0 <= low <= high < 32

  (Int(register) / (1 << low)) % (1 << (high - low + 1))
}

// The check and the claims read CONTROL through the same methods as the search, so a bit that was
// out of place would fool them all. This is README.md's table, without those methods' constants.
pub proof fn control_is_as_documented(window: Window) {
  claim window.is_on() == (field(window.control, 0, 0) == 1)
  claim window.permissions().can_read == (field(window.control, 4, 4) == 1)
  claim window.permissions().can_write == (field(window.control, 5, 5) == 1)
  claim window.permissions().can_execute == (field(window.control, 6, 6) == 1)
  claim every slice in 0..8 {
    window.is_slice_on(slice) == (field(window.control, 8 + slice, 8 + slice) == 0)
  }

  claim window.size() == 1 << (field(window.control, 16, 20) + 1)
  claim 8 * window.slice_size() == window.size() or window.size() < 8
}

pub spec fn obeys_limits(window: Window, smallest: Level) -> Bool {
  size = window.size()
  not window.is_on()
    or (size.is_power_of_two()
      and 1 << smallest <= size <= address_limit
      and Int(window.base) % size == 0
      and Int(window.target) % size == 0)
}

// Whether the address is in a slice of the window that's on.
pub spec fn takes(window: Window, address: Int) -> Bool {
  window.is_on() and window.slice_size() > 0 and any slice in 0..slice_count {
    window.is_slice_on(slice)
      and slice * window.slice_size() <= address - window.base < (slice + 1) * window.slice_size()
  }
}

pub spec data Access { destination: Int, permissions: Permissions }

// Returns none if every kind of access to the address faults.
pub spec fn translate(windows: [Window], address: Int) -> Access? {
  highest = windows.last() else return none
  if not takes(highest, address) { return translate(windows[..windows.size - 1], address) }
  if not highest.permissions().allow_any() { return none }
  Access {
    destination: highest.target + (address - highest.base),
    permissions: highest.permissions(),
  }
}
