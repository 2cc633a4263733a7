import random
import ./model { on_the_board, ranges_given_by, requested, window_of }
import ./samples { ranges_in }

test "a hole can be left by a slice that's off, or by a window that blocks" {
  ranges = ranges_in("a 0 256 rw- -> 0x800\nb 512 1536 rw- -> 0xa00")
  expect verify([window_of(0, 0x800, 11, 0b10, 3)], ranges, 8) == 9

  (whole, hole) = (window_of(0, 0x800, 11, 0, 3), window_of(256, 0, 8, 0, 0))
  expect verify([whole, hole], ranges, 8) succeeds
  expect verify([hole, whole], ranges, 8) fails :wrong_at(256)
  expect verify([whole, hole], ranges, 9) fails :illegal_window(1)
}

test "one byte too many or too few, or another destination or permission, is a fault" {
  windows = [window_of(0xffff_ff00, 0, 8, 0, 1)]
  expect verify(windows, ranges_in("a 0xffffff00 256 r-- -> 0"), 8) succeeds
  expect verify(windows, ranges_in("a 0xffffff00 255 r-- -> 0"), 8) fails :wrong_at(0xffff_ffff)
  expect verify(windows, ranges_in("a 0xfffffeff 257 r-- -> 0"), 8) fails :wrong_at(0xffff_feff)
  for other in ["r-- -> 1", "rw- -> 0", "--- -> 0"] {
    expect verify(windows, ranges_in("a 0xffffff00 256 {other}"), 8) fails :wrong_at(0xffff_ff00)
  }
}

// Returns a window inside the first 256 addresses.
fn small_window(edit rng: random.Rng) -> Window {
  level = 3 + rng.below(6)
  base = rng.below(256 >> level) << level
  window_of(base, base + 256 * rng.below(2), level, rng.below(256), rng.below(4))
}

fn fault_in(windows: [Window], ranges: [Range]) -> Fault? {
  _ = verify(windows, ranges, 3) catch fault { return fault }
  none
}

test "it finds the first wrong address, as trying them all does" (seed: u32, changes: Bool) {
  var rng = random.new(seed)
  var windows = List.filled_by(1 + rng.below(8), _ => small_window(edit rng))
  ranges = ranges_given_by(windows)
  if changes {
    windows[rng.below(windows.size)].control ^= 1 << (4 + rng.below(12))
  }

  first_wrong = List
    .filled_by(256, address => address)
    .find_where(address => on_the_board(windows, address) != requested(ranges, address))
  match first_wrong {
    some(address) => expect fault_in(windows, ranges) == :wrong_at(address)
    none => expect fault_in(windows, ranges) is none
  }
}
