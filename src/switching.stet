// The register writes that turn one task's settings into another's.
import ./board { Level, Settings, Window, window_count }

pub type Register = base | target | control

pub data Write { window: Int, register: Register, value: u32 }

pub fn value_in(window: Window, register: Register) -> u32 {
  match register {
    :base => window.base
    :target => window.target
    :control => window.control
  }
}

pub fn writes_between(from: Settings, to: Settings) -> List<Write> {
  claim turns_into(from, result, to)
  claim never panics

  // If the board can load both tasks' windows, it can load those that each write leaves.
  claim every smallest: Level {
    if are_legal(from, smallest) and are_legal(to, smallest) { stay_legal(from, result, smallest) }
  }

  // No write is wasted on a register that already has the value.
  claim every write in result {
    0 <= write.window < window_count and value_in(from[write.window], write.register) != write.value
  }

  var writes = List<Write>()
  for number in 0..window_count {
    invariant every other in 0..window_count {
      window_after(from[other], other, writes)
        == if other < number { to[other] } else { from[other] }
    }

    invariant every smallest: Level {
      if are_legal(from, smallest) and are_legal(to, smallest) {
        stay_legal(from, writes, smallest)
      }
    }

    (before, after) = (from[number], to[number])
    proof suits_smaller(before, after)
    proof suits_smaller(after, before)

    // A base or a target that suits a large window suits a small one too, so they're written while
    // the window is at its smaller size, or off.
    has_new_control = before.control != after.control
    is_control_first = alignment(after) < alignment(before)
    if has_new_control and is_control_first {
      writes.push(Write { window: number, register: :control, value: after.control })
    }

    if before.base != after.base {
      writes.push(Write { window: number, register: :base, value: after.base })
    }

    if before.target != after.target {
      writes.push(Write { window: number, register: :target, value: after.target })
    }

    if has_new_control and not is_control_first {
      writes.push(Write { window: number, register: :control, value: after.control })
    }
  }

  writes
}

// What the window's base and target have to be multiples of.
fn alignment(window: Window) -> Int {
  if window.is_on() { window.size() } else { 1 }
}

pub spec fn turns_into(from: Settings, writes: [Write], to: Settings) -> Bool {
  every number in 0..window_count { window_after(from[number], number, writes) == to[number] }
}

spec fn are_legal(settings: Settings, smallest: Level) -> Bool {
  every window in settings { board.obeys_limits(window, smallest) }
}

// Every window obeys the limits after each of the writes, and not only after the last.
pub spec fn stay_legal(from: Settings, writes: [Write], smallest: Level) -> Bool {
  if writes.size == 0 { return true }
  stay_legal(from, writes[..writes.size - 1], smallest) and every number in 0..window_count {
    board.obeys_limits(window_after(from[number], number, writes), smallest)
  }
}

proof fn suits_smaller(small: Window, large: Window) {
  claim if small.is_on() and small.size() <= large.size() {
    (Int(large.base) % large.size() != 0 or Int(large.base) % small.size() == 0)
      and (Int(large.target) % large.size() != 0 or Int(large.target) % small.size() == 0)
  }
}

// What the registers of the window with this number hold once the writes have been made in order.
spec fn window_after(window: Window, number: Int, writes: [Write]) -> Window {
  last = writes.last() else return window
  before = window_after(window, number, writes[..writes.size - 1])
  if last.window != number { return before }
  match last.register {
    :base => Window { ..before, base: last.value }
    :target => Window { ..before, target: last.value }
    :control => Window { ..before, control: last.value }
  }
}
