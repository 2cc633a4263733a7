// The register writes that turn one task's settings, or those of any of several, into another's.
import ./board { Level, Settings, Window, window_count }

pub type Register = base | target | control

pub data Write { window: Int, register: Register, value: u32 }

pub fn value_in(window: Window, register: Register) -> u32 {
  match register {
    :base => window.base
    :target => window.target
    :control => window.control
  }
}

// Returns one list, which works whichever of the `sources` the board holds.
pub fn writes_between(sources: [Settings], to: Settings) -> List<Write> {
  claim every from in sources { turns_into(from, result, to) }
  claim never panics

  // If the board can load all of the tasks' windows, it can load those that each write leaves.
  claim every smallest: Level {
    if are_legal(to, smallest) and every from in sources { are_legal(from, smallest) } {
      every from in sources { stay_legal(from, result, smallest) }
    }
  }

  // No write is wasted on a register that always has the value already, or that needn't change.
  claim every write in result {
    0 <= write.window < window_count
      and may_differ(sources, write.window, write.register, write.value)
      and may_differ(
        sources,
        write.window,
        write.register,
        value_in(to[write.window], write.register),
      )
  }

  var writes = List<Write>()
  for number in 0..window_count {
    invariant every from in sources {
      every other in 0..window_count {
        window_after(from[other], other, writes)
          == if other < number { to[other] } else { from[other] }
      }
    }

    invariant every smallest: Level {
      if are_legal(to, smallest) and every from in sources { are_legal(from, smallest) } {
        every from in sources { stay_legal(from, writes, smallest) }
      }
    }

    after = to[number]
    base = Write { window: number, register: :base, value: after.base }
    target = Write { window: number, register: :target, value: after.target }
    control = Write { window: number, register: :control, value: after.control }
    (base_time, target_time) = (time_for(base, after, sources), time_for(target, after, sources))
    is_switched_off = base_time is :while_off or target_time is :while_off
    is_base_late = base_time is :after_control and not is_switched_off
    is_target_late = target_time is :after_control and not is_switched_off

    if is_switched_off {
      writes.push(Write { ..control, value: board.unused.control })
    }

    if base_time is not :unneeded and not is_base_late { writes.push(base) }
    if target_time is not :unneeded and not is_target_late { writes.push(target) }
    if is_needed(control, sources) { writes.push(control) }
    if is_base_late { writes.push(base) }
    if is_target_late { writes.push(target) }
  }

  writes
}

fn is_needed(write: Write, sources: [Settings]) -> Bool {
  sources.any(from => value_in(from[write.window], write.register) != write.value)
}

// When a base or a target can be written, so that its window stays aligned.
type Time = unneeded | before_control | after_control | while_off

// The write is of the base or the target of `after`.
fn time_for(write: Write, after: Window, sources: [Settings]) -> Time {
  if not is_needed(write, sources) { return :unneeded }

  // A value that suits a large window suits a small one too. So with one source, it's written while
  // the window is at its smaller size, or off, and one of the first two cases applies.
  (number, register) = (write.window, write.register)
  if sources.all(from => alignment(from[number]) <= alignment(after)) { return :before_control }
  if sources.all(from => suits(value_in(from[number], register), after)) { return :after_control }

  // The window shrinks from some sources and grows from others.
  if sources.all(from => suits(write.value, from[number])) { :before_control } else { :while_off }
}

fn suits(value: u32, window: Window) -> Bool { Int(value) % alignment(window) == 0 }

// What the window's base and target have to be multiples of.
fn alignment(window: Window) -> Int {
  if window.is_on() { window.size() } else { 1 }
}

pub spec fn turns_into(from: Settings, writes: [Write], to: Settings) -> Bool {
  every number in 0..window_count { window_after(from[number], number, writes) == to[number] }
}

spec fn may_differ(sources: [Settings], number: Int, register: Register, value: u32) -> Bool {
  require 0 <= number < window_count

  any from in sources { value_in(from[number], register) != value }
}

spec fn are_legal(settings: Settings, smallest: Level) -> Bool {
  every window in settings { board.obeys_limits(window, smallest) }
}

// Every window obeys the limits after each of the writes, and not only after the last.
pub spec fn stay_legal(from: Settings, writes: [Write], smallest: Level) -> Bool {
  if writes.size == 0 { return true }
  stay_legal(from, writes[..writes.size - 1], smallest) and every number in 0..window_count {
    board.obeys_limits(window_after(from[number], number, writes), smallest)
  }
}

proof fn suits_smaller(small: Window, large: Window) {
  claim if small.is_on() and small.size() <= large.size() {
    (Int(large.base) % large.size() != 0 or Int(large.base) % small.size() == 0)
      and (Int(large.target) % large.size() != 0 or Int(large.target) % small.size() == 0)
  }
}

// What the registers of the window with this number hold once the writes have been made in order.
spec fn window_after(window: Window, number: Int, writes: [Write]) -> Window {
  last = writes.last() else return window
  before = window_after(window, number, writes[..writes.size - 1])
  if last.window != number { return before }
  match last.register {
    :base => Window { ..before, base: last.value }
    :target => Window { ..before, target: last.value }
    :control => Window { ..before, control: last.value }
  }
}
