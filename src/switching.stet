// The register writes that turn one task's settings, or those of any of several, into another's.
import ./board { Level, Settings, Window, window_count }

pub type Register = base | target | control

pub data Write { window: Int, register: Register, value: u32 }

pub fn value_in(window: Window, register: Register) -> u32 {
  match register {
    :base => window.base
    :target => window.target
    :control => window.control
  }
}

// Returns one list, which works whichever of the `sources` the board holds.
pub fn writes_between(sources: [Settings], to: Settings) -> List<Write> {
  claim every from in sources { turns_into(from, result, to) }
  claim never panics

  // If the board can load all of the tasks' windows, it can load those that each write leaves.
  claim every smallest: Level {
    if are_all_legal(sources, to, smallest) {
      every from in sources { stay_legal(from, result, smallest) }
    }
  }

  claim every write in result { is_useful(write, sources, to) }

  var writes = List<Write>()
  for number in 0..window_count {
    // From each source, the lower windows are done, and the rest are untouched.
    invariant every from in sources { has_reached(from, writes, number, to) }

    add_window(edit writes, number, sources, to)
  }

  writes
}

// Adds the writes to one window, once those to the lower ones are there.
fn add_window(edit writes: List<Write>, number: Int, sources: [Settings], to: Settings) {
  proved require 0 <= number < window_count
  proved require every from in sources { has_reached(from, writes, number, to) }
  claim every from in sources { has_reached(from, writes, number + 1, to) }
  claim every smallest: Level {
    every from in sources {
      if are_all_legal(sources, to, smallest) and stay_legal(from, old writes, smallest) {
        stay_legal(from, writes, smallest)
      }
    }
  }

  claim every write in writes { (old writes).has(write) or is_useful(write, sources, to) }

  after = to[number]
  base = Write { window: number, register: :base, value: after.base }
  target = Write { window: number, register: :target, value: after.target }
  control = Write { window: number, register: :control, value: after.control }
  (base_time, target_time) = (time_for(base, after, sources), time_for(target, after, sources))
  is_switched_off = base_time is :while_off or target_time is :while_off
  is_base_late = base_time is :after_control and not is_switched_off
  is_target_late = target_time is :after_control and not is_switched_off

  add_if(edit writes, is_switched_off, Write { ..control, value: board.unused.control })
  add_if(edit writes, base_time is not :unneeded and not is_base_late, base)
  add_if(edit writes, target_time is not :unneeded and not is_target_late, target)
  add_if(edit writes, is_needed(control, sources), control)
  add_if(edit writes, is_base_late, base)
  add_if(edit writes, is_target_late, target)
}

// Its claims let the proof follow the writes one at a time, and not each combination of them.
fn add_if(edit writes: List<Write>, is_wanted: Bool, write: Write) {
  claim every other in writes { (old writes).has(other) or (is_wanted and other == write) }
  claim every window: Window {
    every number in 0..window_count {
      before = window_after(window, number, old writes)
      window_after(window, number, writes)
        == if is_wanted and number == write.window { written(before, write) } else { before }
    }
  }

  claim every from: Settings {
    every smallest: Level {
      if stay_legal(from, old writes, smallest) and leave_legal(from, writes, smallest) {
        stay_legal(from, writes, smallest)
      }
    }
  }

  if is_wanted { writes.push(write) }
}

fn is_needed(write: Write, sources: [Settings]) -> Bool {
  sources.any(from => value_in(from[write.window], write.register) != write.value)
}

// When a base or a target can be written, so that its window stays aligned.
type Time = unneeded | before_control | after_control | while_off

// The write is of the base or the target of `after`.
fn time_for(write: Write, after: Window, sources: [Settings]) -> Time {
  proved require 0 <= write.window < window_count
  claim every from in sources {
    (before, register) = (from[write.window], write.register)
    match result {
      :unneeded => value_in(before, register) == write.value
      :before_control => suits(write.value, before) or not suits(write.value, after)
      :after_control => suits(value_in(before, register), after)
      :while_off => true
    }
  }

  prove every from in sources {
    before = from[write.window]
    if alignment(before) <= alignment(after) and suits(write.value, after) {
      suits(write.value, before)
    }
  } by {
    suits_smaller(write.value, from[write.window], after)
  }

  if not is_needed(write, sources) { return :unneeded }

  // A value that suits a large window suits a small one too. So with one source, it's written while
  // the window is at its smaller size, or off, and one of the first two cases applies.
  (number, register) = (write.window, write.register)
  if sources.all(from => alignment(from[number]) <= alignment(after)) { return :before_control }
  if sources.all(from => suits(value_in(from[number], register), after)) { return :after_control }

  // The window shrinks from some sources and grows from others.
  if sources.all(from => suits(write.value, from[number])) { :before_control } else { :while_off }
}

fn suits(value: u32, window: Window) -> Bool { Int(value) % alignment(window) == 0 }

// What the window's base and target have to be multiples of.
fn alignment(window: Window) -> Int {
  if window.is_on() { window.size() } else { 1 }
}

pub spec fn turns_into(from: Settings, writes: [Write], to: Settings) -> Bool {
  every number in 0..window_count { window_after(from[number], number, writes) == to[number] }
}

// The windows below `count` are those of `to`, and the rest are as they were.
spec fn has_reached(from: Settings, writes: [Write], count: Int, to: Settings) -> Bool {
  every number in 0..window_count {
    window_after(from[number], number, writes)
      == if number < count { to[number] } else { from[number] }
  }
}

// The register has to change from some source, and doesn't hold this value in all of them.
spec fn is_useful(write: Write, sources: [Settings], to: Settings) -> Bool {
  (number, register) = (write.window, write.register)
  0 <= number < window_count
    and (any from in sources {
      value_in(from[number], register) != value_in(to[number], register)
    })
    and any from in sources { value_in(from[number], register) != write.value }
}

spec fn are_all_legal(sources: [Settings], to: Settings, smallest: Level) -> Bool {
  are_legal(to, smallest) and every from in sources { are_legal(from, smallest) }
}

spec fn are_legal(settings: Settings, smallest: Level) -> Bool {
  every window in settings { board.obeys_limits(window, smallest) }
}

// Every window obeys the limits after each of the writes, and not only after the last.
pub spec fn stay_legal(from: Settings, writes: [Write], smallest: Level) -> Bool {
  if writes.size == 0 { return true }
  stay_legal(from, writes[..writes.size - 1], smallest) and leave_legal(from, writes, smallest)
}

spec fn leave_legal(from: Settings, writes: [Write], smallest: Level) -> Bool {
  every number in 0..window_count {
    board.obeys_limits(window_after(from[number], number, writes), smallest)
  }
}

proof fn suits_smaller(value: u32, small: Window, large: Window) {
  claim if alignment(small) <= alignment(large) and suits(value, large) { suits(value, small) }
}

// What the registers of the window with this number hold once the writes have been made in order.
spec fn window_after(window: Window, number: Int, writes: [Write]) -> Window {
  last = writes.last() else return window
  before = window_after(window, number, writes[..writes.size - 1])
  if last.window == number { written(before, last) } else { before }
}

spec fn written(window: Window, write: Write) -> Window {
  match write.register {
    :base => Window { ..window, base: write.value }
    :target => Window { ..window, target: write.value }
    :control => Window { ..window, control: write.value }
  }
}
